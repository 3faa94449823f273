# Reviews

## 2027-01-07, of e312a11
**No bug found.**

Keys below start once the help page is closed, in `tmp/main --size hamlet --number 1` unless another town is named.

### For the owner to decide
README.md or NOTES.md names each of these. I tried them, and they could hurt a player.

1. **A stalled terminal can lose ground with no leak shown.** Press `k` Space `l` `j`, which clears 2 streets.
   Stop the terminal's output, press `l` or `L`, and press Enter 0.7 s later. Both streets are lost before any
   of the leak has reached the screen, though SPEC.md says that it's shown beforehand. After 0.45 s the Enter
   is still dropped, as it should be. The game then says what was lost, and offers `u`.
2. **A hint can talk a player out of a ribbon that's one step away.** Space Space `l` Space puts two dancers
   side by side in the snow. `i` names silver, and offers gold only by undoing. But `1` `l` joins them, and
   the hints then win gold. Likewise Space, Space `l` Space, Space `l` Space, Space `j` Space `i` "sees no way
   to finish from here without losing ground", though no ground is held, and after `1` `l` the hints win green.
   A beginner who spreads the dancers out will meet this, and only README.md explains it.
3. **A run stops at a leak, which the ticket doesn't list.** This is the open question in NOTES.md. In city 3,
   Space `H` Space Space `L` stops after one street and shows its leak. I'd keep it, since SPEC.md asks for that.
4. **`q` doesn't ask,** and nothing is saved, so one stray key ends the game and its tally of ribbons.

### What I tried
- 393 random games, with 157,000 keys, in the built program on a terminal: all four sizes, in windows from 76 by 20
  to 130 by 45. They mixed walks, runs, leaks, undos, hints and the demonstration. After each key I compared the
  streets, dancers, sidebar, message and tally on the screen with a separate model of the rules. All agreed, and
  following the hints never lost ground or won less than they named.
- Hints in 255,000 random games, a quarter of them after 1,000 walks. None panicked, the slowest took 5 ms, every
  count of undos was exact, and every town took as many dancers as its size is meant to.
- Towns and cities, where the tests don't compare hints with trying every game. On 294,000 boards for which the
  search found no gold finish, trying every game of the kind that README.md describes found none either.
- A leak with Enter in the same write, after 16,000 queued keys, in a paste and just after a small window, and
  with `L` held down. No ground was lost.
- Windows from 0 by 0 to 500 by 200, other terminals' arrow keys, unknown keys, NO_COLOR, the town after
  4294967295, bad options, and no terminal.

## 2027-01-07, of 362b029
**One small bug found.** This review looked where the one above didn't, and its keys start in the same way.

### Bug
1. **Backspace doesn't undo on a terminal whose Backspace sends Ctrl-H.**
   - Input: in hamlet 1, with `TERM=vt100` and `stty erase ^H`, press `k` Space `l` `j`, which clears 2 streets.
     Then press Backspace, which there is the byte 0x08. Ctrl-H shows the same on other terminals.
   - Right answer: the last move is undone, leaving "1 of 9 streets clear". README.md says that "`u` or Backspace"
     undoes a move, and leaves out no terminal.
   - What it did: nothing. The screen didn't change, and still said "2 of 9 streets clear".
   - Nothing is lost. `u` works there, and so does 0x7f, which most terminals send for Backspace.

### For the owner to decide
The four points above are still open. One more is harmless, but a player could notice it:

1. **`n` can give the same streets again under a new name.** Hamlets 226 and 227 have the same map. Among the
   numbers up to 10,000, that happens for 17 hamlets and one village, 1783.

### What I tried
- Every town that the game can start in by chance: numbers 0 to 10,000 of each size. All took the dancers meant
  for their size, none panicked, and the slowest was made in 3 ms.
- Whether gold asks for the fewest dancers, which the tests check only on tiny towns. A separate search, which may
  start anywhere and in several places at once but never gives ground back, beat the sweep in none of those 40,004
  towns. It did find the smaller troupe in a town that I built to need several starts.
- The ticket's six cases in tmux at 76 by 20, with its own arrows, Shift-arrows and Backspace. All were right.
- Ctrl-Z before a leak or a question was drawn, then `fg` and an Enter at once or up to 60 ms later. The Enter was
  dropped each time. Also `bg`, a suspended demonstration, and SIGSTOP just as a leak came up.
- SIGTERM, SIGHUP, SIGINT, SIGQUIT and Ctrl-C, during a leak and the demonstration: the terminal was put back.
  Closing the terminal ended the program, even with SIGHUP ignored. Piped input or output was refused.
- At a leak: Esc bunched with other keys, a Shift-arrow split by up to 0.5 s, unfinished escape sequences, terminal
  replies, a mouse report and invalid UTF-8. None lost ground. Also `TERM` of dumb, linux or empty, and `LANG=C`.
- The tally, after winning a town twice, undoing a win, bettering it, winning it worse, and going round the sizes
  and back. It kept the best ribbon, once. Enter held down on a ribbon went on by just one town.
- 25,000 moves in one city: under 1 ms a key, and 45 MB. Crowds on neighbouring junctions in the smallest window,
  with the cursor and a hint, hid no street. The demonstration waited while the window was too small.
