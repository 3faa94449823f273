# Notes

## Rules that must always hold
1. A cleared street refreezes exactly when it connects to snow through junctions with no dancer on them.
2. One dancer moves at a time, along one street, and a street is cleared only by being walked.
3. I never lose ground without being shown the leak first, and I lose just the streets that were shown.
4. The troupe that I'm given is always large enough, and the demonstration really clears the town with it.
5. I get a ribbon exactly when the whole town is clear, and using fewer dancers never gets me a worse one.
6. Undoing a move, backing away from a leak or watching the demonstration never spoils my game.
7. If a hint names a ribbon and I keep following the hints, I clear the town, never lose ground, and win
   that ribbon or a better one.
8. Asking for a hint never changes my board, what I can undo, or my tally.
9. A run leaves the same board and tally as walking its streets one at a time.
10. A run never turns a corner, passes another dancer, or moves anyone but the leader.
11. While the window is large enough, `q` never throws away an unfinished game or a ribbon without asking.
12. I never lose ground to an Enter that I pressed before the terminal took the leak's frame.

## Other rules
- A dancer who is on the map can't be picked up. The rest of the troupe may be placed at any time, on any
  junction, even in the snow. Any number of dancers may share a junction.
- "Few dancers" is measured against the program's own sweep, which starts from one junction and never
  loses ground. Matching or beating that wins the best ribbon.
- A snowy street that refreezes right behind its dancer isn't lost ground, since it was never held. Such a
  move is marked beforehand if it starts where the leader stands, but needs no confirming and stops no run.
- A hamlet is meant to take 2 dancers, a village 3, a town 4 and a city 5. If 40 street plans in a row
  miss that, the last is used, with its own sweep and troupe. But a troupe is never more than seven,
  so a plan that takes six dancers is passed over for the next.
- A size and a number always give the same town. The number after 4294967295 is 0, and `s` goes from
  a city back to a hamlet.
- The next town, by `n` or by Enter in a cleared city, passes over each number whose map looks the same as the
  one being left. That means the same streets, wherever they lie on the grid, and whatever the name or scenery.
- Once a town is clear its dancers stop, and Enter goes on to the next size, or from a city to the next city.
- `r`, `n`, `s` and `q` ask before they throw away an unfinished game with a move made. `q` also asks if the tally
  has a ribbon, and says that nothing is saved. Only Enter goes ahead, and any other action withdraws the question.
- From the help page or the demonstration, `q` returns to the game to ask. In a cleared town its question takes the
  place of the congratulations. In a window that's too small it quits at once, and Ctrl-C does so everywhere.
- Only Enter confirms a leak, so a key that's held down can't. Any other action withdraws it, as `i` does.
- A leak, a question or a ribbon counts as shown once the terminal has taken its frame, however long that takes,
  and it has then stayed up for a tenth of a second. An earlier Enter is dropped, so keys that are pasted or arrive
  together can't answer it or skip it. The terminal is never asked a query.
  A window that's too small starts that time over, and for a ribbon so do the help page, the demonstration and a question.
- Undo, hints and the demonstration cost no ribbon, and have no limit. The tally counts each town's best
  ribbon once, until the program ends.
- A window that's too small shows a message, and takes no moves until it's enlarged.
- A hint names the best ribbon that it finds a finish for, counting the dancers who are on the map, and
  gives that finish's first move. If the move clears nothing, it also marks the street that following the
  hints will clear next. The same board always gives the same hint.
- A hint finds the finishes that begin with all the strays walking through the snow to one junction, whichever
  serves, even if one has to pass a dancer who isn't a stray. Its count of undos goes by those too.
- Unless a hint says gold, it gives the fewest undos after which one would. If it finds no finish, it says
  that it sees no way, never that there is none, and offers no move.
- A hint's marks are unlike a leak's even without color, and hide no dancer and no street's snow.
- Enter makes a hinted move at once, as an ordinary move, and that dancer takes the lead. If no move is
  offered, Enter changes nothing. Any other action withdraws the hint and does what it always does, so Esc
  also puts the cursor away.
- `i` does nothing in a cleared town, in the demonstration, on the help page or in a window that's too small.
- A hint comes within a second in a city, even after 1,000 moves.
- A run goes straight on, at once, to the first junction that has another dancer or no street onward, or until
  the town is clear. Dancers where it starts don't stop it. Each street is one move, and the message is the last one's.
- A run also stops before a street that would lose ground, even ground that it has just cleared, and shows that
  leak. Enter then walks just that street, and Esc leaves the runner where they stopped.
- The keys for a run do what the plain ones do if the cursor is out or no street goes that way. They do nothing
  in a cleared town, in the demonstration, on the help page or in a window that's too small.
