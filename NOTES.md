# Notes

## Open questions about the spec
- **Can a dancer be picked up again?** The spec only speaks of placing and walking. Here a dancer who
  is on the map stays there, and the rest of the troupe may be placed at any time, on any junction.
- **How few is "few dancers"?** Here it's measured against the program's own sweep, which starts from
  one junction and never loses ground. Matching or beating that wins the best ribbon.
- **Is a snowy street that refreezes right behind its dancer "lost ground"?** Here it isn't, since it
  was never held. Such a move is marked beforehand, but needs no confirming.
- **When has a leak been "shown"?** The program can't know what the player has seen. Here it's a tenth
  of a second after the leak was sent to the terminal. An earlier Enter is dropped, and has to be pressed
  again. So on a link that lags, or a terminal that takes no output for over half a second, an Enter can
  still lose ground unseen, which `u` undoes. The alternative is to wait until the terminal confirms the
  frame, but then Enter would never work on one that doesn't reply.
- **Does a ribbon have to be seen?** Here it doesn't. An Enter that arrives along with the winning move
  goes straight on to the next town, so the ribbon shows only in the tally. The alternative is to hold
  that Enter back as for a leak.

## Rules that must always hold
1. A cleared street refreezes exactly when it connects to snow through junctions with no dancer on them.
2. One dancer moves at a time, along one street, and a street is cleared only by being walked.
3. I never lose ground without being shown the leak first, and I lose just the streets that were shown.
4. The troupe that I'm given is always large enough, and the demonstration really clears the town with it.
5. I get a ribbon exactly when the whole town is clear, and using fewer dancers never gets me a worse one.
6. Undoing a move, backing away from a leak or watching the demonstration never spoils my game.

## Other rules
- Any number of dancers may share a junction, and a dancer may be placed in the snow.
- A hamlet is meant to take 2 dancers, a village 3, a town 4 and a city 5. If 40 street plans in a row
  miss that, the last is used, with its own sweep and troupe. But a troupe is never more than seven,
  so a plan that takes six dancers is passed over for the next.
- A size and a number always give the same town. The number after 4294967295 is 0, and `s` goes from
  a city back to a hamlet.
- Once a town is clear its dancers stop, and Enter goes on to the next size, or from a city to the next city.
- `r`, `n` and `s` ask before they throw away an unfinished game. `q` doesn't.
- Only Enter confirms a leak, so a key that's held down can't. Any other action withdraws it.
- Enter does nothing until a leak or a question has been drawn and then stayed up for a tenth of a second,
  so keys that are pasted or arrive together can't answer it. A window that's too small starts that over.
- Undo and the demonstration cost no ribbon. The tally counts each town's best ribbon once, until the program ends.
- A window that's too small shows a message, and takes no moves until it's enlarged.
