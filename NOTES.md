# Notes

## Rules that must always hold
1. A cleared street refreezes exactly when it connects to snow through junctions with no dancer on them.
2. One dancer moves at a time, along one street, and a street is cleared only by being walked.
3. I never lose ground without being shown the leak first, so never to an Enter that I pressed before the
   terminal took the leak's frame. I lose just the streets that were shown.
4. The troupe that I'm given is always large enough, and the demonstration really clears the town with it.
5. I get a ribbon exactly when the whole town is clear, and using fewer dancers never gets me a worse one.
6. Undoing a move never spoils my game. Backing away from a leak, watching the demonstration or asking for
   a hint never changes my board, what I can undo, or my tally.
7. If a hint names a ribbon and I keep following the hints, I clear the town, never lose ground, and win
   that ribbon or a better one.
8. A run leaves the same board and tally as walking its streets one at a time. It never turns a corner,
   passes another dancer, or moves anyone but the leader.
9. While the window is large enough, `q` never throws away an unfinished game or a ribbon without asking.

## Other rules
These are the ones that neither SPEC.md nor README.md gives.

### Moves
- A dancer who is on the map can't be picked up. The rest of the troupe may be placed on any junction, even
  in the snow, and any number of dancers may share one.
- A snowy street that refreezes right behind its dancer isn't lost ground, since it was never held. Such a
  move is marked beforehand if it starts where the leader stands, but needs no confirming and stops no run.
- Dancers where a run starts don't stop it, but a leak does, even of ground that the run has just cleared.
  Esc then leaves the runner where they stopped. If no street goes that way, a run's key acts as the plain one.
- Undo, hints and the demonstration cost no ribbon, and have no limit.
- A cleared town, the demonstration, the help page and a window that's too small take no walk, run, new
  dancer or `i`. A window that's too small shows a message until it's enlarged.

### Towns
- The program's sweep starts from one junction. It's meant to take 2 dancers in a hamlet, 3 in a village,
  4 in a town and 5 in a city. If 40 street plans in a row miss that, the last is used, with its own sweep
  and troupe, but a plan that takes six dancers is passed over for the next.
- Enter in a cleared town goes on to the next size, or from a city to the next city, as `n` would.
  `s` goes from a city back to a hamlet, and the number after 4294967295 is 0.
- Two maps look the same if they have the same streets, wherever they lie on the grid, and whatever the name
  or scenery.

### Questions and Enter
- A game is under way if it's unfinished and has a move made. Only Enter goes ahead with a question about
  leaving it, and any other action withdraws the question.
- The question of `q` says that nothing is saved. From the help page or the demonstration, `q` returns to
  the game to ask. In a cleared town its question takes the place of the congratulations.
- An Enter that comes too early is dropped, so keys that are pasted or arrive together can't answer a leak or
  a question, or skip a ribbon. The game times this without sending the terminal any query.
- A window that's too small starts that tenth of a second over. For a ribbon, so do the help page, the
  demonstration and a question.

### Hints
- A hint's ribbon counts the dancers who are on the map already.
- The strays may gather at whichever junction serves, even if one has to pass a dancer who isn't a stray.
  The count of undos goes by those finishes too.
- If a hint finds no finish, it says that it sees no way, never that there is none, and offers no move.
- A hint's marks are unlike a leak's even without color, and hide no dancer and no street's snow.
- The dancer who makes a hinted move takes the lead. An action that withdraws a hint also does its own job,
  so Esc puts the cursor away too.
