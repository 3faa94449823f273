# Notes

## Open questions about the spec
- **Can a dancer be picked up again?** The spec only speaks of placing and walking. Here a dancer who
  is on the map stays there, and the rest of the troupe may be placed at any time, on any junction.
- **How few is "few dancers"?** Here it's measured against the program's own sweep, which starts from
  one junction and never loses ground. Matching or beating that wins the best ribbon.
- **Is a snowy street that refreezes right behind its dancer "lost ground"?** Here it isn't, since it
  was never held. Such a move is marked beforehand, but needs no confirming.

## Rules that must always hold
1. A cleared street refreezes exactly when it connects to snow through junctions with no dancer on them.
2. One dancer moves at a time, along one street, and a street is cleared only by being walked.
3. I never lose ground without being shown the leak first, and I lose just the streets that were shown.
4. The troupe that I'm given is always large enough, and the demonstration really clears the town with it.
5. I get a ribbon exactly when the whole town is clear, and using fewer dancers never gets me a worse one.
6. Undoing a move, backing away from a leak or watching the demonstration never spoils my game.
