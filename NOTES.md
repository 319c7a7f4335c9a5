# Notes

## Open questions
- The spec doesn't say how many pipes meet at a junction. Here it's always three, and the player is
  told so. A junction of two can't be heard at all, and if any number could meet, some buildings
  would need a duet for every pair of showers.
- It doesn't say whether a wrong answer ends the game. Here it costs a duet, so that guesses aren't
  free, and it ends the game only when there's no duet left to pay with.

## What must always hold
1. Every delay that I'm told is the exact sum of the pipes on the only path between the two showers.
2. The right plumbing wins, whatever I call its junctions and in whatever order I draw it. No other
   plumbing does.
3. The allowance is enough: in every building, the program's own method finds the plumbing within it.
4. That method never peeks. It knows only what its duets tell it, and a hint knows only mine.
5. I never get more duets than the allowance, and never pay for a repeat or a mistyped line.
6. When three measurements locate a junction, the junction really is there.
