# Notes

## Open questions
- The spec doesn't say how many pipes meet at a junction. Here it's always three, and the player is
  told so. A junction of two can't be heard at all, and if any number could meet, some buildings
  would need a duet for every pair of showers.
- It doesn't say whether a wrong answer ends the game. Here it costs a duet, so that guesses aren't
  free, and it ends the game only when there's no duet left to pay with.
- It doesn't say how much a wrong answer may learn. Here it hears the first pair that it gets wrong,
  in the order Ada-Bo, Ada-Cleo, Bo-Cleo, Ada-Dev and so on. A player who knows that also learns that
  every earlier pair is right, so a check can tell more than a duet does, for the same price. A
  wrong pair picked at random would tell less, and a bare "no" would tell least.
- Should the building's number stay secret until the end? The welcome shows it, so a second run with
  that number and `solve` gives the answer away.

## What must always hold
1. Every delay that I'm told is the exact sum of the pipes on the only path between the two showers.
2. The right plumbing wins, whatever I call its junctions and in whatever order I draw it. No other
   plumbing does.
3. The allowance is enough: in every building, the program's own method finds the plumbing within it.
4. That method never peeks. It knows only what its duets tell it, and a hint or `locate` knows only
   mine.
5. I never get more duets than the allowance, and never pay for a repeat or a mistyped line.
6. When three measurements locate a junction, the junction really is there.

## Other rules
- The allowance depends only on the number of showers. It's a bound on the method's worst case, so
  it gives nothing away. With three or four showers it covers every pair.
- Checking is free if the diagram is unfinished, or clashes with a duet that was heard. A right
  answer wins even with no duets left, and even if it was a guess.
- Hints are free. After wasted duets, what's left of the allowance may not be enough to follow them.
- `locate` and hints also use delays that follow from the notes. Two showers that leave a known path
  at different junctions give the delay between them, and that one is used in turn. A delay that was
  deduced is never lost, and a hint never asks for it. They can miss what no such steps reach, such
  as what follows only from a pipe being 1 to 9 beats long.
- A diagram can't have a loop, two pipes at a shower, four at a junction, or more junctions than the
  building has, which is two fewer than its showers. A refused change leaves it as it was.
- The examples that the game shows suit every building. The worked one is about people who live in
  none, and the junction in the help is nobody's initial.
- Laying a pipe that's there already changes its length. A typed length is 1 to 999 beats.
- Case is ignored. A junction's name is ASCII letters and digits, begins with a letter, and isn't
  the name or initial of a neighbor in this building.
- A run is one game. Winning, losing, `solve`, `quit` and the end of the input all exit with 0.
