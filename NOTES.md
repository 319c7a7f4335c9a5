# Notes

## What must always hold
1. Every delay that I'm told is the exact sum of the pipes on the only path between the two showers.
2. The right plumbing wins, whatever I call its junctions and in whatever order I draw it. No other
   plumbing does.
3. The allowance is enough: in every building, Ada's method finds the plumbing within it.
4. Nothing peeks. Ada's method knows only what its duets tell it, and a hint or `locate` knows only
   mine. Until a building ends, a street tells me no more about its pipes than a single game would.
5. I never get more duets than the allowance, and never pay for a repeat or a mistyped line.
6. When three measurements locate a junction, the junction really is there.
7. If I do just what the hints say from the start, I win with exactly Ada's duets.
8. I never lose my place in a street. No reply is shown unless all of it is in FILE. Asking for
   `street` changes nothing, and nor does stopping and reopening, at any point and in any way: my
   duets, diagram, `undo`, hints taken, stars and the reply to `street` are as if I'd never left.
9. A run never overwrites a FILE that something else has changed, unless that change comes in the
   instant between the run's last look and its save.
10. A building's stars are those that README.md gives, and never change once it has ended. Until
    then, a star that I can still earn is never left out of those that `street` says are in reach.

## Other rules
These are the ones that neither SPEC.md nor README.md gives.

### A game
- The allowance depends only on the number of showers. It's a bound on the method's worst case, so
  it gives nothing away. With three or four showers it covers every pair.
- The duet that a wrong answer pays for is the first pair that it gets wrong, in the order Ada-Bo,
  Ada-Cleo, Bo-Cleo, Ada-Dev and so on. A right answer wins even with no duets left, and even if it
  was a guess.
- The welcome and the doorway show the building's number. Looking it up in another run, or copying a
  street's file, is the player's own affair.
- Winning, losing, `solve`, `quit` and the end of the input all exit with 0.
- Without `--street`, a run is one game, no file is touched, and `street` isn't a command.

### Typing and drawing
- Case is ignored. A junction's name is ASCII letters and digits, begins with a letter, and isn't
  the name or initial of a neighbor in this building.
- Laying a pipe that's there already changes its length. A typed length is 1 to 999 beats.
- A building has two fewer junctions than showers. A refused change leaves the diagram as it was.
- The examples that the game shows suit every building. The worked one is about people who live in
  none, and the junction in the help is nobody's initial.

### Hints and `locate`
- Ada's first duets count as hers in any order and either way round. A hint that names her next one
  puts her partner, or Ada, first and the newcomer second.
- A hint to draw, mend or check comes before any that names a duet.
- After wasted duets, what's left may not be enough to follow the hints.
- A delay that's worked out from the notes is used in turn to work out others, and a hint never asks
  for it. `locate` and hints can miss what no such steps reach, such as what follows only from a
  pipe being 1 to 9 beats long.

### A street
- The building after the largest number is 0. Each building starts with its own allowance.
- A new street prints the welcome and the doorway. A reopened one prints the doorway, the notes and
  the diagram. A finished one prints only its list, and exits with 0.
- Any `hint` costs `unaided`, whatever it said, and `undo` doesn't take it back. `street` isn't a
  hint.
- `thrifty` drops out once I've used more duets than Ada takes in any layout that the program hasn't
  ruled out from my notes. A tie keeps it.
- A layout is ruled out by comparing Ada's and three others' delays, heard or deduced, which misses
  some. Where more than 1,000 are open for the first showers, which takes a building of nine or
  more, Ada is allowed her worst case for the rest. Both can only keep `thrifty` listed for longer,
  which may be to the last duet.

### A street's file
- A run that's killed between keeping a line and showing its reply has made the move, and that reply
  isn't shown later.
- A refusal goes to standard error, and leaves FILE as it was. In mid-game, that line gets no reply.
  A finished street that can't be written is refused too.
- Any line, even `quit` or a blank one, notices that FILE has changed, and the run says so. A folder
  or a pipe in FILE's place is a change.
- If FILE has gone and can't be made again, my line is refused as for a FILE that can't be written.
- The end of the input isn't a line, so it neither makes FILE again nor notices a change.
- If FILE is a symbolic link, a run locks, watches and saves the file that it led to when that run
  began.
