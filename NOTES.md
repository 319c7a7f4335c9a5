# Notes

## What must always hold
1. Every delay that I'm told is the exact sum of the pipes on the only path between the two showers.
2. The right plumbing wins, whatever I call its junctions and in whatever order I draw it. No other
   plumbing does.
3. The allowance is enough: in every building, the program's own method finds the plumbing within it.
4. That method never peeks. It knows only what its duets tell it, and a hint or `locate` knows only
   mine.
5. I never get more duets than the allowance, and never pay for a repeat or a mistyped line.
6. When three measurements locate a junction, the junction really is there.
7. Stopping a street and reopening it, at any point and in any way, changes nothing: my duets,
   diagram, `undo`, hints taken and stars are as if I'd never left.
8. A building's stars follow the rules below, and never change once it has ended.
9. Until a building ends, the street tells me no more about its pipes than a single game would.
10. A star that I can still earn is never left out of those that `street` says are in reach.
11. Asking for `street` changes nothing, and it gives the same reply after I stop and reopen.
12. A run never overwrites a FILE that something else has changed, unless that change comes in the
    instant between the run's last look and its save.
13. No reply in a street is shown unless my whole place is in FILE.
14. If I do just what the hints say from the start, I win with exactly Ada's duets.

## Other rules
- Three pipes meet at every junction, and the player is told so.
- A wrong answer costs a duet, and ends the game only when there's none left to pay with. It hears
  the first pair that it gets wrong, in the order Ada-Bo, Ada-Cleo, Bo-Cleo, Ada-Dev and so on.
- The welcome and the doorway show the building's number. Looking it up in another run, or copying a
  street's file, is the player's own affair.
- The allowance depends only on the number of showers. It's a bound on the method's worst case, so
  it gives nothing away. With three or four showers it covers every pair.
- Checking is free if the diagram is unfinished, or clashes with a duet that was heard. A right
  answer wins even with no duets left, and even if it was a guess.
- Hints cost no duets. After wasted duets, what's left may not be enough to follow them.
- While the duets that I've heard are just the first ones that Ada's method sings in this building,
  in any order and either way round, a hint that names a duet names her next one. Her partner, or
  Ada, comes first and the newcomer second. With any other notes, it picks a duet that builds on
  them. A hint to draw, mend or check comes before either.
- `locate` and hints also use delays that follow from the notes. Two showers that leave a known path
  at different junctions give the delay between them, and that one is used in turn. A delay that was
  deduced is never lost, and a hint never asks for it. They can miss what no such steps reach, such
  as what follows only from a pipe being 1 to 9 beats long.
- A diagram can't have a loop, two pipes at a shower, four at a junction, or more junctions than the
  building has, which is two fewer than its showers. A refused change leaves it as it was.
- The examples that the game shows suit every building. The worked one is about people who live in
  none, and the junction in the help is nobody's initial.
- Laying a pipe that's there already changes its length. A typed length is 1 to 999 beats.
- Case is ignored. A junction's name is ASCII letters and digits, begins with a letter, and isn't
  the name or initial of a neighbor in this building.
- Without `--street`, a run is one game, no file is touched, and `street` isn't a command. Winning,
  losing, `solve`, `quit` and the end of the input all exit with 0.

### A street
- It has five buildings. Each has the number after the one before, or 0 after the largest. It has
  one more shower after a win, 26 at most, and starts with its own allowance and nothing else.
- A win earns `solved`. It also earns `unaided` if `hint` wasn't used in that building, and
  `thrifty` if it took no more duets than Ada's method, counting those that wrong checks cost. A
  loss or `solve` earns none. Any `hint` counts, whatever it said, and `undo` doesn't take it back.
- A new street prints the welcome and the doorway. A reopened one prints the doorway, the notes and
  the diagram. A finished one prints only its list, and exits with 0.
- `street` is free, and isn't a hint. It lists the buildings that have ended, then the one that I'm
  in, with its duets so far and the stars in reach, and then the total of those that are earned.
- `solved` is always in reach, and `unaided` is until I use `hint`. `thrifty` can still be listed
  after it's lost. Rule 9 wins: Ada's count depends on the pipes, so it's a secret until the
  building ends.
- `thrifty` drops out once I've used more duets than Ada takes in any layout that the program hasn't
  ruled out from my notes. A tie keeps it, and once it's gone it stays gone.
- A layout is ruled out by comparing Ada's and three others' delays, heard or deduced. That misses
  some, even where my notes settle the pipes. Where more than 1,000 are open for the first showers,
  which takes a building of nine or more, Ada is allowed her worst case for the rest. Both can only
  keep `thrifty` listed for longer, which may be to the last duet.
- `quit` gives nothing up.
- FILE is made before the welcome, and what a line changes is kept before its reply is shown. A run
  that's killed between the two has made the move, and that reply isn't shown later.
- A refusal goes to standard error, and leaves FILE as it was. It exits with 2 if `--showers` or
  `--building` differs from the street's first building. It exits with 1 if FILE can't be read or
  written, isn't a whole street, or is open in another run. In mid-game, that line gets no reply.
  A finished street that can't be written is refused too.
- If FILE holds anything but what this run last kept there, my next line gets no reply, even if it's
  `quit` or is blank. The run exits with 1, says on standard error that FILE has changed, and leaves
  it as it is. A folder or a pipe in its place is a change, and an identical copy isn't.
- If FILE has gone, my next line makes it again, or else is refused as a FILE that can't be written.
  The end of the input isn't a line, so it neither makes FILE again nor notices a change.
- FILE alone holds the street. An empty FILE.lock stays beside it, to keep a second run out. If FILE
  is a symbolic link, a run locks, watches and saves the file that it led to when that run began.
