# Voices in the Pipes
This is a puzzle for the terminal, about working out a hidden network from a few measurements. The
neighbors in a building harmonize through the plumbing, and one of them, Ada, wants to know how it
connects. You pick two showers to sing a duet, and learn how many beats a note takes between them.
The hot water allows only so many duets, and from those you have to draw every junction and pipe.

The program has a method of its own for finding the pipes, which the game calls Ada's method. It
learns about them only by duets, as you do. The number of duets that it takes is the score to beat.

## How to play
Build the game, and then start it in one of these ways:

    stet build
    tmp/main                             # a random building with 7 showers and 17 duets
    tmp/main --showers 3 --building 2    # 3 to 26 showers; a number repeats a building
    tmp/main --street elm.street         # five buildings, for stars, over as many days as you like

Type one command on each line. `help` lists them all.
- **Listen.** `duet Ada Bo`, or just `a b`, tells you the delay between two showers. `notes` shows
  the delays that you've heard.
- **Think.** `locate` shows how the delays between three showers find a junction.
- **Draw.** `pipe` and `tap` add to your diagram, and `cut` and `undo` take away from it.
- **Finish.** `check` puts your diagram to the test. When you win, you're told how many duets Ada's
  method takes. `solve` gives up, and shows her method at work.

If you're stuck, `hint` suggests a move. Do just what the hints say from the start, and you win with
exactly Ada's duets. Once you've sung others, a hint builds on your notes, and may name a duet that
isn't one of hers.

Here is a whole game in the smallest kind of building. The lines that you type are marked with `>`.

    $ tmp/main --showers 3 --building 2
    VOICES IN THE PIPES, building 2

    Every morning the neighbors harmonize through the plumbing, and Ada has to
    know how it all connects. There are 3 showers:
      Ada, Bo and Cleo.

    Each shower has one pipe, each junction joins three, and there are no loops.
    A pipe is 1 to 9 beats long. When two neighbors sing a duet, you learn how
    many beats the note takes along the pipes between them.

    The hot water will last for 3 duets. Draw every pipe, and then "check".
    Try "duet Ada Bo" to begin, "locate" to learn the trick, or "help".

    > a b
    Ada sings, and Bo joins in 10 beats later. 2 duets left.

    > a c
    Ada sings, and Cleo joins in 9 beats later. 1 duet left.

    > b c
    Bo sings, and Cleo joins in 15 beats later. 0 duets left.

    > locate a b c
    Ada to Bo is 10, Ada to Cleo is 9, and Bo to Cleo is 15.
    Those paths meet at one junction. Add a shower's two delays and take away the
    third, and what's left is its way to the junction, counted twice:
      Ada   (10 + 9 - 15) / 2 = 2
      Bo    (10 + 15 - 9) / 2 = 8
      Cleo  (9 + 15 - 10) / 2 = 7

      Ada ─2─ ? ─8─ Bo
              └──7─ Cleo
    To draw it: pipe Ada Bo 10, and then tap Cleo Ada Bo 2 7

    > pipe Ada Bo 10
      Ada ─10─ Bo

    > tap Cleo Ada Bo 2 7
      Ada ─2─ j1 ─8─ Bo
              └───7─ Cleo

    > check
    That's it! The whole building comes in on the chord.
    You used 3 of 3 duets, just as many as Ada's own method.

## Playing a street
`--street FILE` plays five buildings in a row, and keeps your place in FILE after every line. You
can stop with `quit` or in any other way, and run the same command to go on. If there's no FILE, a
new street begins, and `--showers` and `--building` choose its first building. Each later building
has the next number, and one more shower after a win.

A win can earn three stars. A loss or `solve` earns none, and you move on to the next building.

| Star | You earn it for |
|-|-|
| solved | a win |
| unaided | a win with no `hint` in that building, though you may use `locate` |
| thrifty | a win in no more duets than Ada's method takes, counting those that wrong checks cost |

The command `street` is free. It lists the buildings that have ended, the one that you're in, and
the stars that you've earned so far. Say that you begin a street with the game above, and then take
two duets and a hint in the next building. `street` then prints this:

    Door 1: building 2, 3 showers, 3 duets. Stars: solved, unaided, thrifty.
    Door 2: building 3, 4 showers, 2 duets so far. In reach: solved, thrifty.
    3 of 15 stars.

`thrifty` can be listed as in reach though it's lost. Ada's count would give away something about
the hidden pipes, so the star drops out only when the program can tell from your own notes that
you've used more. It misses some clues, even in notes that settle every pipe. NOTES.md has the
details.

### The street's file
A run exits with 2 if `--showers` or `--building` differs from the street's first building. It exits
with 1 if FILE can't be read or written, isn't a whole street, or is open in another run. An empty
FILE.lock stays beside FILE, and needn't be copied with it.

If something else changes FILE while a run is open, as when a folder is synced, your next line gets
no reply. The run exits with 1 and leaves FILE as it is, so run it again to go on from there. An
identical copy is no change. There's one limit: a change in the instant between the run's last look
at FILE and its save may be missed, and is then overwritten. If FILE has gone, your next line makes
it again, with your whole place.

## What's proved
The compiler proves these rules for any plumbing of 3 to 26 showers with three pipes at each
junction. The proofs begin once your line has been read as a command, and most of them end before
the result is put into words. They don't rule out a crash. The next section lists what they leave to
the tests.

**Delays**
- The reply to a duet begins with the exact sum of the pipes on the path between its two showers.
- The duet that's held against a wrong answer has its true delay, and the answer gets it wrong.
- Each delay that `locate` or a hint takes from your notes, or works out from them, is true.
- Working out delays forgets nothing that you've heard. It finds the delay between two showers
  whenever a known path, and their delays to both its ends, show that they leave it at different
  junctions.

**The allowance of duets**
- A new duet costs one, and is refused only when there's none left. A repeat is free.
- A check is free if it's right. It's free too, and the game goes on, if your diagram is unfinished
  or goes against a duet that you've heard. Any other check costs one duet, or the game if there's
  none left.
- Nothing else costs anything, a line that isn't a command changes nothing, and the allowance is
  never overspent.
- Ada's method always finds the hidden plumbing within the allowance.

**Your diagram**
- It never has a loop, two pipes at a shower, four at a junction, or more junctions than the
  building. Once it joins every shower, it has no bend, stub or stray piece.
- The diagram refuses a pipe only if it would break one of those rules. A tap that it accepts puts
  the junction where it was asked to, and changes no delay between other showers.
- A check wins if, and only if, your diagram joins every shower and has the true delay between each
  two. Only the hidden layout and lengths have those delays. Junction names and the order of drawing
  play no part.
- A hint says to check only when your diagram is right.
- The game ends only by a right answer, `solve`, `quit`, or a wrong answer with no duet left.
  Closing the input stops the program too. In a street, `quit` doesn't end the building.

**No peeking**
- Until the game ends, a reply depends only on your line, the number of showers, your drawing and
  the duets that you've paid for. Two buildings that agree on those get the same reply, word for
  word, whether it's a hint, `locate` or anything else. The duet that a wrong answer pays for is
  chosen by looking at the hidden pipes, and no proof limits what that choice gives away.
- Ada's method learns about the pipes only by duets, and it can't be run on the hidden pipes until
  the game is over.
- The building's number is turned into plumbing only to start the game.

**Locating a junction**
- `locate` works from the three true delays, and its sum gives exactly the distance from a shower to
  where its paths to the two others part.
- A tap that it advises is at that point. The path to tap has its true length in your diagram, or
  you're told to lay it first. If it names one of your junctions, that's the one at that point.

**A street's doors and stars**
- A building earns `solved` just when you check the right diagram, `unaided` just when it's solved
  with no `hint`, and `thrifty` just when it's solved in no more duets than Ada's count.
- A building's stars and duets are recorded when it ends, and no later line changes them.
- The next door has the next number, and one more shower after a win, up to 26. It starts with no
  notes, diagram, `undo` or hint.
- Each star that a building ends with was in reach at every point before. `solved` is always in
  reach, and `unaided` is until you use `hint`.
- `street`, `help` and `quit` change nothing. All that `street` knows of the building that you're in
  is its number and size, your notes and whether you took a hint. `help` and `quit` know nothing of
  it. Until it ends, any other line gets a single game's reply, word for word.
- Neither the words that introduce a door nor `street` can start a second game to learn about the
  pipes.

**A street's file**
- A street that's reopened is the one that was saved. It has the same duets, diagram, `undo`, hints
  taken and stars, and the same reply to `street`.
- The game prints nothing until the street is in FILE, and no reply is ready until your whole place
  has just been found there or saved there.
- No reply is ready if FILE is found to hold anything but what this run last kept. Each save asks
  the library to replace only those bytes, or a FILE that has gone.

## What's only tested
Tests try these rules on chosen and random cases, but no proof covers them. Each module in src/ has
its tests beside it. Those in src/scenes/ play whole runs, with a file for each subject, and include
the examples above. The scripts in test/ try the built program.

**A game**
- Your line is read as the right command, and no line crashes the game.
- The words, numbers and pictures that are printed are right. Only the first sentence of a duet's
  reply is proved. The tests compare delays and `locate`'s sums with a plain model, in buildings of
  up to 26 showers.
- Your edits reach the diagram as you typed them, and it accepts a fair tap. `undo` takes back your
  last change, and `cut C` mends the gap that it leaves.
- `locate` gives a lesson or advice whenever it should, and another duet never loses a delay that
  was worked out.
- A hint names Ada's next duet while you've heard just her first ones, and a good one otherwise.
  Following the hints from the start wins with exactly her duets.

**A street's doors and stars**
- Ada's count is exactly what her method takes, and the total of your stars is right.
- The game behind a door has the number and size on that door.
- `thrifty` does drop out of reach, though it can stay after it's lost. Another duet never brings it
  back.

**A street's file**
- The file is read back from the disk as it was saved, and a save survives a kill or a power cut.
- The library replaces only the bytes that it's asked to, and an identical copy is accepted.
- A run is refused, with the right exit code and message, for options that differ, a damaged file, a
  disk that fails, a second run, or a FILE that has changed.

Two more rules are checked while the game runs: a made-up building reaches each shower exactly once,
and a pipe ends only at this building's showers.
