# Voices in the Pipes
A puzzle for the terminal. The neighbors harmonize through the plumbing, and Ada wants to know how
it connects. Pick two showers to learn how many beats a note takes between them, and draw every
junction and pipe before the hot water runs out.

    stet build
    tmp/main                             # a random building with 7 showers and 17 duets
    tmp/main --showers 3 --building 2    # 3 to 26 showers; a number repeats a building
    tmp/main --street elm.street         # five buildings, for stars, over as many days as you like

Type `help` for the commands. `locate` shows how three measurements find a junction, `hint`
suggests a move, and `solve` gives up and shows the program's own method at work. When you win,
you're told how many duets that method takes, which is the score to beat. Do just what the hints
say from the start, and you win with exactly her duets. Once you've sung others, a hint builds on
your notes, and may not be a duet of hers.

The second command above is the smallest game there is. Your lines are marked with `>` here:

    > a b
    Ada sings, and Bo joins in 10 beats later. 2 duets left.
    > a c
    Ada sings, and Cleo joins in 9 beats later. 1 duet left.
    > b c
    Bo sings, and Cleo joins in 15 beats later. 0 duets left.
    > locate a b c
    Ada to Bo is 10, Ada to Cleo is 9, and Bo to Cleo is 15.
    Those paths meet at one junction. Add a shower's two delays and take away the
    third, and what's left is its way to the junction, counted twice:
      Ada   (10 + 9 - 15) / 2 = 2
      Bo    (10 + 15 - 9) / 2 = 8
      Cleo  (9 + 15 - 10) / 2 = 7

      Ada ─2─ ? ─8─ Bo
              └──7─ Cleo
    To draw it: pipe Ada Bo 10, and then tap Cleo Ada Bo 2 7
    > pipe Ada Bo 10
      Ada ─10─ Bo
    > tap Cleo Ada Bo 2 7
      Ada ─2─ j1 ─8─ Bo
              └───7─ Cleo
    > check
    That's it! The whole building comes in on the chord.
    You used 3 of 3 duets, just as many as Ada's own method.

## A street
`--street FILE` plays five buildings, and keeps your place in FILE after every line. Stop with
`quit` or in any other way, and run the same command to go on. If there's no FILE, a new street
begins, and `--showers` and `--building` choose its first building. Each later one has the next
number, and one more shower after a win. A building has three stars:

| Star | For |
|-|-|
| solved | a win |
| unaided | a win with no `hint` in that building. `locate` is fine |
| thrifty | a win in no more duets than Ada's method takes, counting those that wrong checks cost |

`street` lists the buildings that have ended, the one that you're in, and the stars earned so far:

    Door 1: building 2, 3 showers, 3 duets. Stars: solved, unaided, thrifty.
    Door 2: building 3, 4 showers, 2 duets so far. In reach: solved, thrifty.
    3 of 15 stars.

`thrifty` can be listed though it's lost. Ada's count would give away something about the hidden
pipes, so the star drops out only when the program can tell from your own notes that you've used
more. It misses some clues, even in notes that settle every pipe. NOTES.md has the details.

A run exits with 2 if `--showers` or `--building` differs from the street's first building. It exits
with 1 if FILE can't be read or written, isn't a whole street, or is open in another run. An empty
FILE.lock stays beside FILE, and needn't be copied with it.

If something else changes FILE while a run is open, as when a folder is synced, your next line gets
no reply. The run exits with 1 and leaves FILE as it is, so run it again to go on from there. An
identical copy is no change. There's one limit: a change in the instant between the run's last look
at FILE and its save may be missed, and is then overwritten. If FILE has gone, your next line makes
it again, with your whole place.

## What's proved
These rules hold for any plumbing of 3 to 26 showers with three pipes at each junction. They share
three gaps:
- Reading your line as a command is only tested.
- So is putting a result into words or a picture, apart from the first sentence of a duet's reply.
- They don't rule out a crash.

**Delays**
- The reply to a duet begins with the exact sum of the pipes on the path between its two showers.
- The duet that's held against a wrong answer has its true delay, and the answer gets it wrong.
- Each delay that `locate` or a hint takes from your notes, or works out from them, is true.
- Working out delays forgets nothing that you've heard. It finds the delay between two showers
  whenever a known path, and their delays to both its ends, show that they leave it at different
  junctions.

**The allowance**
- A new duet costs one, and is refused only when there's none left. A repeat is free.
- A check is free if it's right. It's free too, and the game goes on, if your diagram is unfinished
  or goes against a duet that you've heard. Any other costs one, or the game if there's none left.
- Nothing else costs anything, a line that isn't a command changes nothing, and the allowance is
  never overspent.
- The program's method always finds the hidden plumbing within the allowance.

**Your diagram**
- It never has a loop, two pipes at a shower, four at a junction, or more junctions than the
  building. Once it joins every shower, it has no bend, stub or stray piece.
- The diagram refuses a pipe only if it would break one of those rules. A tap that it accepts puts
  the junction where it was asked to, and changes no delay between other showers. That it accepts a
  fair tap, and that your edits reach it as you typed them, are only tested.
- A check wins if, and only if, your diagram joins every shower and has the true delay between each
  two. Only the hidden layout and lengths have those delays. Junction names and the order of drawing
  play no part.
- A hint says to check only when your diagram is right.
- The game ends only by a right answer, `solve`, `quit`, or a wrong answer with no duet left.
  Closing the input stops the program too. In a street, `quit` doesn't end the building.

**No peeking**
- Until the game ends, a reply depends only on your line, the number of showers, your drawing and
  the duets that you've paid for. Two buildings that agree on those get the same reply, word for
  word, whether it's a hint, `locate` or anything else.
- The duet that a wrong answer pays for is chosen by looking at the hidden pipes, and no proof
  limits what that choice gives away.
- The program's method learns about the pipes only by duets, and its answer can't be asked for until
  the game is over.
- The building's number is turned into plumbing only to start the game.

**Locating a junction**
- `locate` works from the three true delays, and its sum gives exactly the distance from a shower to
  where its paths to the two others part.
- A tap that it advises is at that point. The path to tap has its true length in your diagram, or
  you're told to lay it first. If it names one of your junctions, that's the one at that point.
- That it gives a lesson or advice whenever it should is only tested.

**A street**
- A street that's reopened is the one that was saved: the same duets, diagram, `undo`, hints taken
  and stars, and the same reply to `street`. Reading the file from the disk is only tested.
- The game prints nothing until the street is in FILE, and no reply is ready until your whole place
  has just been found there or saved there. That a save survives a kill or a power cut is only
  tested.
- No reply is ready if FILE is found to hold anything but what this run last kept. Each save asks
  the library to replace only those bytes, or a FILE that has gone. That the library keeps to that,
  that an identical copy is accepted, and the exit code and message for a change are only tested.
- A building earns `solved` just when you check the right diagram, `unaided` just when it's solved
  with no `hint`, and `thrifty` just when it's solved in no more duets than Ada's count. That her
  count is exactly what her method takes is only tested.
- A building's stars and duets are recorded when it ends, and no later line changes them. The total
  of the stars is only tested.
- The next door has the next number, and one more shower after a win, up to 26. It starts with no
  notes, diagram, `undo` or hint. That the game behind a door has the number and size on that door
  is only tested.
- Each star that a building ends with was in reach at every point before. `solved` is always in
  reach, and `unaided` is until you use `hint`. That `thrifty` ever drops out is only tested, and it
  can stay after it's lost.
- `street`, `help` and `quit` change nothing. All that `street` knows of the building that you're in
  is its number and size, your notes and whether you took a hint. `help` and `quit` know nothing of
  it. Until it ends, any other line gets a single game's reply, word for word.
- Neither a doorway nor `street` can start a second game to learn about the pipes.

## What's only tested
- Reading commands, passing an edit on to the diagram, `undo`, mending the gap after `cut C`, and
  drawing diagrams.
- The words and numbers that are printed, apart from the start of a duet's reply. Delays and
  `locate`'s sums are compared with a plain model, in buildings of up to 26 showers.
- That no line crashes the game.
- That a hint names Ada's next duet while you've heard just her first ones, and a good one
  otherwise.
- That following the hints from the start wins with exactly her duets.
- That another duet never loses a delay that was deduced, or brings `thrifty` back into reach.
- A street's refusals: options that differ, a damaged file, a disk that fails, and a second run.

That a made-up building reaches each shower exactly once, and that a pipe ends only at this
building's showers, are checked at run time.
