# Voices in the Pipes
A puzzle for the terminal. The neighbors harmonize through the plumbing, and Ada wants to know how
it connects. Pick two showers to learn how many beats a note takes between them, and draw every
junction and pipe before the hot water runs out.

    stet build
    tmp/main                             # a random building with 7 showers and 17 duets
    tmp/main --showers 3 --building 2    # 3 to 26 showers; a number repeats a building

Type `help` for the commands. `locate` shows how three measurements find a junction, `hint`
suggests a move, and `solve` gives up and shows the program's own method at work. When you win,
you're told how many duets that method takes, which is the score to beat.

The second command above is the smallest game there is. Your lines are marked with `>` here:

    > a b
    Ada sings, and Bo joins in 10 beats later. 2 duets left.
    > a c
    Ada sings, and Cleo joins in 9 beats later. 1 duet left.
    > b c
    Bo sings, and Cleo joins in 15 beats later. 0 duets left.
    > locate a b c
    Ada to Bo is 10, Ada to Cleo is 9, and Bo to Cleo is 15.
    Those paths meet at one junction. Add a shower's two delays and take away the
    third, and what's left is its way to the junction, counted twice:
      Ada   (10 + 9 - 15) / 2 = 2
      Bo    (10 + 15 - 9) / 2 = 8
      Cleo  (9 + 15 - 10) / 2 = 7

      Ada ─2─ ? ─8─ Bo
              └──7─ Cleo
    To draw it: pipe Ada Bo 10, and then tap Cleo Ada Bo 2 7
    > pipe Ada Bo 10
      Ada ─10─ Bo
    > tap Cleo Ada Bo 2 7
      Ada ─2─ j1 ─8─ Bo
              └───7─ Cleo
    > check
    That's it! The whole building comes in on the chord.
    You used 3 of 3 duets, just as many as Ada's own method.

## What's proved
These hold for any plumbing of 3 to 26 showers with three pipes at each junction, unless a sum
overflows 64 bits. The game's pipes are at most 9 beats long.
- A duet's delay is the exact sum of the pipes on the path between its two showers.
- A new duet costs one from the allowance, a repeat costs nothing, and the allowance is never
  overspent.
- The program's method always ends, within the allowance, with the hidden plumbing.
- An answer wins if, and only if, it has the hidden plumbing's layout and lengths. The judge sees no
  junction names. Turning your diagram into that nameless answer is only tested.
- The sum that `locate` uses gives exactly the distance from a shower to where its paths to two
  others part. Picking the delays that go into it is only tested.

The compiler checks that the method can't peek: it's given only the choir, whose plumbing is
private and which can't be copied. Hints and `locate` are given only your notes and diagram.

## What's only tested
- Reading commands, editing and drawing diagrams, and the words and numbers that are printed.
- That a mistyped line costs nothing, and that no line crashes the game.
- That delays deduced from your notes are true, and that following the hints from the start wins
  within the allowance.

That a made-up building or a finished diagram reaches each shower exactly once is checked at run
time.
