// What a hint says when the player has gone their own way.
import server/scenarios
import ../main { with_game }
import ./transcript { doorway, expect_transcript, how_to_locate, welcome }

test "a duet that's sung the other way round, or again, is still one of Ada's" with scenarios {
  with_game(() => {
    expect_transcript(
      "-s 5 -b 9325",
      """
        {welcome(building: 9325, showers: 5, duets: 9)}

        > b a
        Bo sings, and Ada joins in 18 beats later. 8 duets left.

        # Bo and Ada have sung her first duet, so this is her second.
        > hint
        Ada would listen to this next: duet Ada Cleo

        > c a
        Cleo sings, and Ada joins in 8 beats later. 7 duets left.

        > a b
        Ada sings, and Bo joins in 18 beats later. You'd heard that, so it's free.

        # The repeat hasn't changed that.
        > hint
        Ada would listen to this next: duet Bo Cleo
        """,
    )
  })
}

test "after her first duets in another order, the drawing comes first and then her next"
    with scenarios {
  with_game(() => {
    expect_transcript(
      "--street oak.street -s 7 -b 33",
      """
        {welcome(building: 33, showers: 7, duets: 17)}

        {doorway(1, building: 33, showers: 7, duets: 17)}

        # These are her first ten duets, backward.
        > f a
        Finn sings, and Ada joins in 18 beats later. 16 duets left.

        > e b
        Eve sings, and Bo joins in 14 beats later. 15 duets left.

        > e c
        Eve sings, and Cleo joins in 24 beats later. 14 duets left.

        > e a
        Eve sings, and Ada joins in 15 beats later. 13 duets left.

        > d c
        Dev sings, and Cleo joins in 23 beats later. 12 duets left.

        > d b
        Dev sings, and Bo joins in 35 beats later. 11 duets left.

        > d a
        Dev sings, and Ada joins in 22 beats later. 10 duets left.

        > c b
        Cleo sings, and Bo joins in 28 beats later. 9 duets left.

        > c a
        Cleo sings, and Ada joins in 15 beats later. 8 duets left.

        > b a
        Bo sings, and Ada joins in 19 beats later. 7 duets left.

        # The hints draw what those settle.
        > hint
        Start with one whole path: pipe Eve Bo 14

        > pipe Eve Bo 14
          Bo ─14─ Eve

        > hint
        You've heard enough to place Ada: locate Eve Bo Ada

        > locate Eve Bo Ada
        Eve to Bo is 14, Eve to Ada is 15, and Bo to Ada is 19.
        {how_to_locate}
          Eve  (14 + 15 - 19) / 2 = 5
          Bo   (14 + 19 - 15) / 2 = 9
          Ada  (15 + 19 - 14) / 2 = 10

          Eve ─5─ ? ─9─ Bo
                  └──10─ Ada
        To draw it: tap Ada Eve Bo 5 10

        > tap Ada Eve Bo 5 10
          Ada ─10─ j1 ─5─ Eve
                   └───9─ Bo

        > hint
        You've heard enough to place Cleo: locate Eve Ada Cleo

        > locate Eve Ada Cleo
        Eve to Ada is 15, Eve to Cleo is 24, and Ada to Cleo is 15.
        {how_to_locate}
          Eve   (15 + 24 - 15) / 2 = 12
          Ada   (15 + 15 - 24) / 2 = 3
          Cleo  (24 + 15 - 15) / 2 = 12

          Eve ─12─ ? ─3─ Ada
                   └──12─ Cleo
        To draw it: tap Cleo Eve Ada 12 12

        > tap Cleo Eve Ada 12 12
          Ada ─3─ j2 ─7─ j1 ─5─ Eve
                  │      └───9─ Bo
                  └───12─ Cleo

        > hint
        You've heard enough to place Dev: locate Cleo Bo Dev

        > locate Cleo Bo Dev
        Cleo to Bo is 28, Cleo to Dev is 23, and Bo to Dev is 35.
        {how_to_locate}
          Cleo  (28 + 23 - 35) / 2 = 8
          Bo    (28 + 35 - 23) / 2 = 20
          Dev   (23 + 35 - 28) / 2 = 15

          Cleo ─8─ ? ─20─ Bo
                   └──15─ Dev
        To draw it: tap Dev Cleo Bo 8 15

        > tap Dev Cleo Bo 8 15
          Ada ─3─ j2 ─7─ j1 ─5─ Eve
                  │      └───9─ Bo
                  └───4─ j3 ─8─ Cleo
                         └───15─ Dev

        # Only then does one name her eleventh duet.
        > hint
        Ada would listen to this next: duet Cleo Finn

        > quit
        Your place is kept.
        """,
    )

    expect_transcript(
      "--street oak.street",
      """
        {doorway(1, building: 33, showers: 7, duets: 7)}

               A   B   C  D  E  F
        Bo    19
        Cleo  15  28
        Dev   22  35  23
        Eve   15  14  24  .
        Finn  18   .   .  .  .
        Gus    .   .   .  .  .  .
        7 duets left.

          Ada ─3─ j2 ─7─ j1 ─5─ Eve
                  │      └───9─ Bo
                  └───4─ j3 ─8─ Cleo
                         └───15─ Dev

        > street
        Door 1: building 33, 7 showers, 10 duets so far. In reach: solved, thrifty.
        0 of 15 stars.

        # It is the same after reopening.
        > hint
        Ada would listen to this next: duet Cleo Finn
        """,
    )
  })
}

test "after duets that aren't her first, a hint builds on those" with scenarios {
  with_game(() => {
    expect_transcript(
      "-s 6 -b 59",
      """
        {welcome(building: 59, showers: 6, duets: 13)}

        > c d
        Cleo sings, and Dev joins in 14 beats later. 12 duets left.

        # Her own first duet would be Ada and Bo.
        > hint
        Ada would listen to this next: duet Cleo Ada

        > c e
        Cleo sings, and Eve joins in 9 beats later. 11 duets left.

        > hint
        Ada would listen to this next: duet Dev Eve
        """,
    )
  })
}

test "a hint says to mend, to join up or to check" with scenarios {
  with_game(() => {
    expect_transcript(
      "-s 5 -b 1",
      """
        {welcome(building: 1, showers: 5, duets: 9)}

        > a b
        Ada sings, and Bo joins in 19 beats later. 8 duets left.

        > pipe a b 7
          Ada ─7─ Bo
        Your diagram makes it 7 from Ada to Bo, but you heard 19.

        # The diagram goes against the notes.
        > hint
        Your notes make it 19 from Ada to Bo, and your diagram makes it 7.
        One of them is misplaced. Take it out with "cut", and place it again.

        > undo
        Your diagram is empty.

        > a c
        Ada sings, and Cleo joins in 5 beats later. 7 duets left.

        > b c
        Bo sings, and Cleo joins in 16 beats later. 6 duets left.

        > a d
        Ada sings, and Dev joins in 8 beats later. 5 duets left.

        > b d
        Bo sings, and Dev joins in 13 beats later. 4 duets left.

        > a e
        Ada sings, and Eve joins in 17 beats later. 3 duets left.

        > b e
        Bo sings, and Eve joins in 8 beats later. 2 duets left.

        > pipe a x 4
          Ada ─4─ x

        > pipe x c 1
          Ada ─4─ x ─1─ Cleo

        > pipe x y 3
          Ada ─4─ x ─1─ Cleo
                  └──3─ y

        > pipe y d 1
          Ada ─4─ x ─1─ Cleo
                  └──3─ y ─1─ Dev

        > pipe y b 12
          Ada ─4─ x ─3─ y ─1─ Dev
                  │     └──12─ Bo
                  └──1─ Cleo

        > pipe e z 3
          Ada ─4─ x ─3─ y ─1─ Dev
                  │     └──12─ Bo
                  └──1─ Cleo
          Eve ─3─ z

        # The notes settle everything, but Eve isn't joined to the rest.
        > hint
        You've heard all you need. Now join up Eve.

        > undo
          Ada ─4─ x ─3─ y ─1─ Dev
                  │     └──12─ Bo
                  └──1─ Cleo

        > tap e b a 5 3
          Ada ─4─ x ─3─ y ─7─ j1 ─5─ Bo
                  │     │     └───3─ Eve
                  │     └──1─ Dev
                  └──1─ Cleo

        # Now the diagram is right.
        > hint
        Your notes leave no other way for the pipes to go: check

        > check
        That's it! The whole building comes in on the chord.
        You used 7 of 9 duets, just as many as Ada's own method.
        """,
    )
  })
}

test "with no duets left, a hint says to guess" with scenarios {
  with_game(() => {
    expect_transcript(
      "-s 5 -b 1",
      """
        {welcome(building: 1, showers: 5, duets: 9)}

        > a b
        Ada sings, and Bo joins in 19 beats later. 8 duets left.

        > a c
        Ada sings, and Cleo joins in 5 beats later. 7 duets left.

        > a d
        Ada sings, and Dev joins in 8 beats later. 6 duets left.

        > a e
        Ada sings, and Eve joins in 17 beats later. 5 duets left.

        > b c
        Bo sings, and Cleo joins in 16 beats later. 4 duets left.

        > b d
        Bo sings, and Dev joins in 13 beats later. 3 duets left.

        > c d
        Cleo sings, and Dev joins in 5 beats later. 2 duets left.

        > c e
        Cleo sings, and Eve joins in 14 beats later. 1 duet left.

        > d e
        Dev sings, and Eve joins in 11 beats later. 0 duets left.

        > pipe a b 19
          Ada ─19─ Bo

        > tap c a b 4 1
          Ada ─4─ j1 ─15─ Bo
                  └───1─ Cleo

        # These three meet at a junction that is drawn already.
        > locate a c d
        Ada to Cleo is 5, Ada to Dev is 8, and Cleo to Dev is 5.
        {how_to_locate}
          Ada   (5 + 8 - 5) / 2 = 4
          Cleo  (5 + 5 - 8) / 2 = 1
          Dev   (8 + 5 - 5) / 2 = 4

          Ada ─4─ ? ─1─ Cleo
                  └──4─ Dev
        That's your junction j1, so Dev is somewhere down its third pipe.

        > tap d a b 7 1
          Ada ─4─ j1 ─3─ j2 ─12─ Bo
                  │      └───1─ Dev
                  └───1─ Cleo

        # The notes don't place Eve.
        > hint
        Ada would want another duet, but there's none left. Draw your best guess.

        # The duet that would place her is refused.
        > b e
        The hot water has run out. Finish your diagram, and "check" it.
        """,
    )
  })
}
