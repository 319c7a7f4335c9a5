// Going from door to door in a street, over several sittings.
import server/scenarios { run_command }
import ../main { with_game }
import ./transcript { doorway, expect_transcript, how_ada_solves, how_to_locate, welcome }

test "a whole street is played in three sittings, and then only listed" with scenarios {
  with_game(() => {
    expect_transcript(
      "--street elm.street -s 3 -b 2",
      """
        {welcome(building: 2, showers: 3, duets: 3)}

        {doorway(1, building: 2, showers: 3, duets: 3)}

        > street
        Door 1: building 2, 3 showers, 0 duets so far. In reach: solved, unaided, thrifty.
        0 of 15 stars.

        > a b
        Ada sings, and Bo joins in 10 beats later. 2 duets left.

        > a c
        Ada sings, and Cleo joins in 9 beats later. 1 duet left.

        > b c
        Bo sings, and Cleo joins in 15 beats later. 0 duets left.

        > locate a b c
        Ada to Bo is 10, Ada to Cleo is 9, and Bo to Cleo is 15.
        {how_to_locate}
          Ada   (10 + 9 - 15) / 2 = 2
          Bo    (10 + 15 - 9) / 2 = 8
          Cleo  (9 + 15 - 10) / 2 = 7

          Ada ─2─ ? ─8─ Bo
                  └──7─ Cleo
        To draw it: pipe Ada Bo 10, and then tap Cleo Ada Bo 2 7

        > pipe a b 10
          Ada ─10─ Bo

        > tap c a b 2 7
          Ada ─2─ j1 ─8─ Bo
                  └───7─ Cleo

        # A win with three stars opens a door with one more shower.
        > check
        That's it! The whole building comes in on the chord.
        You used 3 of 3 duets, just as many as Ada's own method.
        Stars: solved, unaided, thrifty.

        {doorway(2, building: 3, showers: 4, duets: 6)}

        # The last building's changes can't be undone here.
        > undo
        There's nothing to undo.

        > a b
        Ada sings, and Bo joins in 22 beats later. 5 duets left.

        > a c
        Ada sings, and Cleo joins in 20 beats later. 4 duets left.

        > b c
        Bo sings, and Cleo joins in 12 beats later. 3 duets left.

        > hint
        Start with one whole path: pipe Ada Bo 22

        > pipe a b 22
          Ada ─22─ Bo

        > tap c a b 14 5
          Ada ─14─ j1 ─8─ Bo
                   └───5─ Cleo
        Your diagram makes it 19 from Ada to Cleo, but you heard 20.

        > quit
        Your place is kept.

        # Nothing is read after quit.
        > a d
        """,
    )

    expect_transcript(
      "--street elm.street",
      """
        # The street reopens with its notes and diagram.
        {doorway(2, building: 3, showers: 4, duets: 3)}

               A   B  C
        Bo    22
        Cleo  20  12
        Dev    .   .  .
        3 duets left.

          Ada ─14─ j1 ─8─ Bo
                   └───5─ Cleo
        Your diagram makes it 19 from Ada to Cleo, but you heard 20.

        > b a
        Bo sings, and Ada joins in 22 beats later. You'd heard that, so it's free.
        Your diagram agrees.

        # This takes back a tap of the first sitting.
        > undo
          Ada ─22─ Bo

        > tap c a b 15 5
          Ada ─15─ j1 ─7─ Bo
                   └───5─ Cleo

        > a d
        Ada sings, and Dev joins in 11 beats later. 2 duets left.

        > b d
        Bo sings, and Dev joins in 17 beats later. 1 duet left.

        > tap d a b 8 3
          Ada ─8─ j2 ─7─ j1 ─7─ Bo
                  │      └───5─ Cleo
                  └───3─ Dev

        # The hint of the first sitting still costs its star.
        > check
        That's it! The whole building comes in on the chord.
        You used 5 of 6 duets, just as many as Ada's own method.
        Stars: solved, thrifty.

        {doorway(3, building: 4, showers: 5, duets: 9)}

        > street
        Door 1: building 2, 3 showers, 3 duets. Stars: solved, unaided, thrifty.
        Door 2: building 3, 4 showers, 5 duets. Stars: solved, thrifty.
        Door 3: building 4, 5 showers, 0 duets so far. In reach: solved, unaided, thrifty.
        5 of 15 stars.

        > a b
        Ada sings, and Bo joins in 27 beats later. 8 duets left.

        > a c
        Ada sings, and Cleo joins in 21 beats later. 7 duets left.

        > pipe a b 27
          Ada ─27─ Bo

        > tap c a b 19 2
          Ada ─19─ j1 ─8─ Bo
                   └───2─ Cleo

        > tap d a b 11 5
          Ada ─11─ j2 ─8─ j1 ─8─ Bo
                   │      └───2─ Cleo
                   └───5─ Dev

        > tap e a b 8 7
          Ada ─8─ j3 ─3─ j2 ─8─ j1 ─8─ Bo
                  │      │      └───2─ Cleo
                  │      └───5─ Dev
                  └───7─ Eve

        # A wrong answer costs a duet.
        > check
        Not quite. Bo and Cleo try it out, and that takes a duet. 6 duets left.
        Your diagram makes it 10 from Bo to Cleo, but you heard 12.
        """,
    )

    refused = run_command("--street elm.street -s 4", input: "solve\n")
    expect refused.exit_code == 2 and refused.stdout == "" and refused.stderr.contains("--showers")

    expect_transcript(
      "--street elm.street -s 3 -b 2",
      """
        # Options that agree with the first building are accepted, and that duet is in the notes.
        {doorway(3, building: 4, showers: 5, duets: 6)}

               A   B  C  D
        Bo    27
        Cleo  21  12
        Dev    .   .  .
        Eve    .   .  .  .
        6 duets left.

          Ada ─8─ j3 ─3─ j2 ─8─ j1 ─8─ Bo
                  │      │      └───2─ Cleo
                  │      └───5─ Dev
                  └───7─ Eve
        Your diagram makes it 10 from Bo to Cleo, but you heard 12.

        > c b
        Cleo sings, and Bo joins in 12 beats later. You'd heard that, so it's free.
        But your diagram makes it 10.

        > a d
        Ada sings, and Dev joins in 15 beats later. 5 duets left.
        But your diagram makes it 16.

        > b d
        Bo sings, and Dev joins in 20 beats later. 4 duets left.
        But your diagram makes it 21.

        > c d
        Cleo sings, and Dev joins in 14 beats later. 3 duets left.
        But your diagram makes it 15.

        > b e
        Bo sings, and Eve joins in 26 beats later. 2 duets left.
        Your diagram agrees.

        > c e
        Cleo sings, and Eve joins in 20 beats later. 1 duet left.
        Your diagram agrees.

        > d e
        Dev sings, and Eve joins in 14 beats later. 0 duets left.
        But your diagram makes it 15.

        > a e
        The hot water has run out. Finish your diagram, and "check" it.

        > undo
          Ada ─11─ j2 ─8─ j1 ─8─ Bo
                   │      └───2─ Cleo
                   └───5─ Dev
        Your diagram makes it 10 from Bo to Cleo, but you heard 12.

        > undo
          Ada ─19─ j1 ─8─ Bo
                   └───2─ Cleo
        Your diagram makes it 10 from Bo to Cleo, but you heard 12.

        > undo
          Ada ─27─ Bo

        > tap c a b 18 3
          Ada ─18─ j1 ─9─ Bo
                   └───3─ Cleo

        > tap d a b 11 4
          Ada ─11─ j2 ─7─ j1 ─9─ Bo
                   │      └───3─ Cleo
                   └───4─ Dev

        > tap e a b 7 6
          Ada ─7─ j3 ─4─ j2 ─7─ j1 ─9─ Bo
                  │      │      └───3─ Cleo
                  │      └───4─ Dev
                  └───6─ Eve

        # With no duet left, a wrong answer loses, and the next door has no more showers.
        > check
        A sour note, and the water has run cold. This is how the pipes go:
          Ada ─8─ j1 ─3─ j2 ─7─ j3 ─9─ Bo
                  │      │      └───3─ Cleo
                  │      └───4─ Dev
                  └───7─ Eve
        Stars: none.

        {doorway(4, building: 5, showers: 5, duets: 9)}

        # Giving up earns nothing either.
        > solve
        {how_ada_solves}

        Bo is 14 from Ada.
        Cleo is 13 from Ada.
          17 from Bo. (14 + 13 - 17) / 2 = 5: a new junction, 8 from Cleo.
        Dev is 17 from Ada.
          11 from Bo. (14 + 17 - 11) / 2 = 10: a new junction, 7 from Dev.
        Eve is 10 from Ada.
          14 from Bo. (14 + 10 - 14) / 2 = 5: a known junction.
          9 from Cleo. (13 + 10 - 9) / 2 = 7: a new junction, 3 from Eve.

          Ada ─5─ j1 ─5─ j2 ─4─ Bo
                  │      └───7─ Dev
                  └───2─ j3 ─6─ Cleo
                         └───3─ Eve
        That took 8 of 9 duets.
        Stars: none.

        {doorway(5, building: 6, showers: 5, duets: 9)}

        > a b
        Ada sings, and Bo joins in 7 beats later. 8 duets left.

        > a c
        Ada sings, and Cleo joins in 8 beats later. 7 duets left.

        > b c
        Bo sings, and Cleo joins in 13 beats later. 6 duets left.

        > a d
        Ada sings, and Dev joins in 18 beats later. 5 duets left.

        > b d
        Bo sings, and Dev joins in 13 beats later. 4 duets left.

        > a e
        Ada sings, and Eve joins in 19 beats later. 3 duets left.

        > b e
        Bo sings, and Eve joins in 14 beats later. 2 duets left.

        > d e
        Dev sings, and Eve joins in 17 beats later. 1 duet left.

        > c e
        Cleo sings, and Eve joins in 25 beats later. 0 duets left.

        > pipe a d 18
          Ada ─18─ Dev

        > tap c a d 1 7
          Ada ─1─ j1 ─17─ Dev
                  └───7─ Cleo

        > tap b a d 6 1
          Ada ─1─ j1 ─5─ j2 ─12─ Dev
                  │      └───1─ Bo
                  └───7─ Cleo

        > tap e a d 10 9
          Ada ─1─ j1 ─5─ j2 ─4─ j3 ─8─ Dev
                  │      │      └───9─ Eve
                  │      └───1─ Bo
                  └───7─ Cleo

        # This took one duet more than Ada's method. It's the fifth door, so the list follows.
        > check
        That's it! The whole building comes in on the chord.
        You used 9 of 9 duets. Ada's own method takes 8.
        Stars: solved, unaided.

        Door 1: building 2, 3 showers, 3 duets. Stars: solved, unaided, thrifty.
        Door 2: building 3, 4 showers, 5 duets. Stars: solved, thrifty.
        Door 3: building 4, 5 showers, 9 duets. Stars: none.
        Door 4: building 5, 5 showers, 0 duets. Stars: none.
        Door 5: building 6, 5 showers, 9 duets. Stars: solved, unaided.
        7 of 15 stars.
        That's the whole street.

        # Nothing more is read.
        > a b
        """,
    )

    expect_transcript(
      "--street elm.street",
      """
        # A finished street is only listed.
        Door 1: building 2, 3 showers, 3 duets. Stars: solved, unaided, thrifty.
        Door 2: building 3, 4 showers, 5 duets. Stars: solved, thrifty.
        Door 3: building 4, 5 showers, 9 duets. Stars: none.
        Door 4: building 5, 5 showers, 0 duets. Stars: none.
        Door 5: building 6, 5 showers, 9 duets. Stars: solved, unaided.
        7 of 15 stars.
        That's the whole street.

        > a b
        """,
    )
  })
}

test "a street goes on past the largest building number, and still knows its first" with scenarios {
  with_game(() => {
    expect_transcript(
      "--street yew.street -s 3 -b 9223372036854775807",
      """
        {welcome(building: 9223372036854775807, showers: 3, duets: 3)}

        {doorway(1, building: 9223372036854775807, showers: 3, duets: 3)}

        # The next door is building 0.
        > solve
        {how_ada_solves}

        Bo is 3 from Ada.
        Cleo is 3 from Ada.
          2 from Bo. (3 + 3 - 2) / 2 = 2: a new junction, 1 from Cleo.

          Ada ─2─ j1 ─1─ Bo
                  └───1─ Cleo
        That took 3 of 3 duets.
        Stars: none.

        {doorway(2, building: 0, showers: 3, duets: 3)}

        > a b
        Ada sings, and Bo joins in 7 beats later. 2 duets left.

        > pipe a hub 2
          Ada ─2─ hub

        > pipe hub b 3
          Ada ─2─ hub ─3─ Bo
        Your diagram makes it 5 from Ada to Bo, but you heard 7.

        > pipe hub c 4
          Ada ─2─ hub ─3─ Bo
                  └────4─ Cleo
        Your diagram makes it 5 from Ada to Bo, but you heard 7.

        > cut c
          Ada ─5─ Bo
        Your diagram makes it 5 from Ada to Bo, but you heard 7.

        > quit
        Your place is kept.
        """,
    )

    // Building 0 is the open one, but options are compared with the first.
    refused = run_command("--street yew.street -b 0", input: "undo\n")
    expect refused.exit_code == 2 and refused.stdout == "" and refused.stderr.contains("--building")

    expect_transcript(
      "--street yew.street -b 9223372036854775807",
      """
        {doorway(2, building: 0, showers: 3, duets: 2)}

              A  B
        Bo    7
        Cleo  .  .
        2 duets left.

          Ada ─5─ Bo
        Your diagram makes it 5 from Ada to Bo, but you heard 7.

        >
        # This takes back the cut of the first sitting.
        > undo
          Ada ─2─ hub ─3─ Bo
                  └────4─ Cleo
        Your diagram makes it 5 from Ada to Bo, but you heard 7.

        > street
        Door 1: building 9223372036854775807, 3 showers, 0 duets. Stars: none.
        Door 2: building 0, 3 showers, 1 duet so far. In reach: solved, unaided, thrifty.
        0 of 15 stars.
        """,
    )
  })
}
