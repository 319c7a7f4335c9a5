// What `street` lists: the buildings that have ended, and the duets so far in the open one.
import server/scenarios
import ../main { with_game }
import ./transcript { doorway, expect_transcript, how_ada_solves, how_to_locate, welcome }

test "the list shows the open building's duets and hint, and again after reopening" with scenarios {
  with_game(() => {
    expect_transcript(
      "--street oak.street -s 3 -b 2",
      """
        {welcome(building: 2, showers: 3, duets: 3)}

        {doorway(1, building: 2, showers: 3, duets: 3)}

        > a b
        Ada sings, and Bo joins in 10 beats later. 2 duets left.

        > b a
        Bo sings, and Ada joins in 10 beats later. You'd heard that, so it's free.

        # The repeat isn't counted.
        > street
        Door 1: building 2, 3 showers, 1 duet so far. In reach: solved, unaided, thrifty.
        0 of 15 stars.

        > a c
        Ada sings, and Cleo joins in 9 beats later. 1 duet left.

        > b c
        Bo sings, and Cleo joins in 15 beats later. 0 duets left.

        > locate a b c
        Ada to Bo is 10, Ada to Cleo is 9, and Bo to Cleo is 15.
        {how_to_locate}
          Ada   (10 + 9 - 15) / 2 = 2
          Bo    (10 + 15 - 9) / 2 = 8
          Cleo  (9 + 15 - 10) / 2 = 7

          Ada ─2─ ? ─8─ Bo
                  └──7─ Cleo
        To draw it: pipe Ada Bo 10, and then tap Cleo Ada Bo 2 7

        # Using locate costs no star.
        > street
        Door 1: building 2, 3 showers, 3 duets so far. In reach: solved, unaided, thrifty.
        0 of 15 stars.

        > pipe a b 10
          Ada ─10─ Bo

        > tap c a b 2 7
          Ada ─2─ j1 ─8─ Bo
                  └───7─ Cleo

        > check
        That's it! The whole building comes in on the chord.
        You used 3 of 3 duets, just as many as Ada's own method.
        Stars: solved, unaided, thrifty.

        {doorway(2, building: 3, showers: 4, duets: 6)}

        > a b
        Ada sings, and Bo joins in 22 beats later. 5 duets left.

        > a c
        Ada sings, and Cleo joins in 20 beats later. 4 duets left.

        > hint
        Ada would listen to this next: duet Bo Cleo

        > undo
        There's nothing to undo.

        # The hint has cost unaided, and undo didn't take it back.
        > street
        Door 1: building 2, 3 showers, 3 duets. Stars: solved, unaided, thrifty.
        Door 2: building 3, 4 showers, 2 duets so far. In reach: solved, thrifty.
        3 of 15 stars.

        > quit
        Your place is kept.
        """,
    )

    expect_transcript(
      "--street oak.street",
      """
        {doorway(2, building: 3, showers: 4, duets: 4)}

               A  B  C
        Bo    22
        Cleo  20  .
        Dev    .  .  .
        4 duets left.

        Your diagram is empty.

        # This is the same list as before quit.
        > street
        Door 1: building 2, 3 showers, 3 duets. Stars: solved, unaided, thrifty.
        Door 2: building 3, 4 showers, 2 duets so far. In reach: solved, thrifty.
        3 of 15 stars.

        > solve
        {how_ada_solves}

        Bo is 22 from Ada.
        Cleo is 20 from Ada.
          12 from Bo. (22 + 20 - 12) / 2 = 15: a new junction, 5 from Cleo.
        Dev is 11 from Ada.
          17 from Bo. (22 + 11 - 17) / 2 = 8: a new junction, 3 from Dev.

          Ada ─8─ j1 ─7─ j2 ─7─ Bo
                  │      └───5─ Cleo
                  └───3─ Dev
        That took 5 of 6 duets.
        Stars: none.

        {doorway(3, building: 4, showers: 4, duets: 6)}

        # A building that was given up is listed with its duets, and the next has every star in reach.
        > street
        Door 1: building 2, 3 showers, 3 duets. Stars: solved, unaided, thrifty.
        Door 2: building 3, 4 showers, 2 duets. Stars: none.
        Door 3: building 4, 4 showers, 0 duets so far. In reach: solved, unaided, thrifty.
        3 of 15 stars.
        """,
    )
  })
}

test "the duets so far include the one that a wrong check cost" with scenarios {
  with_game(() => {
    expect_transcript(
      "--street ash.street -s 5 -b 4",
      """
        {welcome(building: 4, showers: 5, duets: 9)}

        {doorway(1, building: 4, showers: 5, duets: 9)}

        > a b
        Ada sings, and Bo joins in 27 beats later. 8 duets left.

        > a c
        Ada sings, and Cleo joins in 21 beats later. 7 duets left.

        > pipe a b 27
          Ada ─27─ Bo

        # An unfinished diagram is checked for free.
        > check
        Not yet: your diagram has no path from Ada to Cleo, Dev and Eve.

        > tap c a b 19 2
          Ada ─19─ j1 ─8─ Bo
                   └───2─ Cleo

        > tap d a b 11 5
          Ada ─11─ j2 ─8─ j1 ─8─ Bo
                   │      └───2─ Cleo
                   └───5─ Dev

        > tap e a b 8 7
          Ada ─8─ j3 ─3─ j2 ─8─ j1 ─8─ Bo
                  │      │      └───2─ Cleo
                  │      └───5─ Dev
                  └───7─ Eve

        # This check costs a duet.
        > check
        Not quite. Bo and Cleo try it out, and that takes a duet. 6 duets left.
        Your diagram makes it 10 from Bo to Cleo, but you heard 12.

        # This one goes against the notes, so it is free.
        > check
        Your diagram makes it 10 from Bo to Cleo, but you heard 12.

        # That makes three duets.
        > street
        Door 1: building 4, 5 showers, 3 duets so far. In reach: solved, unaided, thrifty.
        0 of 15 stars.
        """,
    )
  })
}

test "the fifth building is listed as open, and then as ended" with scenarios {
  with_game(() => {
    expect_transcript(
      "--street ash.street -s 3 -b 2",
      """
        {welcome(building: 2, showers: 3, duets: 3)}

        {doorway(1, building: 2, showers: 3, duets: 3)}

        > solve
        {how_ada_solves}

        Bo is 10 from Ada.
        Cleo is 9 from Ada.
          15 from Bo. (10 + 9 - 15) / 2 = 2: a new junction, 7 from Cleo.

          Ada ─2─ j1 ─8─ Bo
                  └───7─ Cleo
        That took 3 of 3 duets.
        Stars: none.

        {doorway(2, building: 3, showers: 3, duets: 3)}

        > solve
        {how_ada_solves}

        Bo is 9 from Ada.
        Cleo is 6 from Ada.
          7 from Bo. (9 + 6 - 7) / 2 = 4: a new junction, 2 from Cleo.

          Ada ─4─ j1 ─5─ Bo
                  └───2─ Cleo
        That took 3 of 3 duets.
        Stars: none.

        {doorway(3, building: 4, showers: 3, duets: 3)}

        > solve
        {how_ada_solves}

        Bo is 7 from Ada.
        Cleo is 7 from Ada.
          8 from Bo. (7 + 7 - 8) / 2 = 3: a new junction, 4 from Cleo.

          Ada ─3─ j1 ─4─ Bo
                  └───4─ Cleo
        That took 3 of 3 duets.
        Stars: none.

        {doorway(4, building: 5, showers: 3, duets: 3)}

        > solve
        {how_ada_solves}

        Bo is 10 from Ada.
        Cleo is 6 from Ada.
          14 from Bo. (10 + 6 - 14) / 2 = 1: a new junction, 5 from Cleo.

          Ada ─1─ j1 ─9─ Bo
                  └───5─ Cleo
        That took 3 of 3 duets.
        Stars: none.

        {doorway(5, building: 6, showers: 3, duets: 3)}

        # The fifth building is open.
        > street
        Door 1: building 2, 3 showers, 0 duets. Stars: none.
        Door 2: building 3, 3 showers, 0 duets. Stars: none.
        Door 3: building 4, 3 showers, 0 duets. Stars: none.
        Door 4: building 5, 3 showers, 0 duets. Stars: none.
        Door 5: building 6, 3 showers, 0 duets so far. In reach: solved, unaided, thrifty.
        0 of 15 stars.

        # Now it has ended, and no building is open.
        > solve
        {how_ada_solves}

        Bo is 14 from Ada.
        Cleo is 15 from Ada.
          15 from Bo. (14 + 15 - 15) / 2 = 7: a new junction, 8 from Cleo.

          Ada ─7─ j1 ─7─ Bo
                  └───8─ Cleo
        That took 3 of 3 duets.
        Stars: none.

        Door 1: building 2, 3 showers, 0 duets. Stars: none.
        Door 2: building 3, 3 showers, 0 duets. Stars: none.
        Door 3: building 4, 3 showers, 0 duets. Stars: none.
        Door 4: building 5, 3 showers, 0 duets. Stars: none.
        Door 5: building 6, 3 showers, 0 duets. Stars: none.
        0 of 15 stars.
        That's the whole street.
        """,
    )
  })
}
