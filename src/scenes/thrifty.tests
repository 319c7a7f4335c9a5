// When `street` says that thrifty is in reach.
import server/scenarios
import ../main { with_game }
import ./transcript { doorway, expect_transcript, game_help, welcome }

test "thrifty is in reach at a tie with Ada, and not after one more duet" with scenarios {
  with_game(() => {
    expect_transcript(
      "--street ash.street -s 4 -b 3",
      """
        {welcome(building: 3, showers: 4, duets: 6)}

        {doorway(1, building: 3, showers: 4, duets: 6)}

        > a b
        Ada sings, and Bo joins in 22 beats later. 5 duets left.

        > a c
        Ada sings, and Cleo joins in 20 beats later. 4 duets left.

        > b c
        Bo sings, and Cleo joins in 12 beats later. 3 duets left.

        > a d
        Ada sings, and Dev joins in 11 beats later. 2 duets left.

        > b d
        Bo sings, and Dev joins in 17 beats later. 1 duet left.

        # Ada takes five duets here, so this is a tie.
        > street
        Door 1: building 3, 4 showers, 5 duets so far. In reach: solved, unaided, thrifty.
        0 of 15 stars.

        > c d
        Cleo sings, and Dev joins in 15 beats later. 0 duets left.

        # The sixth duet has lost thrifty.
        > street
        Door 1: building 3, 4 showers, 6 duets so far. In reach: solved, unaided.
        0 of 15 stars.

        > hint
        Start with one whole path: pipe Ada Bo 22

        # The hint has lost unaided too.
        > street
        Door 1: building 3, 4 showers, 6 duets so far. In reach: solved.
        0 of 15 stars.

        > pipe a b 22
          Ada ─22─ Bo

        > tap c a b 15 5
          Ada ─15─ j1 ─7─ Bo
                   └───5─ Cleo

        > tap d a b 8 3
          Ada ─8─ j2 ─7─ j1 ─7─ Bo
                  │      └───5─ Cleo
                  └───3─ Dev

        # The win earns just what was in reach.
        > check
        That's it! The whole building comes in on the chord.
        You used 6 of 6 duets. Ada's own method takes 5.
        Stars: solved.

        {doorway(2, building: 4, showers: 5, duets: 9)}
        """,
    )
  })
}

test "thrifty stays in reach where Ada needs every duet" with scenarios {
  with_game(() => {
    expect_transcript(
      "--street ash.street -s 4 -b 8",
      """
        {welcome(building: 8, showers: 4, duets: 6)}

        {doorway(1, building: 8, showers: 4, duets: 6)}

        > a b
        Ada sings, and Bo joins in 10 beats later. 5 duets left.

        > a c
        Ada sings, and Cleo joins in 17 beats later. 4 duets left.

        > b c
        Bo sings, and Cleo joins in 9 beats later. 3 duets left.

        > a d
        Ada sings, and Dev joins in 14 beats later. 2 duets left.

        > b d
        Bo sings, and Dev joins in 6 beats later. 1 duet left.

        > street
        Door 1: building 8, 4 showers, 5 duets so far. In reach: solved, unaided, thrifty.
        0 of 15 stars.

        > c d
        Cleo sings, and Dev joins in 11 beats later. 0 duets left.

        # Ada takes six duets here, so the sixth keeps thrifty.
        > street
        Door 1: building 8, 4 showers, 6 duets so far. In reach: solved, unaided, thrifty.
        0 of 15 stars.

        > pipe Ada j1 9
          Ada ─9─ j1

        > pipe j1 j2 1
          Ada ─9─ j1 ─1─ j2

        > pipe Cleo j2 7
          Ada ─9─ j1 ─1─ j2 ─7─ Cleo

        > pipe Dev j2 4
          Ada ─9─ j1 ─1─ j2 ─7─ Cleo
                         └───4─ Dev

        > pipe Bo j1 1
          Ada ─9─ j1 ─1─ j2 ─7─ Cleo
                  │      └───4─ Dev
                  └───1─ Bo

        # The win earns it.
        > check
        That's it! The whole building comes in on the chord.
        You used 6 of 6 duets, just as many as Ada's own method.
        Stars: solved, unaided, thrifty.

        {doorway(2, building: 9, showers: 5, duets: 9)}
        """,
    )
  })
}

test "help says that thrifty can still be listed after it's lost" with scenarios {
  with_game(() => {
    expect_transcript(
      "--street ash.street -s 5 -b 2002",
      """
        {welcome(building: 2002, showers: 5, duets: 9)}

        {doorway(1, building: 2002, showers: 5, duets: 9)}

        > a b
        Ada sings, and Bo joins in 19 beats later. 8 duets left.

        > a c
        Ada sings, and Cleo joins in 15 beats later. 7 duets left.

        > a d
        Ada sings, and Dev joins in 15 beats later. 6 duets left.

        > b c
        Bo sings, and Cleo joins in 22 beats later. 5 duets left.

        > b d
        Bo sings, and Dev joins in 6 beats later. 4 duets left.

        > b e
        Bo sings, and Eve joins in 18 beats later. 3 duets left.

        > c d
        Cleo sings, and Dev joins in 18 beats later. 2 duets left.

        > d e
        Dev sings, and Eve joins in 14 beats later. 1 duet left.

        # Ada takes seven duets here, but the notes don't show that.
        > street
        Door 1: building 2002, 5 showers, 8 duets so far. In reach: solved, unaided, thrifty.
        0 of 15 stars.

        # The entry for street gives the warning.
        > help
        {game_help}
        The street
          street         List the buildings that have ended, and your stars. It's free.
                         It also shows this building's duets so far, and the stars in
                         reach. "thrifty" can still be listed after it's lost, since
                         Ada's count is a secret until the building ends.
          Your place is kept after every line, so "quit" gives nothing up.
        Stars
          solved         Win. A loss or "solve" earns no stars, and you move on.
          unaided        Win with no "hint" in that building. "locate" is fine.
          thrifty        Win in no more duets than Ada's method takes, counting those
                         that wrong checks cost.
        """,
    )
  })
}
