// What a single game says, apart from drawing and hints.
import server/scenarios { run_command }
import ../main { with_game }
import ./transcript { expect_transcript, game_help, how_ada_solves, how_to_locate, welcome }

test "slips are free, and locate uses a delay that follows from the notes" with scenarios {
  with_game(() => {
    expect_transcript(
      "-s 5 -b 9",
      """
        {welcome(building: 9, showers: 5, duets: 9)}

        # None of these slips costs a duet, and the blank line gets no reply.
        > a a
        That's a solo. A duet takes two neighbors.

        >
        > a f
        The neighbors here are Ada, Bo, Cleo, Dev and Eve.

        > duet a
        Write it like this: duet Ada Bo

        > locate a b
        Write it like this: locate Ada Bo Cleo

        > locate a a b
        That takes three different neighbors.

        > locate
        Say that three neighbors across the street have sung their duets.
        Milo to Nell is 8, Milo to Omar is 9, and Nell to Omar is 7.
        {how_to_locate}
          Milo  (8 + 9 - 7) / 2 = 5
          Nell  (8 + 7 - 9) / 2 = 3
          Omar  (9 + 7 - 8) / 2 = 4

          Milo ─5─ ? ─3─ Nell
                   └──4─ Omar
        Other pipes may branch off along the way. Try it here: locate Ada Bo Cleo

        > c e
        Cleo sings, and Eve joins in 9 beats later. 8 duets left.

        > b d
        Bo sings, and Dev joins in 9 beats later. 7 duets left.

        > locate b d e
        That takes three delays, and you haven't heard Bo to Eve and Dev to Eve.

        > b c
        Bo sings, and Cleo joins in 10 beats later. 6 duets left.

        > b e
        Bo sings, and Eve joins in 7 beats later. 5 duets left.

        > c d
        Cleo sings, and Dev joins in 13 beats later. 4 duets left.

        # Dev and Eve haven't sung, but now their delay follows from the others.
        > locate b d e
        Bo to Dev is 9, Bo to Eve is 7, and Dev to Eve is 10.
        {how_to_locate}
          Bo   (9 + 7 - 10) / 2 = 3
          Dev  (9 + 10 - 7) / 2 = 6
          Eve  (7 + 10 - 9) / 2 = 4

          Bo ─3─ ? ─6─ Dev
                 └──4─ Eve
        Your other duets gave the delay for Dev to Eve.
        To draw it: pipe Bo Dev 9, and then tap Eve Bo Dev 3 4

        # The notes still have only what was heard.
        > notes
              A   B   C  D
        Bo    .
        Cleo  .  10
        Dev   .   9  13
        Eve   .   7   9  .
        4 duets left.

        > ?
        {game_help}
        """,
    )
  })
}

test "without a street, there are no doorways, stars or street command" with scenarios {
  with_game(() => {
    expect_transcript(
      "-s 3 -b 2",
      """
        {welcome(building: 2, showers: 3, duets: 3)}

        # Only a street has this command.
        > street
        That isn't a command. Type "help" for the list.

        > a b
        Ada sings, and Bo joins in 10 beats later. 2 duets left.

        > hint
        Ada would listen to this next: duet Ada Cleo

        # No stars or doorway follow, and nothing more is read.
        > solve
        {how_ada_solves}

        Bo is 10 from Ada.
        Cleo is 9 from Ada.
          15 from Bo. (10 + 9 - 15) / 2 = 2: a new junction, 7 from Cleo.

          Ada ─2─ j1 ─8─ Bo
                  └───7─ Cleo
        That took 3 of 3 duets.

        > a c
        """,
    )
  })
}

test "a long delay is printed in full" with scenarios {
  with_game(() => {
    result = run_command("--building 77", input: "Ada Bo\n")
    expect result.stdout.ends_with("Ada sings, and Bo joins in 20 beats later. 16 duets left.\n\n")
  })
}
