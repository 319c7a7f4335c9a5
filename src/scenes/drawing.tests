// Drawing a diagram, and the edits that are refused.
import server/scenarios
import ../main { with_game }
import ./transcript { expect_transcript, welcome }

test "cut takes out a shower or a pipe, and undo puts each back" with scenarios {
  with_game(() => {
    expect_transcript(
      "-s 5 -b 1",
      """
        {welcome(building: 1, showers: 5, duets: 9)}

        > diagram
        Your diagram is empty.

        > pipe a b 19
          Ada ─19─ Bo

        > tap c a b 4 1
          Ada ─4─ j1 ─15─ Bo
                  └───1─ Cleo

        > tap d a b 7 1
          Ada ─4─ j1 ─3─ j2 ─12─ Bo
                  │      └───1─ Dev
                  └───1─ Cleo

        # The two pipes that met at her junction become one.
        > cut c
          Ada ─7─ j2 ─12─ Bo
                  └───1─ Dev

        > cut c
        Cleo has no pipe.

        # This takes out just the one pipe.
        > cut j2 b
          Ada ─7─ j2 ─1─ Dev

        > cut j2 b
        There's no pipe from j2 to Bo.

        > pipe e b 8
          Ada ─7─ j2 ─1─ Dev
          Bo ─8─ Eve

        # A pipe that's laid again gets the new length.
        > pipe b e 6
          Ada ─7─ j2 ─1─ Dev
          Bo ─6─ Eve

        > check
        Not yet: your diagram has no path from Ada to Bo, Cleo and Eve.

        # The cuts that were refused aren't among the changes to undo.
        > undo
          Ada ─7─ j2 ─1─ Dev
          Bo ─8─ Eve

        > undo
          Ada ─7─ j2 ─1─ Dev

        > undo
          Ada ─7─ j2 ─12─ Bo
                  └───1─ Dev

        > undo
          Ada ─4─ j1 ─3─ j2 ─12─ Bo
                  │      └───1─ Dev
                  └───1─ Cleo

        > quit
        The pipes keep their secret. To try them again: --building 1 --showers 5

        # Nothing is read after quit.
        > a b
        """,
    )
  })
}

test "an edit that's refused says why, and leaves the diagram as it was" with scenarios {
  with_game(() => {
    expect_transcript(
      "-s 4 -b 3",
      """
        {welcome(building: 3, showers: 4, duets: 6)}

        > pipe a x 8
          Ada ─8─ x

        # Case is ignored.
        > pipe X y 7
          Ada ─8─ x ─7─ y

        > pipe x d 3
          Ada ─8─ x ─7─ y
                  └──3─ Dev

        # These break the rules of a diagram.
        > pipe a y 2
        That would make a loop, and the plumbing has none.

        > pipe a b 3
        Ada has a pipe already. To take it out: cut Ada

        > pipe x c 1
        Junction x has three pipes already. A branch has to leave one of those.

        > pipe y z 1
        This building has only 2 junctions, of three pipes each. That would be one more.

        > pipe y y 1
        That would make a loop, and the plumbing has none.

        > tap c a b 1 1
        Your diagram has no path from Ada to Bo yet.

        > tap c a d 11 1
        That's not on the path, which has a length of 11.

        > tap c a d 8 1
        Junction x has three pipes already. A branch has to leave one of those.

        # These are mistyped.
        > pipe b y 0
        A length is a whole number of beats, from 1 to 999.

        > pipe b y 1000
        A length is a whole number of beats, from 1 to 999.

        > pipe b 2y 1
        A junction's name is a letter from a to z, and then letters or digits.

        > pipe b y
        Write it like this: pipe Ada j1 3

        > tap c
        Write it like this: tap Cleo Ada Bo 5 2

        > cut
        Write it like this: cut Ada j1

        # None of them has changed the diagram.
        > pipe Bo Y 7
          Ada ─8─ x ─7─ y ─7─ Bo
                  └──3─ Dev

        > pipe y cleo 5
          Ada ─8─ x ─7─ y ─7─ Bo
                  │     └──5─ Cleo
                  └──3─ Dev

        # A right guess wins.
        > check
        That's it! The whole building comes in on the chord.
        You used 0 of 6 duets, and beat Ada's own method, which takes 5. Bravo!
        """,
    )
  })
}
