// Doing just what the hints say wins with exactly Ada's duets.
import server/scenarios
import ../main { with_game }
import ./transcript { doorway, expect_transcript, how_to_locate, welcome }

test "doing as the hints say takes Ada's own duets, and earns thrifty" with scenarios {
  with_game(() => {
    expect_transcript(
      "--street elm.street -s 6 -b 2",
      """
        {welcome(building: 2, showers: 6, duets: 13)}

        {doorway(1, building: 2, showers: 6, duets: 13)}

        > hint
        Ada would listen to this next: duet Ada Bo

        > duet Ada Bo
        Ada sings, and Bo joins in 18 beats later. 12 duets left.

        > hint
        Ada would listen to this next: duet Ada Cleo

        > duet Ada Cleo
        Ada sings, and Cleo joins in 23 beats later. 11 duets left.

        > hint
        Ada would listen to this next: duet Bo Cleo

        > duet Bo Cleo
        Bo sings, and Cleo joins in 25 beats later. 10 duets left.

        > hint
        Start with one whole path: pipe Ada Bo 18

        > pipe Ada Bo 18
          Ada ─18─ Bo

        > hint
        You've heard enough to place Cleo: locate Ada Bo Cleo

        > locate Ada Bo Cleo
        Ada to Bo is 18, Ada to Cleo is 23, and Bo to Cleo is 25.
        {how_to_locate}
          Ada   (18 + 23 - 25) / 2 = 8
          Bo    (18 + 25 - 23) / 2 = 10
          Cleo  (23 + 25 - 18) / 2 = 15

          Ada ─8─ ? ─10─ Bo
                  └──15─ Cleo
        To draw it: tap Cleo Ada Bo 8 15

        > tap Cleo Ada Bo 8 15
          Ada ─8─ j1 ─10─ Bo
                  └───15─ Cleo

        > hint
        Ada would listen to this next: duet Ada Dev

        > duet Ada Dev
        Ada sings, and Dev joins in 18 beats later. 9 duets left.

        > hint
        Ada would listen to this next: duet Bo Dev

        > duet Bo Dev
        Bo sings, and Dev joins in 20 beats later. 8 duets left.

        > hint
        Ada would listen to this next: duet Cleo Dev

        > duet Cleo Dev
        Cleo sings, and Dev joins in 11 beats later. 7 duets left.

        > hint
        You've heard enough to place Dev: locate Ada Cleo Dev

        > locate Ada Cleo Dev
        Ada to Cleo is 23, Ada to Dev is 18, and Cleo to Dev is 11.
        {how_to_locate}
          Ada   (23 + 18 - 11) / 2 = 15
          Cleo  (23 + 11 - 18) / 2 = 8
          Dev   (18 + 11 - 23) / 2 = 3

          Ada ─15─ ? ─8─ Cleo
                   └──3─ Dev
        To draw it: tap Dev Ada Cleo 15 3

        > tap Dev Ada Cleo 15 3
          Ada ─8─ j1 ─7─ j2 ─8─ Cleo
                  │      └───3─ Dev
                  └───10─ Bo

        > hint
        Ada would listen to this next: duet Ada Eve

        > duet Ada Eve
        Ada sings, and Eve joins in 12 beats later. 6 duets left.

        > hint
        Ada would listen to this next: duet Cleo Eve

        > duet Cleo Eve
        Cleo sings, and Eve joins in 19 beats later. 5 duets left.

        > hint
        Ada would listen to this next: duet Bo Eve

        > duet Bo Eve
        Bo sings, and Eve joins in 8 beats later. 4 duets left.

        > hint
        You've heard enough to place Eve: locate Ada Bo Eve

        > locate Ada Bo Eve
        Ada to Bo is 18, Ada to Eve is 12, and Bo to Eve is 8.
        {how_to_locate}
          Ada  (18 + 12 - 8) / 2 = 11
          Bo   (18 + 8 - 12) / 2 = 7
          Eve  (12 + 8 - 18) / 2 = 1

          Ada ─11─ ? ─7─ Bo
                   └──1─ Eve
        To draw it: tap Eve Ada Bo 11 1

        > tap Eve Ada Bo 11 1
          Ada ─8─ j1 ─7─ j2 ─8─ Cleo
                  │      └───3─ Dev
                  └───3─ j3 ─7─ Bo
                         └───1─ Eve

        > hint
        Ada would listen to this next: duet Ada Finn

        > duet Ada Finn
        Ada sings, and Finn joins in 26 beats later. 3 duets left.

        > hint
        Ada would listen to this next: duet Cleo Finn

        > duet Cleo Finn
        Cleo sings, and Finn joins in 19 beats later. 2 duets left.

        # Her method tries Dev next, and never has Bo sing with Finn.
        > hint
        Ada would listen to this next: duet Dev Finn

        > duet Dev Finn
        Dev sings, and Finn joins in 10 beats later. 1 duet left.

        > hint
        You've heard enough to place Finn: locate Ada Dev Finn

        > locate Ada Dev Finn
        Ada to Dev is 18, Ada to Finn is 26, and Dev to Finn is 10.
        {how_to_locate}
          Ada   (18 + 26 - 10) / 2 = 17
          Dev   (18 + 10 - 26) / 2 = 1
          Finn  (26 + 10 - 18) / 2 = 9

          Ada ─17─ ? ─1─ Dev
                   └──9─ Finn
        To draw it: tap Finn Ada Dev 17 9

        > tap Finn Ada Dev 17 9
          Ada ─8─ j1 ─7─ j2 ─2─ j4 ─1─ Dev
                  │      │      └───9─ Finn
                  │      └───8─ Cleo
                  └───3─ j3 ─7─ Bo
                         └───1─ Eve

        > hint
        Your notes leave no other way for the pipes to go: check

        # The count is exactly Ada's.
        > check
        That's it! The whole building comes in on the chord.
        You used 12 of 13 duets, just as many as Ada's own method.
        Stars: solved, thrifty.

        {doorway(2, building: 3, showers: 7, duets: 17)}
        """,
    )
  })
}

test "a single game's hints are Ada's too, even where other duets would beat her" with scenarios {
  with_game(() => {
    expect_transcript(
      "-s 6 -b 3",
      """
        {welcome(building: 3, showers: 6, duets: 13)}

        > hint
        Ada would listen to this next: duet Ada Bo

        > duet Ada Bo
        Ada sings, and Bo joins in 22 beats later. 12 duets left.

        > hint
        Ada would listen to this next: duet Ada Cleo

        > duet Ada Cleo
        Ada sings, and Cleo joins in 10 beats later. 11 duets left.

        > hint
        Ada would listen to this next: duet Bo Cleo

        > duet Bo Cleo
        Bo sings, and Cleo joins in 20 beats later. 10 duets left.

        > hint
        Start with one whole path: pipe Ada Bo 22

        > pipe Ada Bo 22
          Ada ─22─ Bo

        > hint
        You've heard enough to place Cleo: locate Ada Bo Cleo

        > locate Ada Bo Cleo
        Ada to Bo is 22, Ada to Cleo is 10, and Bo to Cleo is 20.
        {how_to_locate}
          Ada   (22 + 10 - 20) / 2 = 6
          Bo    (22 + 20 - 10) / 2 = 16
          Cleo  (10 + 20 - 22) / 2 = 4

          Ada ─6─ ? ─16─ Bo
                  └──4─ Cleo
        To draw it: tap Cleo Ada Bo 6 4

        > tap Cleo Ada Bo 6 4
          Ada ─6─ j1 ─16─ Bo
                  └───4─ Cleo

        > hint
        Ada would listen to this next: duet Ada Dev

        > duet Ada Dev
        Ada sings, and Dev joins in 12 beats later. 9 duets left.

        > hint
        Ada would listen to this next: duet Bo Dev

        > duet Bo Dev
        Bo sings, and Dev joins in 22 beats later. 8 duets left.

        > hint
        Ada would listen to this next: duet Cleo Dev

        > duet Cleo Dev
        Cleo sings, and Dev joins in 8 beats later. 7 duets left.

        > hint
        You've heard enough to place Dev: locate Ada Cleo Dev

        > locate Ada Cleo Dev
        Ada to Cleo is 10, Ada to Dev is 12, and Cleo to Dev is 8.
        {how_to_locate}
          Ada   (10 + 12 - 8) / 2 = 7
          Cleo  (10 + 8 - 12) / 2 = 3
          Dev   (12 + 8 - 10) / 2 = 5

          Ada ─7─ ? ─3─ Cleo
                  └──5─ Dev
        To draw it: tap Dev Ada Cleo 7 5

        > tap Dev Ada Cleo 7 5
          Ada ─6─ j1 ─1─ j2 ─3─ Cleo
                  │      └───5─ Dev
                  └───16─ Bo

        > hint
        Ada would listen to this next: duet Ada Eve

        > duet Ada Eve
        Ada sings, and Eve joins in 25 beats later. 6 duets left.

        > hint
        Ada would listen to this next: duet Cleo Eve

        > duet Cleo Eve
        Cleo sings, and Eve joins in 23 beats later. 5 duets left.

        > hint
        Ada would listen to this next: duet Bo Eve

        > duet Bo Eve
        Bo sings, and Eve joins in 19 beats later. 4 duets left.

        > hint
        You've heard enough to place Eve: locate Ada Bo Eve

        > locate Ada Bo Eve
        Ada to Bo is 22, Ada to Eve is 25, and Bo to Eve is 19.
        {how_to_locate}
          Ada  (22 + 25 - 19) / 2 = 14
          Bo   (22 + 19 - 25) / 2 = 8
          Eve  (25 + 19 - 22) / 2 = 11

          Ada ─14─ ? ─8─ Bo
                   └──11─ Eve
        To draw it: tap Eve Ada Bo 14 11

        > tap Eve Ada Bo 14 11
          Ada ─6─ j1 ─1─ j2 ─3─ Cleo
                  │      └───5─ Dev
                  └───8─ j3 ─8─ Bo
                         └───11─ Eve

        > hint
        Ada would listen to this next: duet Ada Finn

        > duet Ada Finn
        Ada sings, and Finn joins in 28 beats later. 3 duets left.

        > hint
        Ada would listen to this next: duet Cleo Finn

        > duet Cleo Finn
        Cleo sings, and Finn joins in 26 beats later. 2 duets left.

        > hint
        Ada would listen to this next: duet Bo Finn

        > duet Bo Finn
        Bo sings, and Finn joins in 22 beats later. 1 duet left.

        > hint
        Ada would listen to this next: duet Eve Finn

        > duet Eve Finn
        Eve sings, and Finn joins in 7 beats later. 0 duets left.

        > hint
        You've heard enough to place Finn: locate Ada Eve Finn

        > locate Ada Eve Finn
        Ada to Eve is 25, Ada to Finn is 28, and Eve to Finn is 7.
        {how_to_locate}
          Ada   (25 + 28 - 7) / 2 = 23
          Eve   (25 + 7 - 28) / 2 = 2
          Finn  (28 + 7 - 25) / 2 = 5

          Ada ─23─ ? ─2─ Eve
                   └──5─ Finn
        To draw it: tap Finn Ada Eve 23 5

        > tap Finn Ada Eve 23 5
          Ada ─6─ j1 ─8─ j3 ─9─ j4 ─2─ Eve
                  │      │      └───5─ Finn
                  │      └───8─ Bo
                  └───1─ j2 ─3─ Cleo
                         └───5─ Dev

        > hint
        Your notes leave no other way for the pipes to go: check

        # The count is exactly Ada's, though that is the whole allowance.
        > check
        That's it! The whole building comes in on the chord.
        You used 13 of 13 duets, just as many as Ada's own method.
        """,
    )
  })
}
