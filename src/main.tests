// These tests, and those in scenes/, run the real main on a simulated machine. The ones here are
// about the options and the input.
import server/scenarios { becomes_true, run_command, start_command }
import ./scenes/elm_street { begin, reopen }

pub fn with_game(scene: fn()) { scenarios.run(main, autostart: false, scene) }

test "each line is answered before the next is read" with scenarios {
  with_game(() => {
    game = start_command("--building 1 --showers 5")
    expect becomes_true(1s, () => game.stdout().contains("9 duets"))
    game.type_text("duet ada bo\n")
    expect becomes_true(1s, () => game.stdout().contains("8 duets left"))
    game.type_text("quit\n")
    expect game.wait_for_exit(1s) == 0
  })
}

test "the end of the input ends the game quietly, and blank lines get no reply" with scenarios {
  with_game(() => {
    silent = run_command("-b 1", input: "")
    expect silent.exit_code == 0 and silent.stderr == ""
    expect run_command("-b 1", input: "\n \r\n") == silent
  })
}

test "a size or a number that's out of range is refused" with scenarios {
  with_game(() => {
    result = run_command(each("-s 2", "-s 27", "-s many", "--building=-1"))
    expect result.exit_code == 2 and result.stdout == ""
  })
}

test "a long delay is printed in full" with scenarios {
  with_game(() => {
    result = run_command("--building 77", input: "Ada Bo\n")
    expect result.stdout.ends_with("Ada sings, and Bo joins in 20 beats later. 16 duets left.\n\n")
  })
}

test "a new street begins with the usual welcome, and by default with 7 showers" with scenarios {
  with_game(() => {
    expect run_command(begin).stdout.starts_with("{run_command("-s 3 -b 2").stdout}Door 1 of 5:")

    street = run_command("--street oak.street").stdout
    doorway = street[street.find_bytes("Door 1") else panic("it has a doorway")..]
    expect doorway.contains("with 17 duets left.")
    expect run_command("--street oak.street").stdout.starts_with(doorway)
  })
}

// Types the lines, and returns what's printed, without the blank line that ends it.
fn sitting(arguments: Str, lines: [Text]) -> Text {
  result = run_command(arguments, input: "{lines.join("\n")}\n")
  expect result.exit_code == 0 and result.stderr == ""
  result.stdout.strip_suffix("\n\n") else panic("a blank line follows each reply")
}

// Plays a single game, and returns what follows its welcome.
fn single_game(options: Str, lines: [Text]) -> Text {
  shown = sitting(options, lines)
  shown.strip_prefix(run_command(options).stdout) else panic("it begins with the welcome")
}

// Begins a street, and returns what follows a single game's welcome.
fn first_sitting(file: Str, options: Str, lines: [Text]) -> Text {
  shown = sitting("--street {file} {options}", lines)
  shown.strip_prefix(run_command(options).stdout) else panic("it begins with the welcome")
}

test "doing as the hints say takes Ada's own duets, and earns thrifty" with scenarios {
  with_game(() => {
    shown = first_sitting("elm.street", "-s 6 -b 2", [
      "hint",
      "duet Ada Bo",
      "hint",
      "duet Ada Cleo",
      "hint",
      "duet Bo Cleo",
      "hint",
      "pipe Ada Bo 18",
      "hint",
      "locate Ada Bo Cleo",
      "tap Cleo Ada Bo 8 15",
      "hint",
      "duet Ada Dev",
      "hint",
      "duet Bo Dev",
      "hint",
      "duet Cleo Dev",
      "hint",
      "locate Ada Cleo Dev",
      "tap Dev Ada Cleo 15 3",
      "hint",
      "duet Ada Eve",
      "hint",
      "duet Cleo Eve",
      "hint",
      "duet Bo Eve",
      "hint",
      "locate Ada Bo Eve",
      "tap Eve Ada Bo 11 1",
      "hint",
      "duet Ada Finn",
      "hint",
      "duet Cleo Finn",
      "hint",
      "duet Dev Finn",
      "hint",
      "locate Ada Dev Finn",
      "tap Finn Ada Dev 17 9",
      "hint",
      "check",
    ])
    expect shown == """
      Door 1 of 5: building 2, with 13 duets left.
        Ada, Bo, Cleo, Dev, Eve and Finn.
      Three stars for a win with no hints, in no more duets than Ada takes.

      Ada would listen to this next: duet Ada Bo

      Ada sings, and Bo joins in 18 beats later. 12 duets left.

      Ada would listen to this next: duet Ada Cleo

      Ada sings, and Cleo joins in 23 beats later. 11 duets left.

      Ada would listen to this next: duet Bo Cleo

      Bo sings, and Cleo joins in 25 beats later. 10 duets left.

      Start with one whole path: pipe Ada Bo 18

        Ada ─18─ Bo

      You've heard enough to place Cleo: locate Ada Bo Cleo

      Ada to Bo is 18, Ada to Cleo is 23, and Bo to Cleo is 25.
      Those paths meet at one junction. Add a shower's two delays and take away the
      third, and what's left is its way to the junction, counted twice:
        Ada   (18 + 23 - 25) / 2 = 8
        Bo    (18 + 25 - 23) / 2 = 10
        Cleo  (23 + 25 - 18) / 2 = 15

        Ada ─8─ ? ─10─ Bo
                └──15─ Cleo
      To draw it: tap Cleo Ada Bo 8 15

        Ada ─8─ j1 ─10─ Bo
                └───15─ Cleo

      Ada would listen to this next: duet Ada Dev

      Ada sings, and Dev joins in 18 beats later. 9 duets left.

      Ada would listen to this next: duet Bo Dev

      Bo sings, and Dev joins in 20 beats later. 8 duets left.

      Ada would listen to this next: duet Cleo Dev

      Cleo sings, and Dev joins in 11 beats later. 7 duets left.

      You've heard enough to place Dev: locate Ada Cleo Dev

      Ada to Cleo is 23, Ada to Dev is 18, and Cleo to Dev is 11.
      Those paths meet at one junction. Add a shower's two delays and take away the
      third, and what's left is its way to the junction, counted twice:
        Ada   (23 + 18 - 11) / 2 = 15
        Cleo  (23 + 11 - 18) / 2 = 8
        Dev   (18 + 11 - 23) / 2 = 3

        Ada ─15─ ? ─8─ Cleo
                 └──3─ Dev
      To draw it: tap Dev Ada Cleo 15 3

        Ada ─8─ j1 ─7─ j2 ─8─ Cleo
                │      └───3─ Dev
                └───10─ Bo

      Ada would listen to this next: duet Ada Eve

      Ada sings, and Eve joins in 12 beats later. 6 duets left.

      Ada would listen to this next: duet Cleo Eve

      Cleo sings, and Eve joins in 19 beats later. 5 duets left.

      Ada would listen to this next: duet Bo Eve

      Bo sings, and Eve joins in 8 beats later. 4 duets left.

      You've heard enough to place Eve: locate Ada Bo Eve

      Ada to Bo is 18, Ada to Eve is 12, and Bo to Eve is 8.
      Those paths meet at one junction. Add a shower's two delays and take away the
      third, and what's left is its way to the junction, counted twice:
        Ada  (18 + 12 - 8) / 2 = 11
        Bo   (18 + 8 - 12) / 2 = 7
        Eve  (12 + 8 - 18) / 2 = 1

        Ada ─11─ ? ─7─ Bo
                 └──1─ Eve
      To draw it: tap Eve Ada Bo 11 1

        Ada ─8─ j1 ─7─ j2 ─8─ Cleo
                │      └───3─ Dev
                └───3─ j3 ─7─ Bo
                       └───1─ Eve

      Ada would listen to this next: duet Ada Finn

      Ada sings, and Finn joins in 26 beats later. 3 duets left.

      Ada would listen to this next: duet Cleo Finn

      Cleo sings, and Finn joins in 19 beats later. 2 duets left.

      Ada would listen to this next: duet Dev Finn

      Dev sings, and Finn joins in 10 beats later. 1 duet left.

      You've heard enough to place Finn: locate Ada Dev Finn

      Ada to Dev is 18, Ada to Finn is 26, and Dev to Finn is 10.
      Those paths meet at one junction. Add a shower's two delays and take away the
      third, and what's left is its way to the junction, counted twice:
        Ada   (18 + 26 - 10) / 2 = 17
        Dev   (18 + 10 - 26) / 2 = 1
        Finn  (26 + 10 - 18) / 2 = 9

        Ada ─17─ ? ─1─ Dev
                 └──9─ Finn
      To draw it: tap Finn Ada Dev 17 9

        Ada ─8─ j1 ─7─ j2 ─2─ j4 ─1─ Dev
                │      │      └───9─ Finn
                │      └───8─ Cleo
                └───3─ j3 ─7─ Bo
                       └───1─ Eve

      Your notes leave no other way for the pipes to go: check

      That's it! The whole building comes in on the chord.
      You used 12 of 13 duets, just as many as Ada's own method.
      Stars: solved, thrifty.

      Door 2 of 5: building 3, with 17 duets left.
        Ada, Bo, Cleo, Dev, Eve, Finn and Gus.
      Three stars for a win with no hints, in no more duets than Ada takes.
      """
  })
}

test "a single game's hints are Ada's too, even where other duets would beat her" with scenarios {
  with_game(() => {
    shown = single_game("-s 6 -b 3", [
      "hint",
      "duet Ada Bo",
      "hint",
      "duet Ada Cleo",
      "hint",
      "duet Bo Cleo",
      "hint",
      "pipe Ada Bo 22",
      "hint",
      "locate Ada Bo Cleo",
      "tap Cleo Ada Bo 6 4",
      "hint",
      "duet Ada Dev",
      "hint",
      "duet Bo Dev",
      "hint",
      "duet Cleo Dev",
      "hint",
      "locate Ada Cleo Dev",
      "tap Dev Ada Cleo 7 5",
      "hint",
      "duet Ada Eve",
      "hint",
      "duet Cleo Eve",
      "hint",
      "duet Bo Eve",
      "hint",
      "locate Ada Bo Eve",
      "tap Eve Ada Bo 14 11",
      "hint",
      "duet Ada Finn",
      "hint",
      "duet Cleo Finn",
      "hint",
      "duet Bo Finn",
      "hint",
      "duet Eve Finn",
      "hint",
      "locate Ada Eve Finn",
      "tap Finn Ada Eve 23 5",
      "hint",
      "check",
    ])
    expect shown == """
      Ada would listen to this next: duet Ada Bo

      Ada sings, and Bo joins in 22 beats later. 12 duets left.

      Ada would listen to this next: duet Ada Cleo

      Ada sings, and Cleo joins in 10 beats later. 11 duets left.

      Ada would listen to this next: duet Bo Cleo

      Bo sings, and Cleo joins in 20 beats later. 10 duets left.

      Start with one whole path: pipe Ada Bo 22

        Ada ─22─ Bo

      You've heard enough to place Cleo: locate Ada Bo Cleo

      Ada to Bo is 22, Ada to Cleo is 10, and Bo to Cleo is 20.
      Those paths meet at one junction. Add a shower's two delays and take away the
      third, and what's left is its way to the junction, counted twice:
        Ada   (22 + 10 - 20) / 2 = 6
        Bo    (22 + 20 - 10) / 2 = 16
        Cleo  (10 + 20 - 22) / 2 = 4

        Ada ─6─ ? ─16─ Bo
                └──4─ Cleo
      To draw it: tap Cleo Ada Bo 6 4

        Ada ─6─ j1 ─16─ Bo
                └───4─ Cleo

      Ada would listen to this next: duet Ada Dev

      Ada sings, and Dev joins in 12 beats later. 9 duets left.

      Ada would listen to this next: duet Bo Dev

      Bo sings, and Dev joins in 22 beats later. 8 duets left.

      Ada would listen to this next: duet Cleo Dev

      Cleo sings, and Dev joins in 8 beats later. 7 duets left.

      You've heard enough to place Dev: locate Ada Cleo Dev

      Ada to Cleo is 10, Ada to Dev is 12, and Cleo to Dev is 8.
      Those paths meet at one junction. Add a shower's two delays and take away the
      third, and what's left is its way to the junction, counted twice:
        Ada   (10 + 12 - 8) / 2 = 7
        Cleo  (10 + 8 - 12) / 2 = 3
        Dev   (12 + 8 - 10) / 2 = 5

        Ada ─7─ ? ─3─ Cleo
                └──5─ Dev
      To draw it: tap Dev Ada Cleo 7 5

        Ada ─6─ j1 ─1─ j2 ─3─ Cleo
                │      └───5─ Dev
                └───16─ Bo

      Ada would listen to this next: duet Ada Eve

      Ada sings, and Eve joins in 25 beats later. 6 duets left.

      Ada would listen to this next: duet Cleo Eve

      Cleo sings, and Eve joins in 23 beats later. 5 duets left.

      Ada would listen to this next: duet Bo Eve

      Bo sings, and Eve joins in 19 beats later. 4 duets left.

      You've heard enough to place Eve: locate Ada Bo Eve

      Ada to Bo is 22, Ada to Eve is 25, and Bo to Eve is 19.
      Those paths meet at one junction. Add a shower's two delays and take away the
      third, and what's left is its way to the junction, counted twice:
        Ada  (22 + 25 - 19) / 2 = 14
        Bo   (22 + 19 - 25) / 2 = 8
        Eve  (25 + 19 - 22) / 2 = 11

        Ada ─14─ ? ─8─ Bo
                 └──11─ Eve
      To draw it: tap Eve Ada Bo 14 11

        Ada ─6─ j1 ─1─ j2 ─3─ Cleo
                │      └───5─ Dev
                └───8─ j3 ─8─ Bo
                       └───11─ Eve

      Ada would listen to this next: duet Ada Finn

      Ada sings, and Finn joins in 28 beats later. 3 duets left.

      Ada would listen to this next: duet Cleo Finn

      Cleo sings, and Finn joins in 26 beats later. 2 duets left.

      Ada would listen to this next: duet Bo Finn

      Bo sings, and Finn joins in 22 beats later. 1 duet left.

      Ada would listen to this next: duet Eve Finn

      Eve sings, and Finn joins in 7 beats later. 0 duets left.

      You've heard enough to place Finn: locate Ada Eve Finn

      Ada to Eve is 25, Ada to Finn is 28, and Eve to Finn is 7.
      Those paths meet at one junction. Add a shower's two delays and take away the
      third, and what's left is its way to the junction, counted twice:
        Ada   (25 + 28 - 7) / 2 = 23
        Eve   (25 + 7 - 28) / 2 = 2
        Finn  (28 + 7 - 25) / 2 = 5

        Ada ─23─ ? ─2─ Eve
                 └──5─ Finn
      To draw it: tap Finn Ada Eve 23 5

        Ada ─6─ j1 ─8─ j3 ─9─ j4 ─2─ Eve
                │      │      └───5─ Finn
                │      └───8─ Bo
                └───1─ j2 ─3─ Cleo
                       └───5─ Dev

      Your notes leave no other way for the pipes to go: check

      That's it! The whole building comes in on the chord.
      You used 13 of 13 duets, just as many as Ada's own method.
      """
  })
}

test "a duet that's sung the other way round, or again, is still one of Ada's" with scenarios {
  with_game(() => {
    shown = single_game("-s 5 -b 9325", ["b a", "hint", "c a", "a b", "hint"])
    expect shown == """
      Bo sings, and Ada joins in 18 beats later. 8 duets left.

      Ada would listen to this next: duet Ada Cleo

      Cleo sings, and Ada joins in 8 beats later. 7 duets left.

      Ada sings, and Bo joins in 18 beats later. You'd heard that, so it's free.

      Ada would listen to this next: duet Bo Cleo
      """
  })
}

test "after her first duets in another order, the drawing comes first and then her next"
    with scenarios {
  with_game(() => {
    first = first_sitting("oak.street", "-s 7 -b 33", [
      "f a",
      "e b",
      "e c",
      "e a",
      "d c",
      "d b",
      "d a",
      "c b",
      "c a",
      "b a",
      "hint",
      "pipe Eve Bo 14",
      "hint",
      "locate Eve Bo Ada",
      "tap Ada Eve Bo 5 10",
      "hint",
      "locate Eve Ada Cleo",
      "tap Cleo Eve Ada 12 12",
      "hint",
      "locate Cleo Bo Dev",
      "tap Dev Cleo Bo 8 15",
      "hint",
      "quit",
    ])
    expect first == """
      Door 1 of 5: building 33, with 17 duets left.
        Ada, Bo, Cleo, Dev, Eve, Finn and Gus.
      Three stars for a win with no hints, in no more duets than Ada takes.

      Finn sings, and Ada joins in 18 beats later. 16 duets left.

      Eve sings, and Bo joins in 14 beats later. 15 duets left.

      Eve sings, and Cleo joins in 24 beats later. 14 duets left.

      Eve sings, and Ada joins in 15 beats later. 13 duets left.

      Dev sings, and Cleo joins in 23 beats later. 12 duets left.

      Dev sings, and Bo joins in 35 beats later. 11 duets left.

      Dev sings, and Ada joins in 22 beats later. 10 duets left.

      Cleo sings, and Bo joins in 28 beats later. 9 duets left.

      Cleo sings, and Ada joins in 15 beats later. 8 duets left.

      Bo sings, and Ada joins in 19 beats later. 7 duets left.

      Start with one whole path: pipe Eve Bo 14

        Bo ─14─ Eve

      You've heard enough to place Ada: locate Eve Bo Ada

      Eve to Bo is 14, Eve to Ada is 15, and Bo to Ada is 19.
      Those paths meet at one junction. Add a shower's two delays and take away the
      third, and what's left is its way to the junction, counted twice:
        Eve  (14 + 15 - 19) / 2 = 5
        Bo   (14 + 19 - 15) / 2 = 9
        Ada  (15 + 19 - 14) / 2 = 10

        Eve ─5─ ? ─9─ Bo
                └──10─ Ada
      To draw it: tap Ada Eve Bo 5 10

        Ada ─10─ j1 ─5─ Eve
                 └───9─ Bo

      You've heard enough to place Cleo: locate Eve Ada Cleo

      Eve to Ada is 15, Eve to Cleo is 24, and Ada to Cleo is 15.
      Those paths meet at one junction. Add a shower's two delays and take away the
      third, and what's left is its way to the junction, counted twice:
        Eve   (15 + 24 - 15) / 2 = 12
        Ada   (15 + 15 - 24) / 2 = 3
        Cleo  (24 + 15 - 15) / 2 = 12

        Eve ─12─ ? ─3─ Ada
                 └──12─ Cleo
      To draw it: tap Cleo Eve Ada 12 12

        Ada ─3─ j2 ─7─ j1 ─5─ Eve
                │      └───9─ Bo
                └───12─ Cleo

      You've heard enough to place Dev: locate Cleo Bo Dev

      Cleo to Bo is 28, Cleo to Dev is 23, and Bo to Dev is 35.
      Those paths meet at one junction. Add a shower's two delays and take away the
      third, and what's left is its way to the junction, counted twice:
        Cleo  (28 + 23 - 35) / 2 = 8
        Bo    (28 + 35 - 23) / 2 = 20
        Dev   (23 + 35 - 28) / 2 = 15

        Cleo ─8─ ? ─20─ Bo
                 └──15─ Dev
      To draw it: tap Dev Cleo Bo 8 15

        Ada ─3─ j2 ─7─ j1 ─5─ Eve
                │      └───9─ Bo
                └───4─ j3 ─8─ Cleo
                       └───15─ Dev

      Ada would listen to this next: duet Cleo Finn

      Your place is kept.
      """

    second = sitting("--street oak.street", ["street", "hint"])
    expect second == """
      Door 1 of 5: building 33, with 7 duets left.
        Ada, Bo, Cleo, Dev, Eve, Finn and Gus.
      Three stars for a win with no hints, in no more duets than Ada takes.

             A   B   C  D  E  F
      Bo    19
      Cleo  15  28
      Dev   22  35  23
      Eve   15  14  24  .
      Finn  18   .   .  .  .
      Gus    .   .   .  .  .  .
      7 duets left.

        Ada ─3─ j2 ─7─ j1 ─5─ Eve
                │      └───9─ Bo
                └───4─ j3 ─8─ Cleo
                       └───15─ Dev

      Door 1: building 33, 7 showers, 10 duets so far. In reach: solved, thrifty.
      0 of 15 stars.

      Ada would listen to this next: duet Cleo Finn
      """
  })
}

test "after duets that aren't her first, a hint builds on those" with scenarios {
  with_game(() => {
    shown = single_game("-s 6 -b 59", ["c d", "hint", "c e", "hint"])
    expect shown == """
      Cleo sings, and Dev joins in 14 beats later. 12 duets left.

      Ada would listen to this next: duet Cleo Ada

      Cleo sings, and Eve joins in 9 beats later. 11 duets left.

      Ada would listen to this next: duet Dev Eve
      """
  })
}
