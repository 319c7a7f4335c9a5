// These tests, and those in scenes/, run the real main on a simulated machine. The ones here are
// about the options and the input.
import server/scenarios { becomes_true, run_command, start_command }
import ./scenes/elm_street { begin, reopen }

pub fn with_game(scene: fn()) { scenarios.run(main, autostart: false, scene) }

test "each line is answered before the next is read" with scenarios {
  with_game(() => {
    game = start_command("--building 1 --showers 5")
    expect becomes_true(1s, () => game.stdout().contains("9 duets"))
    game.type_text("duet ada bo\n")
    expect becomes_true(1s, () => game.stdout().contains("8 duets left"))
    game.type_text("quit\n")
    expect game.wait_for_exit(1s) == 0
  })
}

test "the end of the input ends the game quietly, and blank lines get no reply" with scenarios {
  with_game(() => {
    silent = run_command("-b 1", input: "")
    expect silent.exit_code == 0 and silent.stderr == ""
    expect run_command("-b 1", input: "\n \r\n") == silent
  })
}

test "a size or a number that's out of range is refused" with scenarios {
  with_game(() => {
    result = run_command(each("-s 2", "-s 27", "-s many", "--building=-1"))
    expect result.exit_code == 2 and result.stdout == ""
  })
}

test "a long delay is printed in full" with scenarios {
  with_game(() => {
    result = run_command("--building 77", input: "Ada Bo\n")
    expect result.stdout.ends_with("Ada sings, and Bo joins in 20 beats later. 16 duets left.\n\n")
  })
}

test "a new street begins with the usual welcome, and by default with 7 showers" with scenarios {
  with_game(() => {
    expect run_command(begin).stdout.starts_with("{run_command("-s 3 -b 2").stdout}Door 1 of 5:")

    street = run_command("--street oak.street").stdout
    doorway = street[street.find_bytes("Door 1") else panic("it has a doorway")..]
    expect doorway.contains("with 17 duets left.")
    expect run_command("--street oak.street").stdout.starts_with(doorway)
  })
}

// Types the lines, and returns what's printed, without the blank line that ends it.
fn sitting(arguments: Str, lines: [Text]) -> Text {
  result = run_command(arguments, input: "{lines.join("\n")}\n")
  expect result.exit_code == 0 and result.stderr == ""
  result.stdout.strip_suffix("\n\n") else panic("a blank line follows each reply")
}

// Plays a single game, and returns what follows its welcome.
fn single_game(options: Str, lines: [Text]) -> Text {
  shown = sitting(options, lines)
  shown.strip_prefix(run_command(options).stdout) else panic("it begins with the welcome")
}

// Begins a street, and returns what follows a single game's welcome.
fn first_sitting(file: Str, options: Str, lines: [Text]) -> Text {
  shown = sitting("--street {file} {options}", lines)
  shown.strip_prefix(run_command(options).stdout) else panic("it begins with the welcome")
}

test "a duet that's sung the other way round, or again, is still one of Ada's" with scenarios {
  with_game(() => {
    shown = single_game("-s 5 -b 9325", ["b a", "hint", "c a", "a b", "hint"])
    expect shown == """
      Bo sings, and Ada joins in 18 beats later. 8 duets left.

      Ada would listen to this next: duet Ada Cleo

      Cleo sings, and Ada joins in 8 beats later. 7 duets left.

      Ada sings, and Bo joins in 18 beats later. You'd heard that, so it's free.

      Ada would listen to this next: duet Bo Cleo
      """
  })
}

test "after her first duets in another order, the drawing comes first and then her next"
    with scenarios {
  with_game(() => {
    first = first_sitting("oak.street", "-s 7 -b 33", [
      "f a",
      "e b",
      "e c",
      "e a",
      "d c",
      "d b",
      "d a",
      "c b",
      "c a",
      "b a",
      "hint",
      "pipe Eve Bo 14",
      "hint",
      "locate Eve Bo Ada",
      "tap Ada Eve Bo 5 10",
      "hint",
      "locate Eve Ada Cleo",
      "tap Cleo Eve Ada 12 12",
      "hint",
      "locate Cleo Bo Dev",
      "tap Dev Cleo Bo 8 15",
      "hint",
      "quit",
    ])
    expect first == """
      Door 1 of 5: building 33, with 17 duets left.
        Ada, Bo, Cleo, Dev, Eve, Finn and Gus.
      Three stars for a win with no hints, in no more duets than Ada takes.

      Finn sings, and Ada joins in 18 beats later. 16 duets left.

      Eve sings, and Bo joins in 14 beats later. 15 duets left.

      Eve sings, and Cleo joins in 24 beats later. 14 duets left.

      Eve sings, and Ada joins in 15 beats later. 13 duets left.

      Dev sings, and Cleo joins in 23 beats later. 12 duets left.

      Dev sings, and Bo joins in 35 beats later. 11 duets left.

      Dev sings, and Ada joins in 22 beats later. 10 duets left.

      Cleo sings, and Bo joins in 28 beats later. 9 duets left.

      Cleo sings, and Ada joins in 15 beats later. 8 duets left.

      Bo sings, and Ada joins in 19 beats later. 7 duets left.

      Start with one whole path: pipe Eve Bo 14

        Bo ─14─ Eve

      You've heard enough to place Ada: locate Eve Bo Ada

      Eve to Bo is 14, Eve to Ada is 15, and Bo to Ada is 19.
      Those paths meet at one junction. Add a shower's two delays and take away the
      third, and what's left is its way to the junction, counted twice:
        Eve  (14 + 15 - 19) / 2 = 5
        Bo   (14 + 19 - 15) / 2 = 9
        Ada  (15 + 19 - 14) / 2 = 10

        Eve ─5─ ? ─9─ Bo
                └──10─ Ada
      To draw it: tap Ada Eve Bo 5 10

        Ada ─10─ j1 ─5─ Eve
                 └───9─ Bo

      You've heard enough to place Cleo: locate Eve Ada Cleo

      Eve to Ada is 15, Eve to Cleo is 24, and Ada to Cleo is 15.
      Those paths meet at one junction. Add a shower's two delays and take away the
      third, and what's left is its way to the junction, counted twice:
        Eve   (15 + 24 - 15) / 2 = 12
        Ada   (15 + 15 - 24) / 2 = 3
        Cleo  (24 + 15 - 15) / 2 = 12

        Eve ─12─ ? ─3─ Ada
                 └──12─ Cleo
      To draw it: tap Cleo Eve Ada 12 12

        Ada ─3─ j2 ─7─ j1 ─5─ Eve
                │      └───9─ Bo
                └───12─ Cleo

      You've heard enough to place Dev: locate Cleo Bo Dev

      Cleo to Bo is 28, Cleo to Dev is 23, and Bo to Dev is 35.
      Those paths meet at one junction. Add a shower's two delays and take away the
      third, and what's left is its way to the junction, counted twice:
        Cleo  (28 + 23 - 35) / 2 = 8
        Bo    (28 + 35 - 23) / 2 = 20
        Dev   (23 + 35 - 28) / 2 = 15

        Cleo ─8─ ? ─20─ Bo
                 └──15─ Dev
      To draw it: tap Dev Cleo Bo 8 15

        Ada ─3─ j2 ─7─ j1 ─5─ Eve
                │      └───9─ Bo
                └───4─ j3 ─8─ Cleo
                       └───15─ Dev

      Ada would listen to this next: duet Cleo Finn

      Your place is kept.
      """

    second = sitting("--street oak.street", ["street", "hint"])
    expect second == """
      Door 1 of 5: building 33, with 7 duets left.
        Ada, Bo, Cleo, Dev, Eve, Finn and Gus.
      Three stars for a win with no hints, in no more duets than Ada takes.

             A   B   C  D  E  F
      Bo    19
      Cleo  15  28
      Dev   22  35  23
      Eve   15  14  24  .
      Finn  18   .   .  .  .
      Gus    .   .   .  .  .  .
      7 duets left.

        Ada ─3─ j2 ─7─ j1 ─5─ Eve
                │      └───9─ Bo
                └───4─ j3 ─8─ Cleo
                       └───15─ Dev

      Door 1: building 33, 7 showers, 10 duets so far. In reach: solved, thrifty.
      0 of 15 stars.

      Ada would listen to this next: duet Cleo Finn
      """
  })
}

test "after duets that aren't her first, a hint builds on those" with scenarios {
  with_game(() => {
    shown = single_game("-s 6 -b 59", ["c d", "hint", "c e", "hint"])
    expect shown == """
      Cleo sings, and Dev joins in 14 beats later. 12 duets left.

      Ada would listen to this next: duet Cleo Ada

      Cleo sings, and Eve joins in 9 beats later. 11 duets left.

      Ada would listen to this next: duet Dev Eve
      """
  })
}
