import random
import ./conversation { say }
import ./layout
import ./notebook { Duet }
import ./pipe_list
import ./plumbing { Pipe }
import ./samples { UpTo5Showers, junction, scrambled, tip }

// Building 1 has these pipes when it has five showers:
//
//   Ada ─4─ x ─3─ y ─7─ z ─5─ Bo
//           │     │     └──3─ Eve
//           │     └──1─ Dev
//           └──1─ Cleo
fn five_showers() -> Session { Session(1, 5) }

test "a repeat or a mistake costs nothing" {
  var game = five_showers()
  expect game.reply("a b") == "Ada sings, and Bo joins in 19 beats later. 8 duets left."
  expect game.reply("b a").ends_with("19 beats later. You'd heard that, so it's free.")
  expect say(edit game, ["a a", "a f", "duet", "sing a c", "notes"]).ends_with("8 duets left.")
}

test "the notes show each duet" {
  var game = five_showers()
  expect say(edit game, ["a b", "c a", "d e", "notes"]) == """
           A  B  C   D
    Bo    19
    Cleo   5  .
    Dev    .  .  .
    Eve    .  .  .  11
    6 duets left.
    """
}

test "a change is drawn, and undo takes back the last one that was made" {
  var game = five_showers()
  expect game.reply("pipe a b 19") == "  Ada ─19─ Bo"
  expect game.reply("tap c a b 4 1") == "  Ada ─4─ j1 ─15─ Bo\n          └───1─ Cleo"
  expect game.reply("pipe d j1 2").starts_with("Junction j1 has three pipes already.")
  expect game.reply("undo") == "  Ada ─19─ Bo"
  expect game.reply("undo") == "Your diagram is empty."
  expect game.reply("undo") == "There's nothing to undo."
}

test "the diagram is compared with the duets that were heard, and no others" {
  var game = five_showers()
  expect game.reply("pipe a b 7") == "  Ada ─7─ Bo"
  expect game.reply("a b").ends_with("\nBut your diagram makes it 7.")
  expect game.reply("diagram").ends_with("makes it 7 from Ada to Bo, but you heard 19.")
  expect say(edit game, ["pipe a b 19", "a b"]).ends_with("\nYour diagram agrees.")
}

const pipes_without_eve: List<Text> = [
  "pipe a x 4", "pipe x c 1", "pipe x y 3", "pipe y d 1", "pipe y b 12",
]

test "the right diagram wins" {
  var game = five_showers()
  expect say(edit game, pipes_without_eve + ["check"])
    == "Not yet: your diagram has no path from Ada to Eve."
  expect not game.is_over()
  expect say(edit game, ["b e", "tap e b a 5 3", "check"]) == """
    That's it! The whole building comes in on the chord.
    You used 1 of 9 duets, and beat Ada's own method, which takes 7. Bravo!
    """

  expect game.is_over()
}

test "a wrong diagram is disproved by a duet" {
  var game = five_showers()
  clash = "Your diagram makes it 10 from Bo to Eve, but you heard 8."
  expect say(edit game, pipes_without_eve + ["tap e b a 6 4", "check"])
    == "Not quite. Bo and Eve try it out, and that takes a duet. 8 duets left.\n{clash}"
  expect game.reply("check") == clash
  expect not game.is_over()
}

test "with no duets left, a wrong diagram loses and the plumbing is shown" {
  var game = five_showers()
  expect say(edit game, ["a b", "a c", "a d", "a e", "b c", "b d", "c d", "c e", "d e", "b e"])
    .starts_with("The hot water has run out.")
  expect say(edit game, pipes_without_eve + ["tap e b a 6 4", "check"]) == """
    A sour note, and the water has run cold. This is how the pipes go:
      Ada ─4─ j1 ─3─ j2 ─7─ j3 ─5─ Bo
              │      │      └───3─ Eve
              │      └───1─ Dev
              └───1─ Cleo
    """

  expect game.is_over()
}

test "with no duets left, an unfinished diagram or one that clashes can still be put right" {
  var game = five_showers()
  _ = say(edit game, ["a b", "a c", "a d", "a e", "b c", "b d", "c d", "c e", "d e"])
  expect say(edit game, pipes_without_eve + ["check"]).starts_with("Not yet:")
    and not game.is_over()
  expect say(edit game, ["tap e b a 5 4", "check"]).starts_with("Your diagram makes it")
  expect not game.is_over()
  expect say(edit game, ["undo", "tap e b a 5 3", "check"]).starts_with("That's it!")
}

test "the welcome is the same in every building of a size, apart from its number" (
  number: BuildingNumber,
  showers: ShowerCount,
) {
  expect Session(number, showers).welcome()
    == Session(0, showers).welcome().replace("building 0", "building {number}")
}

test "a hint doesn't depend on pipes that haven't been heard" {
  var one = Session(each(1..20), 5), other = Session(20, 5)
  expect one.reply("hint") == other.reply("hint")
  expect say(edit one, ["pipe a b 7", "hint"]) == say(edit other, ["pipe a b 7", "hint"])
}

// The same pipes, except that each shower from `sung` on is further away, and in the next one's
// place.
fn rearranged(pipe: Pipe, sung: Int, showers: ShowerCount) -> Pipe {
  match pipe.end {
    :shower(shower) if shower < sung => pipe
    :shower(shower) => tip(pipe.beats + 1, if shower + 1 < showers { shower + 1 } else { sung })
    :junction(left, right) =>
      junction(pipe.beats, rearranged(left, sung, showers), rearranged(right, sung, showers))
  }
}

test "after each duet, hints and locate are the same in buildings that differ only where it's quiet" {
  number = each(1..=8)
  hidden = buildings.plumbing_of(number, 7)
  twin = Plumbing.of(7, rearranged(hidden.trunk, 4, 7)) else panic("it has the same showers")
  var one = Session(number, 7), other = Session { number: 0, game: Game(twin), plan: Diagram(7) }
  for line in ["a b", "a c", "b c", "pipe a b {hidden.delay(0, 1)}", "d a", "d b", "d c"] {
    for typed in [line, "hint", "notes", "locate a b c", "locate a c d", "locate a b e"] {
      expect one.reply(typed) == other.reply(typed)
    }
  }

  expect layout.first_difference(hidden, twin) is not none
}

test "a hint says what's wrong with the diagram, or what it still lacks" {
  var game = five_showers()
  expect say(edit game, ["a b", "pipe a b 7", "hint"])
    .starts_with("Your notes make it 19 from Ada to Bo, and your diagram makes it 7.")

  _ = say(edit game, ["undo", "a c", "b c", "a d", "b d", "a e", "b e"] + pipes_without_eve)
  expect say(edit game, ["pipe e z 3", "hint"]) == "You've heard all you need. Now join up Eve."
}

test "locate still has a delay that it worked out, after more duets" {
  var game = Session(9, 5)
  lesson = say(edit game, ["c e", "b d", "b c", "b e", "c d", "locate b d e"])
  expect lesson.starts_with("Bo to Dev is 9, Bo to Eve is 7, and Dev to Eve is 10.")
  expect say(edit game, ["a b", "a e", "locate b d e"]) == lesson
}

test "a hint doesn't spend a duet on a delay that the notes give" {
  var game = Session(4, 8)
  _ = say(edit game, [
    "h g", "h d", "g d", "h b", "g b", "d e", "h e", "c f", "c b", "f b", "c e", "f e",
  ])

  // Bo and Eve leave the path from Cleo to Finn at different junctions, which gives their delay.
  // Then Bo and Dev leave the path from Eve to Hana at different ones, which gives theirs.
  for _ in 0..30 {
    (_, some(move)) = game.reply("hint").cut_last(':') else panic("there are duets left")
    expect move != " duet Dev Bo" and move != " duet Bo Dev"
    if move == " check" { return }
    reply = game.reply(move)
    if reply.cut_text("To draw it:") is (_, some(edit_line)) { _ = game.reply(edit_line) }
  }

  panic("the hints lead to a check")
}

test "a hint doesn't ask for a duet when there's none left" {
  var game = five_showers()
  expect say(edit game, ["a b", "a c", "a d", "a e", "b c", "b d", "c d", "c e", "d e", "hint"])
    == "Start with one whole path: pipe Ada Bo 19"
  expect say(edit game, pipes_without_eve + ["hint"])
    .ends_with("there's none left. Draw your best guess.")
}

test "the worked example doesn't give this building's neighbors a false delay" {
  var game = Session(1, 26)
  expect game.reply("x y").starts_with("Xia sings, and Yara joins in 42 beats later.")
  expect not game.reply("locate").contains("Xia to Yara is 8")
}

test "giving up shows the plumbing and ends the game, however many duets were spent" {
  var game = five_showers()
  expect say(edit game, ["c d", "c e", "d e", "solve"]).ends_with("""
      Ada ─4─ j1 ─3─ j2 ─7─ j3 ─5─ Bo
              │      │      └───3─ Eve
              │      └───1─ Dev
              └───1─ Cleo
    That took 7 of 9 duets.
    """)

  expect game.is_over()
}

test "quitting ends the game without giving it away" {
  var game = five_showers()
  expect game.reply("quit")
    == "The pipes keep their secret. To try them again: --building 1 --showers 5"
  expect game.is_over()
}

// The delay between two showers, by the plain model.
fn true_delay(hidden: Plumbing, a: Shower, b: Shower) -> Int {
  pipe_list.arrivals(pipe_list.links_of(hidden), a).get(b) else panic("every shower is joined")
}

// Some of the building's showers, in a random order.
fn some_showers(showers: ShowerCount, count: Size, seed: Int) -> List<Shower> {
  var rng = random.new(seed)
  rng.sample(List.filled_by(showers, shower => Shower(shower)), count)
}

test "a duet, the notes, a clash, a hint and locate all print the true delay" (
  number: BuildingNumber,
  showers: ShowerCount,
  seed: Int,
) {
  hidden = buildings.plumbing_of(number, showers)
  [a, b, c] = some_showers(showers, 3, seed) else panic("there are three")
  (ab, ac, bc) = (true_delay(hidden, a, b), true_delay(hidden, a, c), true_delay(hidden, b, c))
  var game = Session(number, showers)
  for (from, to, beats) in [(a, b, ab), (a, c, ac), (b, c, bc), (b, a, ab)] {
    expect game.reply("{name(from)} {name(to)}")
      .starts_with("{name(from)} sings, and {name(to)} joins in {beats} beats later.")
    row = game.reply("notes").lines()[max(from, to)].words().list()
    expect row[0] == name(max(from, to)) and row[1 + min(from, to)] == "{beats}"
  }

  lesson = game.reply("locate {name(a)} {name(b)} {name(c)}")
  expect lesson.starts_with(
    "{name(a)} to {name(b)} is {ab}, {name(a)} to {name(c)} is {ac}, and {name(b)} to {name(c)} is {bc}."
  )

  expect game.reply("hint") == "Start with one whole path: pipe {name(a)} {name(b)} {ab}"
  expect game.reply("pipe {name(a)} {name(b)} 999")
    .ends_with("makes it 999 from {name(a)} to {name(b)}, but you heard {ab}.")
  expect game.reply("hint").starts_with("Your notes make it {ab} from {name(a)} to {name(b)},")
}

test "whenever a reply says how long it is from one neighbor to another, that's true" {
  showers = each(3..=26)
  hidden = buildings.plumbing_of(1, showers)
  var game = Session(1, showers), said = 0
  for line in ["help", "locate", "a b", "a c", "b c", "locate c a b", "hint", "solve"] {
    words = game.reply(line).words().map(word => "{word.trim_suffix(",").trim_suffix(".")}")
    for at in 0..words.size {
      [from, "to", to, "is", beats, ..] = words[at..] else continue
      if neighbors.find(from, showers) is some(a) and neighbors.find(to, showers) is some(b) {
        expect beats == "{true_delay(hidden, a, b)}"
        said += 1
      }
    }
  }

  expect said >= 3
}

test "a building's pipes win, typed in any order and with any names" (
  number: BuildingNumber,
  showers: ShowerCount,
  seed: Int,
) {
  var game = Session(number, showers)
  for link in scrambled(buildings.plumbing_of(number, showers), seed) {
    expect game.reply("check").starts_with("Not yet:")
    _ = game.reply("pipe {link.from.label()} {link.to.label()} {link.beats}")
  }

  expect game.reply("check").starts_with("That's it!")
}

test "a wrong answer is told a true delay, and its own" (
  number: BuildingNumber,
  showers: ShowerCount,
  pick: u8,
) {
  hidden = buildings.plumbing_of(number, showers)
  var game = Session(number, showers)
  game.plan = answer.diagram_of(hidden)
  link = game.plan.links[Int(pick) % game.plan.links.size]
  game.plan.lay(diagram.Link { ..link, beats: link.beats + 100 })

  disproof = game.reply("check")
  [Duet { a, b, .. }] = game.game.choir.notebook.duets else panic("it took one duet")
  beats = true_delay(hidden, a, b)
  clash = "Your diagram makes it {beats + 100} from {name(a)} to {name(b)}, but you heard {beats}."
  expect disproof.ends_with("\n{clash}")
  expect game.reply("check") == clash
}

test "the walk-through prints true delays" (number: BuildingNumber, showers: ShowerCount) {
  hidden = buildings.plumbing_of(number, showers)
  var game = Session(number, showers)
  lines = game.reply("solve").lines()[4..]
  for index, Duet { a, b, .. } in game.game.rehearse().notes.duets {
    beats = true_delay(hidden, a, b)
    start = if a == 0 {
      "{name(b)} is {beats} from Ada."
    } else {
      "  {beats} from {name(a)}. ({true_delay(hidden, 0, a)} + {true_delay(hidden, 0, b)} - {beats})"
    }

    expect lines[index].starts_with(start)
  }
}

// Three of these name showers in the smallest building, and the others name junctions.
type Spot = ada | bo | cleo | dev | eve | x | y
type Length = Int where 0 <= it <= 12

type Line =
  | duet(Spot, Spot)
  | locate(Spot, Spot, Spot)
  | pipe(Spot, Spot, Length)
  | tap(Spot, Spot, Spot, Length, Length)
  | cut(Spot, Spot)
  | unhook(Spot)
  | undo
  | check
  | other(Text)

fn Line.typed(self) -> Text {
  match self {
    :duet(a, b) => "{a} {b}"
    :locate(a, b, c) => "locate {a} {b} {c}"
    :pipe(a, b, beats) => "pipe {a} {b} {beats}"
    :tap(shower, a, b, along, beats) => "tap {shower} {a} {b} {along} {beats}"
    :cut(a, b) => "cut {a} {b}"
    :unhook(shower) => "cut {shower}"
    :undo => "undo"
    :check => "check"
    :other(text) => text
  }
}

test "any line gets a reply, and only a duet or a check can cost anything" (
  number: BuildingNumber,
  showers: UpTo5Showers,
  lines: List<Line>,
) {
  var game = Session(number, showers)
  for line in lines {
    before = game.game.choir.duets_left()
    expect not game.reply(line.typed()).is_empty()
    expect not say(edit game, ["notes", "diagram", "hint"]).is_empty()
    may_cost = (commands.parse(line.typed(), showers) is :duet(_, _) | :check) catch _ { false }
    expect before - game.game.choir.duets_left() <= if may_cost { 1 } else { 0 }
  }
}

expect Line.tap(:cleo, :ada, :x, 4, 1).typed() == "tap cleo ada x 4 1"
