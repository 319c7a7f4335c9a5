import ./answer
import ./buildings { BuildingNumber }
import ./conversation { say }
import ./forecast
import ./neighbors { name }
import ./plumbing { ShowerCount }
import ./samples { UpTo5Showers }

fn street_from(number: BuildingNumber, showers: ShowerCount) -> Street {
  Street(Address { number, showers })
}

// The lines that draw a building's pipes.
fn right_pipes(address: Address) -> List<Text> {
  plan = answer.diagram_of(buildings.plumbing_of(address.number, address.showers))
  plan.links.map(link => "pipe {link.from.label()} {link.to.label()} {link.beats}")
}

fn Street.win(edit self) -> Text { say(edit self, right_pipes(@diary.address()) + ["check"]) }

test "a win gains its stars, and the next doorway follows, with one more shower" {
  var street = street_from(2, 3)
  _ = say(edit street, ["a b", "hint"])
  expect street.win() == """
    That's it! The whole building comes in on the chord.
    You used 1 of 3 duets, and beat Ada's own method, which takes 3. Bravo!
    Stars: solved, thrifty.

    Door 2 of 5: building 3, with 6 duets left.
      Ada, Bo, Cleo and Dev.
    Three stars for a win with no hints, in no more duets than Ada takes.
    """

  expect street.reply(" Street ") == """
    Door 1: building 2, 3 showers, 1 duet. Stars: solved, thrifty.
    Door 2: building 3, 4 showers, 0 duets so far. In reach: solved, unaided, thrifty.
    2 of 15 stars.
    """
}

test "the next building starts with no notes, diagram, undo or hint" {
  var street = street_from(2, 4), fresh = Session(3, 4)
  _ = say(edit street, ["a b", "pipe a b 3", "hint", "solve"])
  for line in ["notes", "diagram", "undo"] { expect street.reply(line) == fresh.reply(line) }
  expect street.win().contains("\nStars: solved, unaided, thrifty.\n")
}

test "numbers go round to 0, showers stop at 26, and the list follows the fifth building" {
  var street = street_from(Int.max_value() - 1, 25)
  _ = street.reply("solve")
  for _ in 0..3 { _ = street.win() }
  expect not street.is_over()
  expect say(edit street, ["a b", "a c", "solve"]).ends_with("""
    Stars: none.

    Door 1: building 9223372036854775806, 25 showers, 0 duets. Stars: none.
    Door 2: building 9223372036854775807, 25 showers, 0 duets. Stars: solved, unaided, thrifty.
    Door 3: building 0, 26 showers, 0 duets. Stars: solved, unaided, thrifty.
    Door 4: building 1, 26 showers, 0 duets. Stars: solved, unaided, thrifty.
    Door 5: building 2, 26 showers, 2 duets. Stars: none.
    9 of 15 stars.
    That's the whole street.
    """)

  expect street.is_over()
}

test "quit ends the run, and not the building" {
  var street = street_from(2, 3)
  expect street.reply("QUIT") == "Your place is kept."
  expect street.is_over() and street.diary.ended.is_empty() and not street.session.is_over()
}

test "only a street has the street command, and help about it" {
  var street = street_from(2, 3), game = Session(2, 3)
  help = street.reply(each("help", "?"))
  expect help.starts_with(game.reply("help"))
  for word in ["street", "solved", "unaided", "thrifty"] {
    expect help.contains("\n  {word} ") and not game.reply("help").contains(word)
  }

  expect help.contains("duets so far") and not game.reply("help").contains("duets so far")
  expect street.reply("street") == """
    Door 1: building 2, 3 showers, 0 duets so far. In reach: solved, unaided, thrifty.
    0 of 15 stars.
    """

  expect street.reply("street 1") == game.reply("street")
  expect game.reply("street").starts_with("That isn't a command.")
}

test "the stars in reach don't tell apart two buildings that have sounded the same" {
  var slow = street_from(1068, 5), quick = street_from(2002, 5)
  for line in ["a b", "a c", "a d", "b c", "b d", "b e", "c d", "d e"] {
    expect slow.reply(line) == quick.reply(line)
  }

  rest = "5 showers, 8 duets so far. In reach: solved, unaided, thrifty.\n0 of 15 stars."
  expect slow.reply("street") == "Door 1: building 1068, {rest}"
  expect quick.reply("street") == "Door 1: building 2002, {rest}"
  expect slow.win().contains("just as many as Ada's own method.\nStars: solved, unaided, thrifty.")
  expect quick.win().contains("Ada's own method takes 7.\nStars: solved, unaided.")
}

test "thrifty can be listed after it's lost, even where the notes settle the pipes" {
  var street = street_from(59, 6)
  _ = say(edit street, ["a c", "a f", "b c", "b d", "b e", "b f", "c d", "c e", "d e", "e f"])
  expect street.reply("street").contains("10 duets so far. In reach: solved, unaided, thrifty.\n")
  expect street.reply("help").contains("\"thrifty\" can still be listed after it's lost")
  expect street.win().contains("Ada's own method takes 9.\nStars: solved, unaided.")
}

test "after Ada's own duets, one more loses thrifty" {
  var street = street_from(1, 5)
  _ = say(edit street, ["a b", "a c", "b c", "a d", "b d", "a e", "b e", "e b"])
  expect street.reply("street").contains("7 duets so far. In reach: solved, unaided, thrifty.\n")
  _ = street.reply("c e")
  expect street.reply("street").contains("8 duets so far. In reach: solved, unaided.\n")
}

fn Street.reopened(self) -> Street { Street.reopen(@diary) else panic("its moves were real") }

test "a reopened street shows the doorway, the notes and the diagram" {
  var street = street_from(2, 3)
  _ = say(edit street, ["a b", "a c", "pipe a b 9", "quit"])
  expect street.reopened().welcome_back() == """
    Door 1 of 5: building 2, with 1 duet left.
      Ada, Bo and Cleo.
    Three stars for a win with no hints, in no more duets than Ada takes.

           A  B
    Bo    10
    Cleo   9  .
    1 duet left.

      Ada ─9─ Bo
    Your diagram makes it 9 from Ada to Bo, but you heard 10.
    """
}

test "only the lines that change something are written down" {
  var street = street_from(2, 3)
  _ = say(edit street, [
    "undo", "a b", "b a", "hint", "hint", "cut a", "pipe a b 9", "check", "undo", "?",
  ])
  expect street.diary.moves == ["a b", "hint", "pipe a b 9", "undo"]
}

test "a diary whose moves end the building is refused" {
  diary = Diary { first: Address { number: 2, showers: 3 }, moves: [each("solve", "quit"), "a b"] }
  expect Street.reopen(diary) is none
}

type Word = hint | undo | check | notes | diagram | locate | solve

type Step = say(Word) | duet(u8, u8) | pipe(u8, u8) | cut(u8) | answer(is_right: Bool) | other(Text)

fn Step.lines(self, here: Address) -> List<Text> {
  match self {
    :say(word) => ["{word}"]
    :duet(a, b) => ["{name(Int(a) % here.showers)} {name(Int(b) % here.showers)}"]
    :pipe(a, beats) => ["pipe {name(Int(a) % here.showers)} j1 {beats}"]
    :cut(a) => ["cut {name(Int(a) % here.showers)}"]
    :answer(true) => right_pipes(here) + ["check"]
    :answer(false) => right_pipes(here) + ["pipe a j1 99", "check"]
    :other(text) => ["say {text}"]
  }
}

test "a street that's reopened after every line goes just as one that's never left" (
  number: BuildingNumber,
  showers: UpTo5Showers,
  steps: List<Step>,
) {
  var stayed = street_from(number, showers), left = street_from(number, showers)
  for step in steps {
    for line in step.lines(stayed.diary.address()) {
      if stayed.is_over() { return }
      expect left.reply(line) == stayed.reply(line)
      left = left.reopened()
      expect left.welcome_back() == stayed.welcome_back() and left.diary == stayed.diary
      if not left.is_over() { expect left.reply("street") == stayed.listing() }
    }
  }
}

// Ada's count, as a single game tells it to a player who gives up.
fn adas_count(here: Address) -> Int {
  var game = Session(here.number, here.showers)
  said = game.reply("solve")
  (_, some(rest)) = said.cut_text("That took ") else panic("it gives her count")
  rest.cut(' ').0.to_int() else panic("that's a number")
}

// The model is a single game for each building, with the stars read from what that game says.
test "each building plays as a single game does, and its stars go by the words of that game" (
  number: BuildingNumber,
  showers: UpTo5Showers,
  steps: List<Step>,
) {
  var street = street_from(number, showers), here = Address { number, showers }
  var game = Session(number, showers), is_hinted = false, listed = "", door = 1, total = 0
  for step in steps {
    for line in step.lines(here) {
      (said, alone) = (street.reply(line), game.reply(line))
      if line == "hint" { is_hinted = true }
      if game.is_over() {
        is_won = alone.starts_with("That's it!")
        var won = List<Text>()
        if is_won { won.push("solved") }
        if is_won and not is_hinted { won.push("unaided") }
        if is_won and not alone.contains(". Ada's own method takes") { won.push("thrifty") }
        last_line = "Stars: {if is_won { won.join(", ") } else { "none" }}."
        expect said.starts_with("{alone}\n{last_line}\n\n")

        used = game.game.choir.allowance - game.game.choir.duets_left()
        listed.add("Door {door}: building {here.number}, {here.showers} showers, ")
        listed.add("{used} duet{if used == 1 { "" } else { "s" }}. {last_line}\n")
        total += won.size
        if door == 5 {
          expect said.ends_with("\n\n{listed}{total} of 15 stars.\nThat's the whole street.")
          return
        }

        door += 1
        here = Address {
          number: here.number.checked_add(1) else 0,
          showers: here.showers + if is_won { 1 } else { 0 },
        }

        game = Session(here.number, here.showers)
        is_hinted = false
      } else {
        expect said == alone
      }

      // Past Ada's count, it's for the notes to show that thrifty is lost.
      notes = game.game.choir.notebook
      so_far = notes.duets.size
      var open = "Door {door}: building {here.number}, {here.showers} showers, "
      open.add("{so_far} duet{if so_far == 1 { "" } else { "s" }} so far. In reach: solved")
      if not is_hinted { open.add(", unaided") }
      if so_far <= adas_count(here) or so_far <= forecast.most_duets(notes, here.showers) {
        open.add(", thrifty")
      }

      expect street.reply("street") == "{listed}{open}.\n{total} of 15 stars."
    }
  }
}
