import ./answer
import ./buildings { BuildingNumber }
import ./plumbing { ShowerCount }

fn street_from(number: BuildingNumber, showers: ShowerCount) -> Street {
  Street(Address { number, showers })
}

// Types each line, and returns the last reply.
fn Street.say(edit self, lines: [Text]) -> Text {
  var last = ""
  for line in lines { last = @reply(line) }
  last
}

// The lines that draw a building's pipes.
fn right_pipes(address: Address) -> List<Text> {
  plan = answer.diagram_of(buildings.plumbing_of(address.number, address.showers))
  plan.links.map(link => "pipe {link.from.label()} {link.to.label()} {link.beats}")
}

fn Street.win(edit self) -> Text { @say(right_pipes(@diary.address()) + ["check"]) }

test "a win gains its stars, and the next doorway follows, with one more shower" {
  var street = street_from(2, 3)
  _ = street.say(["a b", "hint"])
  expect street.win() == """
    That's it! The whole building comes in on the chord.
    You used 1 of 3 duets, and beat Ada's own method, which takes 3. Bravo!
    Stars: solved, thrifty.

    Door 2 of 5: building 3, with 6 duets left.
      Ada, Bo, Cleo and Dev.
    Three stars for a win with no hints, in no more duets than Ada takes.
    """

  expect street.reply(" Street ")
    == "Door 1: building 2, 3 showers, 1 duet. Stars: solved, thrifty.\n2 of 15 stars."
}

test "the next building starts with no notes, diagram, undo or hint" {
  var street = street_from(2, 4), fresh = Session(3, 4)
  _ = street.say(["a b", "pipe a b 3", "hint", "solve"])
  for line in ["notes", "diagram", "undo"] { expect street.reply(line) == fresh.reply(line) }
  expect street.win().contains("\nStars: solved, unaided, thrifty.\n")
}

test "numbers go round to 0, showers stop at 26, and the list follows the fifth building" {
  var street = street_from(Int.max_value() - 1, 25)
  _ = street.reply("solve")
  for _ in 0..3 { _ = street.win() }
  expect not street.is_over()
  expect street.say(["a b", "a c", "solve"]).ends_with("""
    Stars: none.

    Door 1: building 9223372036854775806, 25 showers, 0 duets. Stars: none.
    Door 2: building 9223372036854775807, 25 showers, 0 duets. Stars: solved, unaided, thrifty.
    Door 3: building 0, 26 showers, 0 duets. Stars: solved, unaided, thrifty.
    Door 4: building 1, 26 showers, 0 duets. Stars: solved, unaided, thrifty.
    Door 5: building 2, 26 showers, 2 duets. Stars: none.
    9 of 15 stars.
    That's the whole street.
    """)

  expect street.is_over()
}

test "quit ends the run, and not the building" {
  var street = street_from(2, 3)
  expect street.reply("QUIT") == "Your place is kept."
  expect street.is_over() and street.diary.ended.is_empty() and not street.session.is_over()
}

test "only a street has the street command, and help about it" {
  var street = street_from(2, 3), game = Session(2, 3)
  help = street.reply(each("help", "?"))
  expect help.starts_with(game.reply("help"))
  for word in ["street", "solved", "unaided", "thrifty"] {
    expect help.contains("\n  {word} ") and not game.reply("help").contains(word)
  }

  expect street.reply("street") == "0 of 15 stars."
  expect street.reply("street 1") == game.reply("street")
  expect game.reply("street").starts_with("That isn't a command.")
}
