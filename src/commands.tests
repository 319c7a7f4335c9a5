test "a duet can be asked for by names or initials, in either case" {
  expect parse(each("duet Ada Cleo", "DUET a C", "  ada\tcleo ", "a c"), 3) == :duet(0, 2)
}

test "a duet takes two different neighbors from this building" {
  expect parse(each("duet a", "duet a a", "a ada", "a d", "duet a b c", "sing"), 3) fails Mistake {
    ..,
  }
}

test "a word that isn't one of this building's neighbors names a junction" {
  expect parse("pipe A Tee2 3", 3)
    == :change(:lay(Link { from: :shower(0), to: :junction("tee2"), beats: 3 }))
  expect parse("cut d c", 3) == :change(:cut(:junction("d"), :shower(2)))
  expect parse("cut d c", 4) == :change(:cut(:shower(3), :shower(2)))
}

test "a bad length or junction name is refused" {
  beats = each("0", "-1", "1.5", "1000", "99999999999999999999", "x", "")
  expect parse("pipe a x {beats}", 3) fails Mistake { .. }
  expect parse("tap c a b {beats} 1", 3) fails Mistake { .. }
  expect parse("pipe a {each("3", "é", "x\u{1b}")} 3", 3) fails Mistake { .. }
}

test "locating takes three different neighbors" {
  expect parse("locate c a b", 3) == :locate(2, 0, 1)
  expect parse("locate {each("a", "a b", "a a b", "a b a", "b a a", "a b d")}", 3) fails Mistake {
    ..,
  }
}

// The line that's shown to a player who types this word and gets the rest wrong.
fn example_for(word: Str, showers: ShowerCount) -> Text {
  _ = parse("{word} ? ? ? ? ? ?", showers) catch mistake {
    return mistake.message.strip_prefix("Write it like this: ") else panic("it has an example")
  }

  panic("no command has six operands")
}

test "the pipe that's given as an example leads to a junction, even where Xia lives" {
  expect parse(example_for("pipe", 24), 24) is :change(:lay(Link { to: :junction(_), .. }))
}

test "each example in the help or a usage line is a command, and the same one in every building" {
  showers = each(3..=26)
  listed = help.lines().filter(line => line.starts_with("  ") and not line.starts_with("   "))
  expect listed.size == 12
  for line in listed {
    example = line.trim().cut_text("  ").0
    expect parse(example, showers) == parse(example, 3)
  }

  for word in ["duet", "locate", "pipe", "tap", "cut"] {
    expect parse(example_for(word, showers), showers) == parse(example_for(word, 3), 3)
  }
}
