import ./conversation { say }

// Plays building 1 with five showers, where Ada takes 7 of the 9 duets.
fn stars_after(lines: [Text]) -> Text {
  var game = Session(1, 5)
  _ = say(edit game, lines)
  if game.is_over() { sentence(earned(game)) } else { "It hasn't ended." }
}

const seven_duets: List<Text> = ["a b", "a c", "a d", "a e", "b c", "b d", "c d"]
const taps_without_eve: List<Text> = ["pipe a b 19", "tap c a b 4 1", "tap d a b 7 1"]
const right: List<Text> = taps_without_eve + ["tap e b a 5 3", "check"]
const wrong: List<Text> = taps_without_eve + ["tap e b a 6 4", "check"]

test "a win is thrifty with as many duets as Ada takes, and not with one more" {
  expect stars_after(right) == "Stars: solved, unaided, thrifty."
  expect stars_after(seven_duets + ["b a"] + right) == "Stars: solved, unaided, thrifty."
  expect stars_after(seven_duets + ["c e"] + right) == "Stars: solved, unaided."
}

test "the duet that a wrong check costs is counted" {
  expect stars_after(seven_duets + wrong + ["undo", "tap e b a 5 3", "check"])
    == "Stars: solved, unaided."
}

test "a hint costs its star for good, but locate, help and a mistyped hint don't" {
  expect stars_after([each("hint", " HINT "), "undo"] + right) == "Stars: solved, thrifty."
  expect stars_after(seven_duets + ["c e", "d e", "hint"] + right) == "Stars: solved."
  expect stars_after(seven_duets + ["locate", "locate a b c", "help", "hint please"] + right)
    == "Stars: solved, unaided, thrifty."
}

test "a loss earns none, and nor does solve, even with the right diagram" {
  expect stars_after(seven_duets + ["c e", "d e"] + wrong) == "Stars: none."
  expect stars_after(taps_without_eve + ["tap e b a 5 3", "solve"]) == "Stars: none."
}
