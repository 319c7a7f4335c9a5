// These tests, and those in scenes/, run the real main on a simulated machine. The ones here are
// about the options and the input.
import server/scenarios { becomes_true, run_command, start_command }
import ./scenes/elm_street { begin }

pub fn with_game(scene: fn()) { scenarios.run(main, autostart: false, scene) }

// The same, on a machine that has another program too.
pub fn with_game_beside(other: concurrent fn(Str) -> u8, scene: fn()) {
  scenarios.run(main, autostart: false, other_programs: other, scene)
}

test "each line is answered before the next is read" with scenarios {
  with_game(() => {
    game = start_command("--building 1 --showers 5")
    expect becomes_true(1s, () => game.stdout().contains("9 duets"))
    game.type_text("duet ada bo\n")
    expect becomes_true(1s, () => game.stdout().contains("8 duets left"))
    game.type_text("quit\n")
    expect game.wait_for_exit(1s) == 0
  })
}

test "the end of the input ends the game quietly, and blank lines get no reply" with scenarios {
  with_game(() => {
    silent = run_command("-b 1", input: "")
    expect silent.exit_code == 0 and silent.stderr == ""
    expect run_command("-b 1", input: "\n \r\n") == silent
  })
}

test "a size or a number that's out of range is refused" with scenarios {
  with_game(() => {
    result = run_command(each("-s 2", "-s 27", "-s many", "--building=-1"))
    expect result.exit_code == 2 and result.stdout == ""
  })
}

test "a new street begins with the usual welcome, and by default with 7 showers" with scenarios {
  with_game(() => {
    expect run_command(begin).stdout.starts_with("{run_command("-s 3 -b 2").stdout}Door 1 of 5:")

    street = run_command("--street oak.street").stdout
    doorway = street[street.find_bytes("Door 1") else panic("it has a doorway")..]
    expect doorway.contains("with 17 duets left.")
    expect run_command("--street oak.street").stdout.starts_with(doorway)
  })
}
