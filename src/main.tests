// These tests run the real main on a simulated machine.
import server/scenarios { becomes_true, run_command, start_command }

fn with_game(scene: fn()) { scenarios.run(main, autostart: false, scene) }

test "each line is answered before the next is read" with scenarios {
  with_game(() => {
    game = start_command("--building 1 --showers 5")
    expect becomes_true(1s, () => game.stdout().contains("9 duets"))
    game.type_text("duet ada bo\n")
    expect becomes_true(1s, () => game.stdout().contains("8 duets left"))
    game.type_text("quit\n")
    expect game.wait_for_exit(1s) == 0
  })
}

test "the end of the input ends the game quietly, and blank lines get no reply" with scenarios {
  with_game(() => {
    silent = run_command("-b 1", input: "")
    expect silent.exit_code == 0 and silent.stderr == ""
    expect run_command("-b 1", input: "\n \r\n") == silent
  })
}

test "a size or a number that's out of range is refused" with scenarios {
  with_game(() => {
    result = run_command(each("-s 2", "-s 27", "-s many", "--building=-1"))
    expect result.exit_code == 2 and result.stdout == ""
  })
}

test "the README's game is won, and nothing is read after that" with scenarios {
  with_game(() => {
    moves = "a b\na c\nb c\nlocate a b c\npipe Ada Bo 10\ntap Cleo Ada Bo 2 7\ncheck\nhelp\n"
    result = run_command("--showers 3 --building 2", input: moves)
    expect result.exit_code == 0
    expect result.stdout.contains("pipe Ada Bo 10, and then tap Cleo Ada Bo 2 7\n")
    expect result.stdout.ends_with("You used 3 of 3 duets, just as many as Ada's own method.\n\n")
  })
}

test "a long delay is printed in full" with scenarios {
  with_game(() => {
    result = run_command("--building 77", input: "Ada Bo\n")
    expect result.stdout.ends_with("Ada sings, and Bo joins in 20 beats later. 16 duets left.\n\n")
  })
}
