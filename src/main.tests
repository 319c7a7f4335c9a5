// These tests run the real main on a simulated machine.
import server/scenarios { becomes_true, read_file_bytes, run_command, start_command, write_file }

fn with_game(scene: fn()) { scenarios.run(main, autostart: false, scene) }

test "each line is answered before the next is read" with scenarios {
  with_game(() => {
    game = start_command("--building 1 --showers 5")
    expect becomes_true(1s, () => game.stdout().contains("9 duets"))
    game.type_text("duet ada bo\n")
    expect becomes_true(1s, () => game.stdout().contains("8 duets left"))
    game.type_text("quit\n")
    expect game.wait_for_exit(1s) == 0
  })
}

test "the end of the input ends the game quietly, and blank lines get no reply" with scenarios {
  with_game(() => {
    silent = run_command("-b 1", input: "")
    expect silent.exit_code == 0 and silent.stderr == ""
    expect run_command("-b 1", input: "\n \r\n") == silent
  })
}

test "a size or a number that's out of range is refused" with scenarios {
  with_game(() => {
    result = run_command(each("-s 2", "-s 27", "-s many", "--building=-1"))
    expect result.exit_code == 2 and result.stdout == ""
  })
}

test "the README's game is won, and nothing is read after that" with scenarios {
  with_game(() => {
    moves = "a b\na c\nb c\nlocate a b c\npipe Ada Bo 10\ntap Cleo Ada Bo 2 7\ncheck\nhelp\n"
    result = run_command("--showers 3 --building 2", input: moves)
    expect result.exit_code == 0
    expect result.stdout.contains("pipe Ada Bo 10, and then tap Cleo Ada Bo 2 7\n")
    expect result.stdout.ends_with("You used 3 of 3 duets, just as many as Ada's own method.\n\n")
  })
}

test "a long delay is printed in full" with scenarios {
  with_game(() => {
    result = run_command("--building 77", input: "Ada Bo\n")
    expect result.stdout.ends_with("Ada sings, and Bo joins in 20 beats later. 16 duets left.\n\n")
  })
}

const begin = "--street elm.street -s 3 -b 2"
const reopen = "--street elm.street"

test "a new street begins with the usual welcome, and by default with 7 showers" with scenarios {
  with_game(() => {
    expect run_command(begin).stdout.starts_with("{run_command("-s 3 -b 2").stdout}Door 1 of 5:")

    street = run_command("--street oak.street").stdout
    doorway = street[street.find_bytes("Door 1") else panic("it has a doorway")..]
    expect doorway.contains("with 17 duets left.")
    expect run_command("--street oak.street").stdout.starts_with(doorway)
  })
}

test "options that differ from the first building are refused, and named" with scenarios {
  with_game(() => {
    _ = run_command(begin, input: "solve\n")
    before = read_file_bytes("elm.street")
    for (options, named) in [
      ("-s 7", "--showers 3"),
      ("-s 3 -b 3", "--building 2"),
      ("-s 4 -b 0", "--showers 3 --building 2"),
    ] {
      result = run_command("{reopen} {options}", input: "solve\n")
      expect result.exit_code == 2 and result.stdout == ""
      expect result.stderr.ends_with(" began with {named}\n")
    }

    expect read_file_bytes("elm.street") == before
    expect run_command(begin).stdout.starts_with("Door 2 of 5: building 3,")
  })
}

fn expect_refusal(path: Str) {
  result = run_command("--street {path}", input: "a b\n")
  expect result.exit_code == 1 and result.stdout == "" and result.stderr.contains(path)
}

test "a file that's empty, cut short or something else is refused, and left alone" with scenarios {
  with_game(() => {
    _ = run_command(begin, input: "a b\n")
    whole = read_file_bytes("elm.street") else panic("it was made")
    for contents in [whole[..0], whole[..9], whole[..whole.size - 1], "soap\nshampoo\n".bytes] {
      write_file("shopping.txt", contents)
      expect_refusal("shopping.txt")
      expect read_file_bytes("shopping.txt") == contents
    }
  })
}

test "a street can't be kept in a folder's place, or where there's no folder" with scenarios {
  with_game(() => {
    write_file("bathroom/towel", "not a folder\n")
    expect_refusal(each("bathroom", "bathroom/towel/elm.street", "attic/elm.street"))
  })
}
