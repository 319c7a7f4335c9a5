// What a run does with the FILE that it's given: other options, other files and other runs.
import codec
import server/scenarios { check_concurrent, read_file_bytes, run_command, write_file }
import ../main { with_game }
import ./elm_street { begin, expect_refusal, playing, reopen }
import ./transcript { doorway, expect_transcript }

test "options that differ from the first building are refused, and named" with scenarios {
  with_game(() => {
    _ = run_command(begin, input: "solve\n")
    before = read_file_bytes("elm.street")
    for (options, named) in [
      ("-s 7", "--showers 3"),
      ("-s 3 -b 3", "--building 2"),
      ("-s 4 -b 0", "--showers 3 --building 2"),
    ] {
      result = run_command("{reopen} {options}", input: "solve\n")
      expect result.exit_code == 2 and result.stdout == ""
      expect result.stderr.ends_with(" began with {named}\n")
    }

    expect read_file_bytes("elm.street") == before
    expect run_command(begin).stdout.starts_with("Door 2 of 5: building 3,")
  })
}

test "a file that's empty, cut short or something else is refused, and left alone" with scenarios {
  with_game(() => {
    _ = run_command(begin, input: "a b\n")
    whole = read_file_bytes("elm.street") else panic("it was made")
    for contents in [whole[..0], whole[..9], whole[..whole.size - 1], "soap\nshampoo\n".bytes] {
      write_file("shopping.txt", contents)
      expect_refusal("shopping.txt")
      expect read_file_bytes("shopping.txt") == contents
      expect read_file_bytes("shopping.txt.lock") is none
    }
  })
}

test "a street can't be kept in a folder's place, or where there's no folder" with scenarios {
  with_game(() => {
    write_file("bathroom/towel", "not a folder\n")
    expect_refusal(each("bathroom", "bathroom/towel/elm.street", "attic/elm.street"))
  })
}

test "a second run is refused, until the first has ended or been killed" with scenarios {
  with_game(() => {
    game = playing()
    before = read_file_bytes("elm.street")
    expect_refusal("elm.street")
    expect read_file_bytes("elm.street") == before
    expect run_command("--street oak.street").exit_code == 0

    if each(true, false) { game.signal(:kill) } else { game.close_input() }
    _ = game.wait_for_exit(1s)
    expect run_command(reopen).stdout.starts_with("Door 1 of 5: building 2, with 2 duets left.")
  })
}

test "two runs at once never lose each other's moves" with scenarios {
  with_game(() => {
    if each(true, false) { _ = run_command(begin) }
    check_concurrent(
      begin,
      begin,
      reads: [begin],
      busy: ["open in another run"],
      first_input: "a b\n",
      second_input: "a c\n",
    )
  })
}

test "a file that an earlier build wrote opens, with its stars, notes, diagram and hint"
    with scenarios {
  with_game(() => {
    hex = "4120737472656574206f6620566f6963657320696e207468652050697065730a92d9165a83"
      + "3407c0900ba56544412020424468696e744c70697065206120687562203345637574206144"
      + "756e646f82766b22fe0203a10339050d62afb782766b22fe020363c06d99c07871c09a6300"
    write_file("elm.street", codec.from_hex(hex) else panic("it's hex"))
    expect_transcript(
      "--street elm.street",
      """
        {doorway(2, building: 3, showers: 4, duets: 5)}

               A  B  C
        Bo    22
        Cleo   .  .
        Dev    .  .  .
        5 duets left.

          Ada ─3─ hub

        > street
        Door 1: building 2, 3 showers, 0 duets. Stars: solved, unaided, thrifty.
        Door 2: building 3, 4 showers, 1 duet so far. In reach: solved, thrifty.
        3 of 15 stars.

        > undo
        Your diagram is empty.
        """,
    )
  })
}
