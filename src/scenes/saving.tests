// No reply is shown until the place is kept, whatever happens to the disk or the run.
import server/scenarios { check_all_or_nothing, read_file_bytes, run_command, set_disk_fault }
import ../main { with_game }
import ./elm_street { begin, expect_refusal, playing, reopen }

test "a line that can't be kept gets no reply, and nor does a run that can't write" with scenarios {
  with_game(() => {
    game = playing()
    (shown, before) = (game.stdout(), read_file_bytes("elm.street"))
    set_disk_fault(:full)
    game.type_text("{each("a c", "hint", "pipe a b 3", "solve")}\nnotes\n")
    expect game.wait_for_exit(1s) == 1
    expect game.stdout() == shown and game.stderr().contains("elm.street")

    expect_refusal("elm.street")
    expect_refusal("oak.street")
    expect read_file_bytes("elm.street") == before and read_file_bytes("oak.street") is none
  })
}

test "a kill, a power cut or a bad disk leaves a duet made or not made" with scenarios {
  with_game(() => {
    _ = run_command(begin, input: "pipe a b 3\n")
    check_all_or_nothing(reopen, input: "a b\n", reads: [reopen])
  })
}

test "whatever fails, each reply that was shown has been kept" with scenarios {
  with_game(() => {
    shown = simulate(() => run_command(begin, input: "a b\nsolve\na b\n")).stdout
    if shown.contains("VOICES") { expect read_file_bytes("elm.street") is not none }

    later = run_command(begin)
    expect later.exit_code == 0
    is_next_door = later.stdout.starts_with("Door 2")
    if shown.contains("10 beats later") { expect is_next_door or later.stdout.contains("Bo    10") }
    if shown.contains("Ada starts afresh") { expect is_next_door }
    if shown.contains("Stars: none.") and shown.ends_with("2 duets left.\n\n") {
      expect later.stdout.starts_with("Door 2 of 5: building 3, with 2 duets left.")
    }
  })
}
