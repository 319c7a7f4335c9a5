// The street that the scenes about FILE share.
import server/scenarios { HostProcess, becomes_true, run_command, start_command }

pub const begin = "--street elm.street -s 3 -b 2"
pub const reopen = "--street elm.street"

// Starts a street, and leaves it waiting after one duet.
pub fn playing() -> HostProcess {
  game = start_command(begin)
  game.type_text("a b\n")
  expect becomes_true(1s, () => game.stdout().ends_with("2 duets left.\n\n"))
  game
}

pub fn expect_refusal(path: Str) {
  result = run_command("--street {path}", input: "a b\n")
  expect result.exit_code == 1 and result.stdout == "" and result.stderr.contains(path)
}
