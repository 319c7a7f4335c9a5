// The examples in README.md, which are read from that file.
import server/scenarios { run_command }
import ../main { with_game }
import ./transcript { expect_transcript }

const readme: [u8] = embed "../../README.md"

// The indented block that begins with this text, without its indent.
fn example(start: Str) -> List<Text> {
  text = readme.utf8() else panic("it's text")
  at = text.find_bytes("    {start}") else panic("the README has that example")
  lines = text[at..].lines()
  end = lines.find_where(line => not line.is_empty() and not line.starts_with("    "))
    else panic("more follows it")
  lines[..end].map(line => "{line.trim_prefix("    ")}")
}

const prompt = "$ tmp/main "

test "the README's game runs as shown, and nothing is read after it's won" with scenarios {
  with_game(() => {
    game = example(prompt)
    expect_transcript(game[0].trim_prefix(prompt), "{game[1..].join("\n")}\n> help")
  })
}

test "the README's list follows that game, two duets and a hint" with scenarios {
  with_game(() => {
    game = example(prompt)
    moves = game.filter(line => line.starts_with("> ")).map(line => "{line[2..]}\n").join("")
    street = run_command(
      "--street elm.street {game[0].trim_prefix(prompt)}",
      input: "{moves}a b\na c\nhint\nstreet\n",
    )
    expect street.stdout.ends_with("\n\n{example("Door 1:").join("\n")}\n")
  })
}
