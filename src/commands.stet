// Reads a line that the player typed.
import ./diagram { Edit, Link, Place, Tap }
import ./neighbors
import ./plumbing { Beats, Shower, ShowerCount }

pub type Command =
  | duet(Shower, Shower)
  | notes
  | locate(Shower, Shower, Shower)
  | example
  | hint
  | change(Edit)
  | undo
  | diagram
  | check
  | solve
  | help
  | quit
  | street  // A single game treats this as any other word that isn't a command.

// What to tell the player about a line that isn't a command.
pub data Mistake { message: Text }

pub const not_a_command = "That isn't a command. Type \"help\" for the list."

pub const help = """
  Listen
    duet A B       Hear how many beats a note takes from A to B. Or just: a b
    notes          List the duets that you've heard.
  Think
    locate A B C   Work out where the paths between three showers meet.
                   "locate" by itself shows an example.
    hint           Ask Ada what she'd do next. She knows only what you've heard.
  Draw
    pipe A j1 3    Lay a pipe of 3 beats from A to a junction that you call j1.
                   Either end can be a shower or a junction.
    tap C A B 5 2  Make a junction on the path from A to B, 5 beats from A,
                   and lay a pipe of 2 beats from there to C. Pipes can be long
                   for now, since later taps will split them.
    cut A j1       Take out a pipe. "cut C" takes out C, and mends the gap.
    undo           Take back your last change.
    diagram        Show what you've drawn.
  Finish
    check          Put your diagram to the test. If it fits all that you've heard
                   and is still wrong, that costs a duet, or else the game.
    solve          Give up, and watch Ada's own method find the pipes.
    quit           Leave.
  An initial will do for a name. Drawing, repeats and slips are free.
  """

pub const street_help = """
  The street
    street         List the buildings that have ended, and your stars. It's free.
                   It also shows this building's duets so far, and the stars in
                   reach. "thrifty" can still be listed after it's lost, since
                   Ada's count is a secret until the building ends.
    Your place is kept after every line, so "quit" gives nothing up.
  Stars
    solved         Win. A loss or "solve" earns no stars, and you move on.
    unaided        Win with no "hint" in that building. "locate" is fine.
    thrifty        Win in no more duets than Ada's method takes, counting those
                   that wrong checks cost.
  """

fn parse_shower(word: Str, showers: ShowerCount) -> Shower {
  neighbors.find(word, showers)
    else fail Mistake { message: "The neighbors here are {neighbors.everyone(showers)}." }
}

fn parse_duet(one: Str, other: Str, showers: ShowerCount) -> Command {
  a = parse_shower(one, showers)
  b = parse_shower(other, showers)
  if a == b {
    fail Mistake { message: "That's a solo. A duet takes two neighbors." }
  }

  :duet(a, b)
}

fn parse_locate(first: Str, second: Str, third: Str, showers: ShowerCount) -> Command {
  a = parse_shower(first, showers)
  b = parse_shower(second, showers)
  c = parse_shower(third, showers)
  if a == b or a == c or b == c {
    fail Mistake { message: "That takes three different neighbors." }
  }

  :locate(a, b, c)
}

// Longer than any path in any building.
const max_beats = 999

fn parse_beats(word: Str) -> Beats {
  if word.to_int() is some(beats) and 1 <= beats <= max_beats { return beats }
  fail Mistake { message: "A length is a whole number of beats, from 1 to {max_beats}." }
}

// Any word that isn't a neighbor names a junction.
fn parse_place(word: Str, showers: ShowerCount) -> Place {
  if neighbors.find(word, showers) is some(shower) { return :shower(shower) }
  if word[0].is_letter() and word.bytes.all(byte => byte.is_letter() or byte.is_digit()) {
    return :junction(word)
  }

  fail Mistake { message: "A junction's name is a letter from a to z, and then letters or digits." }
}

fn usage(example: Str) -> Mistake { Mistake { message: "Write it like this: {example}" } }

pub fn parse(line: Str, showers: ShowerCount) -> Command {
  lower = line.lower_ascii()
  match lower.words().list() {
    ["duet", a, b] => parse_duet(a, b, showers)
    ["duet", ..] => fail usage("duet Ada Bo")
    [a, b] if neighbors.find(a, showers) is not none => parse_duet(a, b, showers)
    ["notes"] => :notes
    ["hint"] => :hint
    ["locate"] => :example
    ["locate", a, b, c] => parse_locate(a, b, c, showers)
    ["locate", ..] => fail usage("locate Ada Bo Cleo")
    ["pipe", from, to, beats] => :change(:lay(Link {
      from: parse_place(from, showers),
      to: parse_place(to, showers),
      beats: parse_beats(beats),
    }))
    ["pipe", ..] => fail usage("pipe Ada j1 3")
    ["tap", shower, from, to, along, beats] => :change(:tap(Tap {
      shower: parse_shower(shower, showers),
      from: parse_place(from, showers),
      to: parse_place(to, showers),
      along: parse_beats(along),
      beats: parse_beats(beats),
    }))
    ["tap", ..] => fail usage("tap Cleo Ada Bo 5 2")
    ["cut", a, b] => :change(:cut(parse_place(a, showers), parse_place(b, showers)))
    ["cut", shower] => :change(:unhook(parse_shower(shower, showers)))
    ["cut", ..] => fail usage("cut Ada j1")
    ["undo"] => :undo
    ["diagram"] => :diagram
    ["check"] => :check
    ["solve"] => :solve
    ["help"] | ["?"] => :help
    ["quit"] => :quit
    ["street"] => :street
    else => fail Mistake { message: not_a_command }
  }
}
