// Checks all that a run prints, word for word.
import server/scenarios { CommandResult, run_command }

// Runs the game, which has to print just this transcript and exit with 0. A line that begins with
// ">" is typed and not printed. One that begins with "#" is a remark on the turn below it.
pub fn expect_transcript(arguments: Str, transcript: Str) {
  var typed = "", printed = ""
  for line in transcript.lines() {
    if line.strip_prefix(">") is some(rest) {
      typed.add("{rest.trim_prefix(" ")}\n")
    } else if not line.starts_with("#") {
      printed.add("{line}\n")
    }
  }

  // A blank line follows the last reply too.
  expect run_command(arguments, input: typed)
    == CommandResult { stdout: "{printed.trim_end()}\n\n" }
}

// The rest are the passages that many transcripts have. They're written out here, and not taken
// from the program, so that a change to its words is noticed.

table residents(showers: Int) -> Str {
  3    => "Ada, Bo and Cleo"
  4    => "Ada, Bo, Cleo and Dev"
  5    => "Ada, Bo, Cleo, Dev and Eve"
  6    => "Ada, Bo, Cleo, Dev, Eve and Finn"
  7    => "Ada, Bo, Cleo, Dev, Eve, Finn and Gus"
  else => panic("no transcript has that many showers")
}

pub fn welcome(building: Int, showers: Int, duets: Int) -> Text {
  """
    VOICES IN THE PIPES, building {building}

    Every morning the neighbors harmonize through the plumbing, and Ada has to
    know how it all connects. There are {showers} showers:
      {residents(showers)}.

    Each shower has one pipe, each junction joins three, and there are no loops.
    A pipe is 1 to 9 beats long. When two neighbors sing a duet, you learn how
    many beats the note takes along the pipes between them.

    The hot water will last for {duets} duets. Draw every pipe, and then "check".
    Try "duet Ada Bo" to begin, "locate" to learn the trick, or "help".
    """
}

pub fn doorway(door: Int, building: Int, showers: Int, duets: Int) -> Text {
  """
    Door {door} of 5: building {building}, with {duets} duets left.
      {residents(showers)}.
    Three stars for a win with no hints, in no more duets than Ada takes.
    """
}

pub const how_to_locate = """
  Those paths meet at one junction. Add a shower's two delays and take away the
  third, and what's left is its way to the junction, counted twice:
  """

pub const how_ada_solves = """
  Ada starts afresh, and places her neighbors one at a time. Each sum tells her
  how far along her path to a partner the newcomer branches off. If she knows
  that junction already, she tries a partner down its third pipe.
  """

pub const game_help = """
  Listen
    duet A B       Hear how many beats a note takes from A to B. Or just: a b
    notes          List the duets that you've heard.
  Think
    locate A B C   Work out where the paths between three showers meet.
                   "locate" by itself shows an example.
    hint           Ask Ada what she'd do next. She knows only what you've heard.
  Draw
    pipe A j1 3    Lay a pipe of 3 beats from A to a junction that you call j1.
                   Either end can be a shower or a junction.
    tap C A B 5 2  Make a junction on the path from A to B, 5 beats from A,
                   and lay a pipe of 2 beats from there to C. Pipes can be long
                   for now, since later taps will split them.
    cut A j1       Take out a pipe. "cut C" takes out C, and mends the gap.
    undo           Take back your last change.
    diagram        Show what you've drawn.
  Finish
    check          Put your diagram to the test. If it fits all that you've heard
                   and is still wrong, that costs a duet, or else the game.
    solve          Give up, and watch Ada's own method find the pipes.
    quit           Leave.
  An initial will do for a name. Drawing, repeats and slips are free.
  """
