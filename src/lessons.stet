// Shows how three measurements locate a junction. It knows only the player's notes and diagram.
import unicode
import ./deduction { Sighting, sight }
import ./diagram { Diagram, Place }
import ./neighbors { listed, name }
import ./notebook { Duet, Notebook }
import ./plumbing { Plumbing, Shower, first_shower, path_beats }
import ./routes { are_joined, beats_between, is_along }
import ./triangle { beats_to_junction }

// The sum that gives the beats from `a` to the junction, written out.
fn working(to_b: Int, to_c: Int, between: Int) -> Text {
  "({to_b} + {to_c} - {between}) / 2 = {beats_to_junction(to_b, to_c, between)}"
}

// The lesson for three singers, given their names and the delays between them.
fn three_paths(a: Str, b: Str, c: Str, ab: Int, ac: Int, bc: Int) -> Text {
  sums: List<List<Text>> = [
    ["  {a}", working(ab, ac, bc)],
    ["  {b}", working(ab, bc, ac)],
    ["  {c}", working(ac, bc, ab)],
  ]

  stem = "{a} ─{beats_to_junction(ab, ac, bc)}─ "
  """
    {a} to {b} is {ab}, {a} to {c} is {ac}, and {b} to {c} is {bc}.
    Those paths meet at one junction. Add a shower's two delays and take away the
    third, and what's left is its way to the junction, counted twice:
    {unicode.format_table(sums, [])}
      {stem}? ─{beats_to_junction(ab, bc, ac)}─ {b}
      {" ".repeat(stem.char_count())}└──{beats_to_junction(ac, bc, ab)}─ {c}
    """
}

// A worked example. Its singers live in no building, so it says nothing about the player's.
pub fn example() -> Text {
  """
    Say that three neighbors across the street have sung their duets.
    {three_paths("Milo", "Nell", "Omar", 8, 9, 7)}
    Other pipes may branch off along the way. Try it here: locate Ada Bo Cleo
    """
}

fn tap_command(sighting: Sighting) -> Text {
  Sighting { a, b, shower, tap } = sighting
  "tap {name(shower)} {name(a)} {name(b)} {tap.along} {tap.beats}"
}

// What a junction means for the player's diagram.
type Advice =
  | start(Sighting, between: Int)  // Lay the whole path first, and then tap into it.
  | tap(Sighting)
  | third_pipe(Sighting, junction: Place)  // The diagram has that junction already.

// Whether the advice is about a real junction, and puts it where the building has it.
spec fn is_sound(given: Advice, plan: Diagram, building: Plumbing) -> Bool {
  match given {
    :start(sighting, between) => sighting.is_true_of(building)
      and plan.links.is_empty()
      and between == path_beats(building.trunk, sighting.a, sighting.b)
    :tap(sighting) => is_on_true_path(sighting, plan, building)
    :third_pipe(sighting, junction) => is_on_true_path(sighting, plan, building)
      and is_along(plan.links, sighting.tap.from, sighting.tap.to, junction, sighting.tap.along)
  }
}

// A tap is measured along the diagram's path, so that path has to have its true length.
spec fn is_on_true_path(sighting: Sighting, plan: Diagram, building: Plumbing) -> Bool {
  sighting.is_true_of(building)
    and are_joined(plan.links, sighting.tap.from, sighting.tap.to)
    and beats_between(plan.links, sighting.tap.from, sighting.tap.to)
      == path_beats(building.trunk, sighting.a, sighting.b)
}

// Returns none unless it's plain what the junction of these three means.
fn advice(a: Shower, b: Shower, c: Shower, known: Notebook, plan: Diagram) -> Advice? {
  claim every building: Plumbing {
    if known.is_true_of(building) and result is some(given) { is_sound(given, plan, building) }
  }

  for (from, to, shower) in [(a, b, c), (a, c, b), (b, c, a)] {
    sighting = try sight(known, from, to, shower)
    between = try known.delay(from, to)
    if plan.links.is_empty() { return :start(sighting, between) }
    if plan.has_pipe(shower) or plan.delay(from, to) != between { continue }
    reason = plan.refusal(sighting.tap) else return :tap(sighting)
    if reason is :is_full(junction) { return :third_pipe(sighting, junction) }
  }

  none
}

fn Advice.words(self) -> Text {
  match self {
    :start(sighting, between) => "To draw it: pipe {name(sighting.a)} {name(sighting.b)} {between}, and then {tap_command(sighting)}"
    :tap(sighting) => "To draw it: {tap_command(sighting)}"
    :third_pipe(sighting, junction) => "That's your junction {junction.label()}, so {name(sighting.shower)} is somewhere down its third pipe."
  }
}

pub fn locate(a: Shower, b: Shower, c: Shower, notes: Notebook, plan: Diagram) -> Text {
  require a != b, a != c, b != c

  // The lesson is worked from the true delays, and its advice is sound, in any building that the
  // notes could have come from.
  claim before three_paths(x, y, z, xy, xz, yz) {
    x == name(a) and y == name(b) and z == name(c) and every building: Plumbing {
      if notes.is_true_of(building) {
        xy == path_beats(building.trunk, a, b)
          and xz == path_beats(building.trunk, a, c)
          and yz == path_beats(building.trunk, b, c)
      }
    }
  }

  claim before Advice.words(given) {
    every building: Plumbing {
      if notes.is_true_of(building) { is_sound(given, plan, building) }
    }
  }

  known = deduction.settle(notes, plan.showers).known
  unheard = [(a, b), (a, c), (b, c)].filter(((one, other)) => notes.delay(one, other) is none)
  (some(ab), some(ac), some(bc)) = (known.delay(a, b), known.delay(a, c), known.delay(b, c)) else {
    missing = unheard.filter(((one, other)) => known.delay(one, other) is none)
    return "That takes three delays, and you haven't heard {paths(missing)}."
  }

  var text = three_paths(name(a), name(b), name(c), ab, ac, bc)
  if not unheard.is_empty() {
    text.add("\nYour other duets gave the delay for {paths(unheard)}.")
  }

  if advice(a, b, c, known, plan) is some(given) { text.add("\n{given.words()}") }
  text
}

fn paths(pairs: [(Shower, Shower)]) -> Text {
  listed(pairs.map(((a, b)) => "{name(a)} to {name(b)}"))
}

// Tells how the program's own method went. It has each newcomer sing with the first shower, and
// then with one partner after another, until one of them leads to a new junction.
pub fn walk_through(notes: Notebook) -> Text {
  var lines = List<Text>()
  for index, duet in notes.duets {
    Duet { a: partner, b: newcomer, beats } = duet
    if partner == first_shower {
      lines.push("{name(newcomer)} is {beats} from Ada.")
      continue
    }

    (some(to_partner), some(to_newcomer)) = (
      notes.delay(first_shower, partner),
      notes.delay(first_shower, newcomer),
    ) else panic("both have sung with the first shower")
    is_placed = notes.duets.get(index + 1)?.b != newcomer
    branch = to_newcomer - beats_to_junction(to_partner, to_newcomer, beats)
    finding = if is_placed {
      "a new junction, {branch} from {name(newcomer)}"
    } else {
      "a known junction"
    }

    lines.push(
      "  {beats} from {name(partner)}. {working(to_partner, to_newcomer, beats)}: {finding}."
    )
  }

  lines.join("\n")
}
