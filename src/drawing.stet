// Draws a diagram as text.
import ./diagram { Diagram, Link, Place }

// Draws a place and all that lies along these pipes from it. The biggest branch goes straight on.
//
//   x ─4─ y ─1─ Cleo
//   │     └──5─ Dev
//   └──2─ Bo
fn rows_from(plan: Diagram, place: Place, links: [Link]) -> List<Text> {
  label = place.label()
  if links.is_empty() { return [label] }

  var branches = links.map(link => (link.beats, rows_from(plan, link.to, plan.links_after(link))))
  branches.sort_by(((_, below)) => -below.size)

  var rows = List<Text>()
  for index, (beats, below) in branches {
    is_last = index == branches.size - 1
    corner = if is_last { "└" } else { "├" }
    start = if index == 0 { "{label} " } else { "{corner}{"─".repeat(label.size)}" }
    pipe = "{start}─{beats}─ "
    margin = "{if is_last { " " } else { "│" }}{" ".repeat(pipe.char_count() - 1)}"
    for row_index, row in below {
      rows.push("{if row_index == 0 { pipe } else { margin }}{row}")
    }
  }

  rows
}

// Draws each piece that has a pipe, starting from its first shower.
pub fn draw(plan: Diagram) -> Text {
  var starts = List<Place>(), rows = List<Text>()
  for place in plan.places() {
    links = plan.links_from(place)
    if links.is_empty() or starts.any(start => plan.route(start, place) is not none) { continue }
    starts.push(place)
    rows.append(rows_from(plan, place, links))
  }

  rows.map(row => "  {row}").join("\n")
}

test "each piece is drawn once, with its branches lined up" {
  var plan = Diagram(7)
  plan.lay(Link { from: :shower(5), to: :shower(4), beats: 12 })
  plan.lay(Link { from: :shower(1), to: :junction("x"), beats: 2 })
  plan.lay(Link { from: :junction("x"), to: :shower(0), beats: 3 })
  plan.lay(Link { from: :junction("x"), to: :junction("tee"), beats: 10 })
  plan.lay(Link { from: :junction("tee"), to: :shower(2), beats: 1 })
  plan.lay(Link { from: :junction("tee"), to: :shower(3), beats: 5 })
  expect draw(plan) == """
      Ada ─3─ x ─10─ tee ─1─ Cleo
              │      └────5─ Dev
              └──2─ Bo
      Eve ─12─ Finn
    """
}
