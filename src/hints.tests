import random
import ./buildings { BuildingNumber }
import ./diagram { Link }
import ./layout
import ./method
import ./samples { ada, bo, cleo, dev, eve, notes_of, random_notes, row_house }

// Does as the hints say until they say to check, and returns how many duets that took.
fn follow_hints(building: Plumbing, start: Notebook) -> Int {
  var notes = start, plan = Diagram(building.showers)
  loop {
    match next_move(notes, plan) {
      :sing(a, b) => {
        expect a != b and deduction.settle(notes, building.showers).known.delay(a, b) is none
        notes.duets.push(Duet { a, b, beats: building.delay(a, b) })
      }
      :start_with(duet) =>
        plan.lay(Link { from: :shower(duet.a), to: :shower(duet.b), beats: duet.beats })
      :locate(sighting) => plan.tap(sighting.tap)
      :check => break
      :mend(_) | :join_up(_) => panic("a hint led the diagram astray")
    }
  }

  expect layout.first_difference(answer.plumbing_of(plan), building) is none
  notes.duets.size - start.duets.size
}

// The script in test/ plays the largest buildings.
type Smaller = Int where 3 <= it <= 12

test "hints alone win within the allowance" (number: BuildingNumber, showers: Smaller) {
  building = buildings.plumbing_of(number, showers)
  expect follow_hints(building, Notebook {}) <= method.allowance(showers)
}

test "hints lead to the answer from any notes" (
  number: BuildingNumber,
  showers: Smaller,
  seed: Int,
) {
  building = buildings.plumbing_of(number, showers)
  var rng = random.new(seed)
  expect follow_hints(building, random_notes(building, edit rng)) <= method.allowance(showers)
}

test "hints build on the player's own duets" {
  pairs: List<(Shower, Shower)> = [(cleo, dev), (cleo, eve), (dev, eve), (bo, cleo), (bo, eve)]
  expect follow_hints(row_house(), notes_of(row_house(), pairs)) <= 3
}

test "a diagram that can't be right is pointed out, even if no single duet clashes with it" {
  notes = notes_of(row_house(), [(ada, eve), (ada, bo), (bo, eve), (ada, dev), (dev, eve)])
  var plan = Diagram(5)
  plan.lay(Link { from: :shower(bo), to: :shower(dev), beats: 12 })
  expect next_move(notes, plan)
    == :mend(Clash { heard: Duet { a: bo, b: dev, beats: 13 }, drawn: 12 })
}
