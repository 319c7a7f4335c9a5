import random
import ./buildings { BuildingNumber }
import ./diagram { Link }
import ./layout
import ./method
import ./samples {
  UpTo12Showers, ada, adas_notes, bo, cleo, dev, eve, notes_of, random_notes, row_house,
}

// Does as the hints say until they say to check, and returns the duets that they asked for.
fn follow_hints(building: Plumbing, start: Notebook) -> List<Duet> {
  var notes = start, plan = Diagram(building.showers)
  loop {
    match next_move(notes, plan) {
      :sing(a, b) => {
        expect a != b and deduction.settle(notes, building.showers).known.delay(a, b) is none
        notes.duets.push(Duet { a, b, beats: building.delay(a, b) })
      }
      :start_with(duet) =>
        plan.lay(Link { from: :shower(duet.a), to: :shower(duet.b), beats: duet.beats })
      :locate(sighting) => plan.tap(sighting.tap)
      :check => break
      :mend(_) | :join_up(_) => panic("a hint led the diagram astray")
    }
  }

  expect layout.first_difference(answer.plumbing_of(plan), building) is none
  copy notes.duets[start.duets.size..]
}

test "hints alone win, with just Ada's duets" (number: BuildingNumber, showers: UpTo12Showers) {
  building = buildings.plumbing_of(number, showers)
  asked = follow_hints(building, Notebook {})
  expect asked == adas_notes(building).duets and asked.size <= method.allowance(showers)
}

// The same duets in a random order, and each either way round.
fn jumbled(duets: [Duet], edit rng: random.Rng) -> Notebook {
  var mixed = copy duets
  rng.shuffle(edit mixed)
  for edit duet in mixed {
    if rng.chance(0.5) { duet = Duet { ..duet, a: duet.b, b: duet.a } }
  }

  Notebook { duets: mixed }
}

test "after any of Ada's first duets, however they were sung, the hints ask for the rest" (
  number: BuildingNumber,
  showers: UpTo12Showers,
  seed: Int,
) {
  building = buildings.plumbing_of(number, showers)
  hers = adas_notes(building).duets
  var rng = random.new(seed)
  count = rng.between(0, hers.size)
  expect follow_hints(building, jumbled(hers[..count], edit rng)) == hers[count..]
}

test "with one of her duets missing, or one too many, a hint builds on the notes as they are" (
  number: BuildingNumber,
  showers: UpTo12Showers,
  seed: Int,
) {
  building = buildings.plumbing_of(number, showers)
  hers = adas_notes(building).duets
  var rng = random.new(seed)
  var notes = jumbled(hers[..rng.between(1, hers.size)], edit rng)
  if rng.chance(0.5) { _ = notes.duets.pop() }
  for extra in random_notes(building, edit rng).duets.first_items(rng.between(0, 1)) {
    if notes.delay(extra.a, extra.b) is none { notes.duets.push(extra) }
  }

  if hers.first_items(notes.duets.size).all(duet => notes.delay(duet.a, duet.b) is not none) {
    return
  }

  first = follow_hints(building, notes).first()
  piece = deduction.settle(notes, showers)
  outside = unsettled(piece, showers)
  expect first.map(duet => (duet.a, duet.b))
    == if outside.is_empty() { none } else { some(fallback_duet(piece, outside)) }
}

test "hints lead to the answer from any notes" (
  number: BuildingNumber,
  showers: UpTo12Showers,
  seed: Int,
) {
  building = buildings.plumbing_of(number, showers)
  var rng = random.new(seed)
  expect follow_hints(building, random_notes(building, edit rng)).size <= method.allowance(showers)
}

test "hints build on the player's own duets" {
  pairs: List<(Shower, Shower)> = [(cleo, dev), (cleo, eve), (dev, eve), (bo, cleo), (bo, eve)]
  expect follow_hints(row_house(), notes_of(row_house(), pairs)).size <= 3
}

test "a diagram that can't be right is pointed out, even if no single duet clashes with it" {
  notes = notes_of(row_house(), [(ada, eve), (ada, bo), (bo, eve), (ada, dev), (dev, eve)])
  var plan = Diagram(5)
  plan.lay(Link { from: :shower(bo), to: :shower(dev), beats: 12 })
  expect next_move(notes, plan)
    == :mend(Clash { heard: Duet { a: bo, b: dev, beats: 13 }, drawn: 12 })
}
