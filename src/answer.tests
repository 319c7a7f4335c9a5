import random
import ./buildings { BuildingNumber }
import ./layout
import ./plumbing { ShowerCount }
import ./samples { bo, cleo, dev, scrambled }

test "names and the order of drawing don't matter, but every length does" (
  number: BuildingNumber,
  showers: ShowerCount,
  seed: Int,
  pick: u8,
) {
  building = buildings.plumbing_of(number, showers)
  var plan = Diagram(showers)
  for drawn in scrambled(building, seed) { plan.lay(drawn) }
  expect layout.first_difference(plumbing_of(plan), building) is none

  link = plan.links[Int(pick) % plan.links.size]
  plan.lay(Link { ..link, beats: link.beats + 1 })
  expect layout.first_difference(plumbing_of(plan), building) is not none
}

test "a building's diagram has its pipes" (number: BuildingNumber, showers: ShowerCount) {
  building = buildings.plumbing_of(number, showers)
  expect plumbing_of(diagram_of(building)) == building
}

test "an unfinished diagram says what it lacks" {
  x = Place.junction("x")
  y = Place.junction("y")
  var plan = Diagram(4)
  expect left_out(plan) == [bo, cleo, dev]

  plan.lay(Link { from: :shower(0), to: x, beats: 1 })
  plan.lay(Link { from: :shower(bo), to: x, beats: 1 })
  plan.lay(Link { from: :shower(cleo), to: y, beats: 1 })
  plan.lay(Link { from: :shower(dev), to: y, beats: 1 })
  expect plumbing_of(plan) fails Unfinished { left_out: [2, 3] }
}

test "however pipes are laid, a diagram that joins every shower is plumbing" {
  places: List<Place> = [
    :shower(0),
    :shower(1),
    :shower(2),
    :shower(3),
    :junction("x"),
    :junction("y"),
    :junction("z"),
  ]

  var rng = random.new(1), finished = 0
  for _ in 0..2000 {
    var plan = Diagram(4)
    for _ in 0..30 {
      ends = rng.sample(places, 2)
      plan.lay(Link { from: ends[0], to: ends[1], beats: 1 }) catch _ {}
    }

    if left_out(plan).is_empty() {
      expect diagram_of(plumbing_of(plan)).links.size == plan.links.size
      finished += 1
    }
  }

  expect finished >= 20
}
