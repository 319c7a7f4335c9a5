// Makes up a building's plumbing from its number.
import random
import ./plumbing { Pipe, Plumbing, Shower, ShowerCount, first_shower }

pub const longest_pipe = 9

pub type BuildingNumber = Int where it >= 0

// Lays pipes to all of these showers, by parting them at random at each junction.
fn lay_pipes(showers: [Shower], edit rng: random.Rng) -> Pipe {
  require not showers.is_empty()

  beats = rng.between(1, longest_pipe)
  if showers is [only] { return Pipe { beats, end: :shower(only) } }

  middle = rng.between(1, showers.size - 1)
  left = lay_pipes(showers[..middle], edit rng)
  right = lay_pipes(showers[middle..], edit rng)
  Pipe { beats, end: :junction(left, right) }
}

// The same number and size always give the same plumbing.
pub fn plumbing_of(number: BuildingNumber, showers: ShowerCount) -> Plumbing {
  var rng = random.stream(number, showers), others = List<Shower>()
  for shower in first_shower + 1..showers { others.push(shower) }
  rng.shuffle(edit others)
  Plumbing.of(showers, lay_pipes(others, edit rng)) else panic("each shower was given one pipe")
}
