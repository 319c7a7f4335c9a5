// Plumbing, notes and sizes that several modules' tests share.
import random
import ./choir { Choir }
import ./diagram { Link, Place }
import ./method
import ./notebook { Duet, Notebook }
import ./pipe_list
import ./plumbing { Beats, Pipe, Plumbing, Shower, ShowerCount }

pub const ada: Shower = 0
pub const bo: Shower = 1
pub const cleo: Shower = 2
pub const dev: Shower = 3
pub const eve: Shower = 4

// Sizes for tests that are slow in large buildings, or whose random steps have to meet often. The
// scripts in test/ play the largest.
pub type UpTo5Showers = Int where 3 <= it <= 5
pub type UpTo9Showers = Int where 3 <= it <= 9
pub type UpTo12Showers = Int where 3 <= it <= 12

pub fn tip(beats: Beats, shower: Shower) -> Pipe { Pipe { beats, end: :shower(shower) } }

pub fn junction(beats: Beats, left: Pipe, right: Pipe) -> Pipe {
  Pipe { beats, end: :junction(left, right) }
}

// Ada --3--+--4--+--5--+--6-- Eve
//          2     1     2
//          Bo   Cleo  Dev
pub fn row_house() -> Plumbing {
  trunk = junction(3, tip(2, bo), junction(4, tip(1, cleo), junction(5, tip(2, dev), tip(6, eve))))
  Plumbing.of(5, trunk) else panic("the sample is a tree")
}

// Only Dev and Eve's duet tells this from the row house.
pub fn near_miss() -> Plumbing {
  trunk = junction(3, tip(2, bo), junction(4, tip(1, cleo), junction(6, tip(1, dev), tip(5, eve))))
  Plumbing.of(5, trunk) else panic("it's a tree")
}

pub fn notes_of(building: Plumbing, pairs: [(Shower, Shower)]) -> Notebook {
  Notebook { duets: pairs.map(((a, b)) => Duet { a, b, beats: building.delay(a, b) }) }
}

// The duets that the method really asks for.
pub fn adas_notes(building: Plumbing) -> Notebook {
  var singers = Choir(building, method.allowance(building.showers))
  _ = method.solve(edit singers) catch _ { panic("the allowance is enough") }
  singers.notebook
}

pub fn every_pair(showers: ShowerCount) -> List<(Shower, Shower)> {
  var pairs = List<(Shower, Shower)>()
  for b in 0..showers {
    for a in 0..b { pairs.push((a, b)) }
  }

  pairs
}

// Up to five duets for each shower, chosen at random.
pub fn random_notes(building: Plumbing, edit rng: random.Rng) -> Notebook {
  pairs =
    every_pair(building.showers).map(((a, b)) => if rng.chance(0.5) { (a, b) } else { (b, a) })
  count = rng.between(0, 5 * building.showers)
  notes_of(building, rng.sample(pairs, count))
}

// A building's pipes in a random order and direction, with its junctions' names shuffled.
pub fn scrambled(building: Plumbing, seed: Int) -> List<Link> {
  var rng = random.new(seed), links = pipe_list.links_of(building)
  var names = List.filled_by(links.size, number => "tee{number}")
  rng.shuffle(edit names)
  rng.shuffle(edit links)
  links.map(link => {
    var ends = [link.from, link.to].map(end => {
      if end < pipe_list.first_junction {
        Place.shower(end)
      } else {
        Place.junction(names[end - pipe_list.first_junction])
      }
    })

    rng.shuffle(edit ends)
    Link { from: ends[0], to: ends[1], beats: link.beats }
  })
}
