// Plumbing that several modules' tests share.
import random
import ./choir { Choir }
import ./method
import ./notebook { Duet, Notebook }
import ./plumbing { Beats, Pipe, Plumbing, Shower }

pub const ada: Shower = 0
pub const bo: Shower = 1
pub const cleo: Shower = 2
pub const dev: Shower = 3
pub const eve: Shower = 4

pub fn tip(beats: Beats, shower: Shower) -> Pipe { Pipe { beats, end: :shower(shower) } }

pub fn junction(beats: Beats, left: Pipe, right: Pipe) -> Pipe {
  Pipe { beats, end: :junction(left, right) }
}

// Ada --3--+--4--+--5--+--6-- Eve
//          2     1     2
//          Bo   Cleo  Dev
pub fn row_house() -> Plumbing {
  trunk = junction(3, tip(2, bo), junction(4, tip(1, cleo), junction(5, tip(2, dev), tip(6, eve))))
  Plumbing.of(5, trunk) else panic("the sample is a tree")
}

pub fn notes_of(building: Plumbing, pairs: [(Shower, Shower)]) -> Notebook {
  Notebook { duets: pairs.map(((a, b)) => Duet { a, b, beats: building.delay(a, b) }) }
}

// The duets that the method really asks for.
pub fn adas_notes(building: Plumbing) -> Notebook {
  var singers = Choir(building, method.allowance(building.showers))
  _ = method.solve(edit singers) catch _ { panic("the allowance is enough") }
  singers.notebook
}

// Up to five duets for each shower, chosen at random.
pub fn random_notes(building: Plumbing, edit rng: random.Rng) -> Notebook {
  var pairs = List<(Shower, Shower)>()
  for b in 0..building.showers {
    for a in 0..b {
      pairs.push(if rng.chance(0.5) { (a, b) } else { (b, a) })
    }
  }

  count = rng.between(0, 5 * building.showers)
  notes_of(building, rng.sample(pairs, count))
}
