// The duets that have been heard so far.
import ./plumbing { Plumbing, Shower, path_beats }

pub data Duet { a: Shower, b: Shower, beats: Int }

// A note takes as long one way as the other, so the order doesn't matter.
pub fn Duet.is_between(self, a: Shower, b: Shower) -> Bool {
  (@a == a and @b == b) or (@a == b and @b == a)
}

pub data Notebook { duets: List<Duet> = [] }

// Whether these two have sung together, whichever of them began. Claims say this for themselves,
// so that a slip in `is_between` can't change them too.
pub spec fn Notebook.has_heard(self, a: Shower, b: Shower) -> Bool {
  any duet in @duets {
    (duet.a == a and duet.b == b) or (duet.a == b and duet.b == a)
  }
}

// Whether each delay here is the sum of the pipes between its showers.
pub spec fn Notebook.is_true_of(self, building: Plumbing) -> Bool {
  every duet in @duets { duet.beats == path_beats(building.trunk, duet.a, duet.b) }
}

// Returns none if these two haven't sung together.
pub fn Notebook.delay(self, a: Shower, b: Shower) -> Int? {
  claim (result is not none) == @has_heard(a, b)
  claim every building: Plumbing {
    if @is_true_of(building) and result is some(beats) { beats == path_beats(building.trunk, a, b) }
  } by {
    plumbing.path_is_two_way(building.trunk, a, b)
  }

  @duets.first_where(duet => duet.is_between(a, b))?.beats
}

// Those who have sung with this shower, earliest first.
pub fn Notebook.partners(self, shower: Shower) -> List<Shower> {
  @duets.filter_map(duet => {
    if duet.a == shower { duet.b } else if duet.b == shower { duet.a } else { none }
  })
}
