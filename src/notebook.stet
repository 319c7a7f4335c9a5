// The duets that have been heard so far.
import ./plumbing { Shower }

pub data Duet { a: Shower, b: Shower, beats: Int }

// A note takes as long one way as the other, so the order doesn't matter.
pub fn Duet.is_between(self, a: Shower, b: Shower) -> Bool {
  (@a == a and @b == b) or (@a == b and @b == a)
}

pub data Notebook { duets: List<Duet> = [] }

// Returns none if these two haven't sung together.
pub fn Notebook.delay(self, a: Shower, b: Shower) -> Int? {
  @duets.first_where(duet => duet.is_between(a, b))?.beats
}

// Those who have sung with this shower, earliest first.
pub fn Notebook.partners(self, shower: Shower) -> List<Shower> {
  @duets.filter_map(duet => {
    if duet.a == shower { duet.b } else if duet.b == shower { duet.a } else { none }
  })
}
