// The neighbors, who will sing a limited number of duets.
//
// Keep a Choir from telling anything about the plumbing except by `sing`. It's unique so that
// nobody can try duets on a copy.
import ./notebook { Duet, Notebook }
import ./plumbing { Plumbing, Shower, ShowerCount, path_beats }
import ./singers { Singers }

pub unique type Choir {
  hidden: Plumbing,
  pub readonly allowance: Size,
  pub readonly notebook: Notebook = Notebook {},
}
  claim @notebook.duets.size <= @allowance
  claim @notebook.is_true_of(@hidden)
  claim every duet in @notebook.duets { duet.a < @hidden.showers and duet.b < @hidden.showers }

// The duet that couldn't be sung.
pub data NoDuetsLeft { a: Shower, b: Shower }

// Only claims can call this, so it lets proofs see the plumbing without letting code see it.
pub spec fn Choir.truth(self) -> Plumbing { @hidden }

pub fn Choir.new(hidden: Plumbing, allowance: Size) -> Choir { Choir { hidden, allowance } }

pub fn Choir.showers(self) -> ShowerCount { @hidden.showers }

pub fn Choir.duets_left(self) -> Size {
  claim result + @notebook.duets.size == @allowance

  @allowance - @notebook.duets.size
}

// Returns how many beats a note takes between two showers. A repeat is free.
pub fn Choir.sing(edit self, a: Shower, b: Shower) -> Int {
  require a != b, a < @showers(), b < @showers()

  spec is_new = not (old @notebook).has_heard(a, b)
  claim fails == (is_new and old @duets_left() == 0)
  claim if succeeds { result == path_beats(@truth().trunk, a, b) }
  claim if succeeds and is_new {
    @notebook.duets == old @notebook.duets + [Duet { a, b, beats: result }]
  } else {
    @notebook == old @notebook
  }

  claim @truth() == old @truth() and @allowance == old @allowance

  if @notebook.delay(a, b) is some(beats) { return beats }

  if @duets_left() == 0 { fail NoDuetsLeft { a, b } }

  beats = @hidden.delay(a, b)
  @notebook.duets.push(Duet { a, b, beats })
  beats
}

pub Choir is Singers {
  fn showers(self) -> ShowerCount { @showers() }
  spec fn is_true_of(self, building: Plumbing) -> Bool { building == @hidden }
  spec fn duets_promised(self) -> Int { @duets_left() }
  fn sing(edit self, a: Shower, b: Shower) -> Int fails NoDuetsLeft { @sing(a, b) }
}
