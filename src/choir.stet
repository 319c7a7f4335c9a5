// The neighbors, who will sing a limited number of duets.
//
// A Choir is all that the program's method is given, so keep it from telling anything about the
// plumbing except by `sing`. It's unique so that nobody can try duets on a copy.
import ./notebook { Duet, Notebook }
import ./plumbing { Plumbing, Shower, ShowerCount, path_beats }

// A live choir sings through the pipes. An echo has none, and only repeats what's in some notes.
type Source = live(Plumbing) | echo(Notebook, ShowerCount)

pub unique type Choir {
  source: Source,
  pub readonly allowance: Size,
  pub readonly notebook: Notebook = Notebook {},
}
  claim @notebook.duets.size <= @allowance
  claim if @source is :live(hidden) {
    @notebook.is_true_of(hidden)
      and every duet in @notebook.duets { duet.a < hidden.showers and duet.b < hidden.showers }
  }

// The duet that couldn't be sung.
pub data NoDuetsLeft { a: Shower, b: Shower }

pub spec fn Choir.is_live(self) -> Bool { @source is :live(_) }

// Whether they sing through the same pipes, or echo the same notes.
pub spec fn Choir.sounds_like(self, other: Choir) -> Bool { @source == other.source }

// Only claims can call this, so it lets proofs see the plumbing without letting code see it.
pub spec fn Choir.truth(self) -> Plumbing {
  require @is_live()

  @hidden()
}

fn Choir.hidden(self) -> Plumbing {
  proved require @is_live()

  :live(hidden) = @source else panic("an echo has no pipes")
  hidden
}

pub fn Choir.new(hidden: Plumbing, allowance: Size) -> Choir {
  Choir { source: :live(hidden), allowance }
}

// It has no duets left once it has repeated every one in the notes.
pub fn Choir.echo(notes: Notebook, showers: ShowerCount) -> Choir {
  Choir { source: :echo(notes, showers), allowance: notes.duets.size }
}

pub fn Choir.showers(self) -> ShowerCount {
  match @source {
    :live(hidden) => hidden.showers
    :echo(_, showers) => showers
  }
}

pub fn Choir.duets_left(self) -> Size {
  claim result + @notebook.duets.size == @allowance

  @allowance - @notebook.duets.size
}

// Returns how many beats a note takes between two showers. A repeat is free.
pub fn Choir.sing(edit self, a: Shower, b: Shower) -> Int {
  require a != b, a < @showers(), b < @showers()

  spec is_new = not (old @notebook).has_heard(a, b)
  claim if @is_live() { fails == (is_new and old @duets_left() == 0) }
  claim if @is_live() and succeeds { result == path_beats(@truth().trunk, a, b) }
  claim if succeeds and is_new {
    @notebook.duets == old @notebook.duets + [Duet { a, b, beats: result }]
  } else {
    @notebook == old @notebook
  }

  claim @sounds_like(old self) and @allowance == old @allowance

  if @notebook.delay(a, b) is some(beats) { return beats }

  if @duets_left() == 0 { fail NoDuetsLeft { a, b } }

  beats = match @source {
    :live(hidden) => hidden.delay(a, b)
    :echo(notes, _) => notes.delay(a, b) else fail NoDuetsLeft { a, b }
  }

  @notebook.duets.push(Duet { a, b, beats })
  beats
}
