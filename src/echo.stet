// Finds Ada's next duet, by running her method on singers who only repeat the player's notes.
import ./method
import ./notebook { Duet, Notebook }
import ./plumbing { Plumbing, Shower, ShowerCount }
import ./singers { Singers }

type Echo { notes: Notebook, showers: ShowerCount, unasked: List<Duet> }

data NotInNotes { a: Shower, b: Shower }

fn Echo.new(notes: Notebook, showers: ShowerCount) -> Echo {
  Echo { notes, showers, unasked: notes.duets }
}

Echo is Singers {
  fn showers(self) -> ShowerCount { @showers }

  spec fn is_true_of(self, building: Plumbing) -> Bool {
    building.showers == @showers and @notes.is_true_of(building)
  }

  spec fn duets_promised(self) -> Int { 0 }

  fn sing(edit self, a: Shower, b: Shower) -> Int fails NotInNotes {
    beats = @notes.delay(a, b) else fail NotInNotes { a, b }
    @unasked.retain(duet => not duet.is_between(a, b))
    beats
  }
}

// The duet that Ada's method asks for next, or none unless the notes hold just its first ones. They
// do if it has asked for them all when it comes to one that they lack.
pub fn adas_next_duet(notes: Notebook, showers: ShowerCount) -> (Shower, Shower)? {
  var echo = Echo(notes, showers)
  _ = method.solve(edit echo) catch NotInNotes { a, b } {
    if echo.unasked.is_empty() { return (a, b) }
  }

  none
}
