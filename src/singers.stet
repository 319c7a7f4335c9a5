// What Ada's method needs of the neighbors. It can learn nothing from them except by `sing`.
import ./plumbing { Plumbing, Shower, ShowerCount, path_beats }

pub trait Singers {
  type Failure

  showers(self) -> ShowerCount

  // Whether they may be singing through this building's pipes.
  spec is_true_of(self, building: Plumbing) -> Bool
    claim if result { building.showers == @showers() }

  // How many more duets they're sure to sing, whichever are asked for.
  spec duets_promised(self) -> Int

  // Returns how many beats a note takes between two showers.
  sing(edit self, a: Shower, b: Shower) -> Int fails Self.Failure
    require a != b, a < @showers(), b < @showers()
    claim sound_alike(self, old self)
    claim @duets_promised() >= old @duets_promised() - 1
    claim if fails { old @duets_promised() <= 0 }
    claim every building: Plumbing {
      if succeeds and @is_true_of(building) { result == path_beats(building.trunk, a, b) }
    }
}

pub spec fn sound_alike<S: Singers>(one: S, other: S) -> Bool {
  one.showers() == other.showers()
    and every building: Plumbing { one.is_true_of(building) == other.is_true_of(building) }
}
