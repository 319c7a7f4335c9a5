// Plumbing that several modules' tests share.
import ./plumbing { Beats, Pipe, Plumbing, Shower }

pub const ada: Shower = 0
pub const bo: Shower = 1
pub const cleo: Shower = 2
pub const dev: Shower = 3
pub const eve: Shower = 4

pub fn tip(beats: Beats, shower: Shower) -> Pipe { Pipe { beats, end: :shower(shower) } }

pub fn fork(beats: Beats, left: Pipe, right: Pipe) -> Pipe {
  Pipe { beats, end: :junction(left, right) }
}

// Ada --3--+--4--+--5--+--6-- Eve
//          2     1     2
//          Bo   Cleo  Dev
pub fn row_house() -> Plumbing {
  trunk = fork(3, tip(2, bo), fork(4, tip(1, cleo), fork(5, tip(2, dev), tip(6, eve))))
  Plumbing.of(5, trunk) else panic("the sample is a tree")
}
