import ./samples { bo, cleo, dev, eve, fork, row_house, tip }

fn house(trunk: Pipe) -> Plumbing { Plumbing.of(5, trunk) else panic("it's a tree") }

test "the order of a junction's branches makes no difference" {
  mirrored = fork(3, fork(4, fork(5, tip(6, eve), tip(2, dev)), tip(1, cleo)), tip(2, bo))
  expect first_difference(house(mirrored), row_house()) is none
}

test "a difference is found even if the first shower can't hear it" {
  shifted = fork(3, tip(2, bo), fork(4, tip(1, cleo), fork(6, tip(1, dev), tip(5, eve))))
  expect first_difference(house(shifted), row_house()) == (dev, eve)
}
