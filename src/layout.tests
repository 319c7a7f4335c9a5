import ./samples { bo, cleo, dev, eve, junction, near_miss, row_house, tip }

fn house(trunk: Pipe) -> Plumbing { Plumbing.of(5, trunk) else panic("it's a tree") }

test "the order of a junction's branches makes no difference" {
  mirrored =
    junction(3, junction(4, junction(5, tip(6, eve), tip(2, dev)), tip(1, cleo)), tip(2, bo))
  expect first_difference(house(mirrored), row_house()) is none
}

test "a difference is found even if the first shower can't hear it" {
  expect first_difference(near_miss(), row_house()) == (dev, eve)
}
