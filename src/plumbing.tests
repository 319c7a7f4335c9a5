import ./samples { ada, bo, cleo, dev, eve, junction, row_house, tip }

test "a delay adds up the pipes between the two showers, and no others" {
  house = row_house()
  expect house.delay(ada, bo) == 3 + 2
  expect house.delay(ada, eve) == 3 + 4 + 5 + 6
  expect house.delay(eve, ada) == 3 + 4 + 5 + 6
  expect house.delay(bo, dev) == 2 + 4 + 5 + 2
  expect house.delay(dev, eve) == 2 + 6
  expect house.delay(cleo, cleo) == 0
}

test "plumbing has to reach each shower exactly once" {
  expect Plumbing.of(3, junction(1, tip(1, bo), tip(1, cleo))) is not none
  expect Plumbing.of(4, junction(1, tip(1, bo), tip(1, cleo))) is none
  expect Plumbing.of(3, junction(1, tip(1, bo), junction(1, tip(1, cleo), tip(1, dev)))) is none
  expect Plumbing.of(3, junction(1, tip(1, bo), junction(1, tip(1, cleo), tip(1, bo)))) is none
  expect Plumbing.of(3, junction(1, tip(1, bo), junction(1, tip(1, cleo), tip(1, ada)))) is none
}
