import ./units { cm }

test "a wet size is the fired one divided by what's left, and not the shrinkage added on" {
  expect Clay { name: "Test", shrinkage: 200 }.wet(10 * cm) == 12_500
  expect Clay { name: "Test", shrinkage: 120 }.wet(12 * cm) == 13_636
  expect Clay { name: "Test", shrinkage: 0 }.wet(12 * cm) == 12 * cm
}

test "a leather-hard size is the wet one less what has been lost by then" {
  (measured, foot) = each((0, 7955), (60, 7477), (120, 7000))
  expect Clay { name: "Test", shrinkage: 120, measured_drying: measured }.leather_hard(7 * cm)
    == Drawn(foot)
}

test "the loss at leather hard is estimated as 40% of the shrinkage, to a tenth of a percent" {
  (shrinkage, estimate) = each((0, 0), (120, 48), (121, 48), (122, 49), (135, 54), (300, 120))
  expect Clay { name: "Test", shrinkage }.drying() == estimate
}

test "a ball allows for shrinkage in all three directions, and for trimming" {
  // 100 ml is 195.3 ml when wet, which weighs 390.6 g, and 10% more is 429.7 g.
  clay = Clay { name: "Test", shrinkage: 200, density: 2000, trimming: 100 }
  expect clay.ball_weight(100 * ml) == 430
}

test "half a liter of clay is a ball nearly ten centimeters wide" {
  expect Clay { name: "Test", shrinkage: 0, density: 2000 }.ball_width(1000) == 9847
}

expect Stock.named("moon porcelain") == Stock.porcelain
expect Stock.named("Moon") is none
