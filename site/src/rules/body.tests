import ./measures { Measure }
import ./profile { highest, widest }

pub fn in_mm(sizes: [(Measure, Int)]) -> Sizes {
  Sizes { given: Map.of(sizes, ((measure, size)) => (measure, size * units.mm)) }
}

test "a cylinder holds πr²h, and its clay is the difference of two" {
  body = Body(in_mm([(:height, 105), (:base, 110), (:wall, 5), (:opening, 100)]))
  expect body.capacity() == 785_398
  expect volume(body.section()) == 212_450
}

test "a pot with a gallery is filled only to its seat, and a foot lifts its floor" {
  body = Body(in_mm([
    (:height, 125), (:base, 110), (:wall, 5), (:opening, 100), (:seat, 10), (:foot_width, 90),
    (:foot_height, 10),
  ]))
  expect body.capacity() == 785_398
  expect body.section()[1..3] == [Ring { height: 0, width: 8000 }, Ring { height: 0, width: 9000 }]
}

test "a wall that leans keeps its thickness, measured square to its surface" {
  // This cone leans at 45 degrees, so a level cut through it is √2 times 5 mm.
  body = Body(in_mm([(:height, 100), (:base, 60), (:wall, 5), (:opening, 250), (:curve, 0)]))
  level = body.levels[body.levels.size / 2]
  expect level.outside - level.inside == 1414
}

test "the section has the sizes that were asked for" (height: u8, belly: u8, opening: u8) {
  sizes = in_mm([
    (:height, 40 + Int(height)),
    (:base, 50),
    (:belly, 300 + Int(belly)),
    (:wall, 4),
    (:opening, 20 + Int(opening)),
    (:ledge, 3),
    (:seat, 6),
  ])
  body = Body(sizes)
  expect highest(body.section()) == sizes.get(:height)
  expect widest(body.section()) == sizes.get(:belly)
  expect body.section().has(Ring { height: sizes.get(:height), width: sizes.get(:opening) })
  expect body.hollow().last()
    == Ring { height: sizes.get(:height) - 600, width: sizes.get(:opening) - 600 }
  expect body.capacity() == rough_capacity(sizes)
}

test "a wall that meets itself at a waist is refused" {
  sizes = in_mm([(:height, 100), (:base, 90), (:belly, 30), (:wall, 16), (:opening, 60)])
  expect Body(sizes) fails Flaw { measure: :wall, fault: :wall, .. }
}
