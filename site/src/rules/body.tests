import random
import ../testing/shapes { distance, distance_to, sizes_from_mm }
import ./checks { conflicts }
import ./profile { highest, lowest, widest }

test "a cylinder holds πr²h, and its clay is the difference of two" {
  body = Body(sizes_from_mm([(:height, 105), (:base, 110), (:wall, 5), (:opening, 100)]))
  expect body.capacity() == 785_398
  expect volume(body.section()) == 212_450
}

test "a pot with a gallery is filled only to its seat, and a foot lifts its floor" {
  body = Body(sizes_from_mm([
    (:height, 125), (:base, 110), (:wall, 5), (:opening, 100), (:seat, 10), (:foot_width, 90),
    (:foot_height, 10),
  ]))
  expect body.capacity() == 785_398
  expect body.section()[1..3] == [Ring { height: 0, width: 8000 }, Ring { height: 0, width: 9000 }]
}

test "a wall that leans keeps its thickness, measured square to its surface" {
  // This cone leans at 45 degrees up to its lip, which is upright for 2.08 mm. A level cut through
  // it is √2 times 5 mm, rounded up.
  var sizes = sizes_from_mm([(:base, 60), (:wall, 5), (:opening, 250), (:curve, 0)])
  sizes.given[:height] = 10_208
  leaning = Body(sizes).levels.filter(level => level.height <= 10_000)
  expect leaning.size > 50 and leaning.all(level => level.outside - level.inside == 1415)
}

test "the section has the sizes that were asked for" (height: u8, belly: u8, opening: u8) {
  sizes = sizes_from_mm([
    (:height, 40 + Int(height)),
    (:base, 50),
    (:belly, 300 + Int(belly)),
    (:wall, 4),
    (:opening, 20 + Int(opening)),
    (:ledge, 3),
    (:seat, 6),
  ])
  body = Body(sizes)
  expect highest(body.section()) == sizes.get(:height)
  expect widest(body.section()) == sizes.get(:belly)
  expect body.section().has(Ring { height: sizes.get(:height), width: sizes.get(:opening) })
  expect body.hollow().last()
    == Ring { height: sizes.get(:height) - 600, width: sizes.get(:opening) - 600 }
  expect body.capacity() == rough_capacity(sizes)
}

test "a wall that meets itself at a waist is refused" {
  sizes = sizes_from_mm([(:height, 100), (:base, 90), (:belly, 30), (:wall, 16), (:opening, 60)])
  expect Body(sizes) fails Flaw { measure: :wall, fault: :wall, .. }
}

// The section's outside from the base to the rim, and its inside from the rim to the floor.
fn faces(sizes: Sizes) -> (List<Ring>, List<Ring>) {
  rings = Body(sizes).section()
  rim = rings.find(Ring { height: sizes.get(:height), width: sizes.get(:opening) })
    else panic("it has a rim")
  (rings[if sizes.has(:foot_width) { 4 } else { 0 }..rim], rings[rim..])
}

fn thinnest(sizes: Sizes) -> F64 {
  (outside, inside) = faces(sizes)
  distance(outside, inside)
}

fn curved(sizes: [(Measure, Int)], percent: Int) -> Sizes {
  var made = sizes_from_mm(sizes)
  made.given[:curve] = 10 * percent
  made
}

// A pot of any proportions, which may not be one that can be made.
fn any_pot(seed: u64, largest: Length, thickest: Length) -> Sizes {
  var dice = random.new(seed)
  var given = Map<Measure, Int>()
  for measure in Measure.all.filter(it => it.section is :body | :rim and it is not :belly_height) {
    if not measure.is_required() and dice.below(2) == 0 { continue }
    given[measure] = match measure.sort {
      :size => 2000 + dice.below(largest - 2000)
      :thickness => 100 + dice.below(thickest - 99)
      :extra => dice.below(1500)
      :share => 100 * dice.below(11)
    }
  }

  if given.has(:belly) { given[:belly_height] = dice.below(given[:height]) }
  if dice.below(2) == 0 {
    given[:foot_width] = given[:base]
    given[:foot_height] = 1 + dice.below(1000)
  }

  Sizes { given }
}

test "a flat shoulder, a round jar and a plate keep their thickness up to the lip" {
  expect thinnest(
    curved(
      [(:height, 80), (:base, 80), (:belly, 180), (:belly_height, 60), (:wall, 5), (:opening, 30)],
      100,
    )
  ) == 500.0
  expect thinnest(
    curved([(:height, 150), (:base, 70), (:belly, 160), (:wall, 5), (:opening, 50)], 100)
  ) == 500.0
  expect thinnest(curved([(:height, 25), (:base, 140), (:wall, 6), (:opening, 260)], 0)) == 600.0
}

test "a wall that flares doesn't undercut its gallery" {
  expect thinnest(
    curved([(:height, 60), (:base, 80), (:wall, 5), (:opening, 220), (:ledge, 5), (:seat, 7)], 0)
  ) == 500.0
}

test "a flat rim that just has room above a waist is accepted" {
  var sizes = curved([(:height, 300), (:base, 200), (:belly, 60), (:wall, 6), (:opening, 400)], 80)
  sizes.given[:belly_height] = 30_000 - 600 - each(1, 8, 50)
  expect thinnest(sizes) == 600.0
}

test "a wall that has no room under its lip is refused, though it's wide on the level" {
  var sizes = curved(
    [(:height, 80), (:base, 60), (:belly, 40), (:belly_height, 78), (:wall, 5), (:opening, 150)],
    0,
  )
  expect Body(sizes) fails Flaw { measure: :wall, fault: :wall, .. }
  sizes.given[:lip] = 300
  expect Body(sizes) fails Flaw { measure: :lip, fault: :wall, .. }
  sizes.given[:lip] = 150
  expect thinnest(sizes) == 150.0
}

test "a belly that's beside the floor has its full width" {
  sizes = curved(
    [
      (:height, 80), (:base, 80), (:belly, 150), (:belly_height, 7), (:wall, 5), (:floor, 20),
      (:opening, 80),
    ],
    0,
  )
  expect widest(Body(sizes).section()) == 15_000
}

test "a pot of any shape has the wall that was asked for" (seed: u64) {
  (largest, thickest) = each((6000, 400), (30_000, 1000), (200_000, 100), (200_000, 3000))
  sizes = any_pot(seed, largest, thickest)
  if not has_room(sizes) { return }

  (wall, lip) = (F64(sizes.get(:wall)), F64(sizes.get(:lip)))
  expect thinnest(sizes) >= min(wall, lip) - 1e-9
  expect lowest(Body(sizes).hollow()) == sizes.get(:foot_height) + sizes.get(:floor)

  // The lower half is clear of the lip and the ledge.
  middle = (sizes.floor_height() + sizes.seat_height()) / 2
  (outside, inside) = faces(sizes)
  lower =
    inside.filter(ring => ring.height < middle).map(ring => distance_to(outside, ring)).sorted()
  expect wall - 1e-9 <= lower[0]

  // Its rings give way where it curves inward, by an amount that grows with their spacing.
  expect lower[lower.size / 2] <= wall + F64(largest) / 1000.0
  expect lower[lower.size - 1] <= wall + F64(largest) / 100.0
}

// Whether a pot is wide enough for its wall, and has its belly out of the way of its lip.
fn has_room(sizes: Sizes) -> Bool {
  widths = [sizes.get(:base), sizes.given.get(:belly) else sizes.get(:base), sizes.get(:opening)]
  clay = max(sizes.get(:wall), sizes.get(:lip)) + sizes.get(:ledge)
  conflicts(sizes).is_empty()
    and widths.all(width => width > 2 * clay)
    and sizes.seat_height() - (sizes.given.get(:belly_height) else sizes.get(:foot_height))
      > sizes.get(:lip)
}
