import random
import sim
import ../testing/shapes { distance, distance_to, sizes_from_mm }
import ./measures { Measure }
import ./profile { highest, lowest, rounded, volume, widest }

// A cylinder with an opening of 100 mm, and some other sizes in millimeters.
fn cylinder_sizes(others: [(Measure, Int)]) -> Sizes {
  plain: List<(Measure, Int)> = [(:height, 105), (:base, 110), (:wall, 5), (:opening, 100)]
  sizes_from_mm(plain + others)
}

fn cylinder_pot(others: [(Measure, Int)]) -> Pot { Pot(cylinder_sizes(others)) }

fn blamed(others: [(Measure, Int)]) -> List<Measure> { flawed(cylinder_sizes(others)) }

fn flawed(sizes: Sizes) -> List<Measure> {
  _ = Pot(sizes) catch flaws { return flaws.all.map(flaw => flaw.measure) }
  []
}

test "a flat lid is a disk" {
  expect volume(cylinder_pot([(:ledge, 5), (:seat, 6), (:lid_width, 99)]).lid_section()) == 38_488
  expect cylinder_pot([]).lid_section().is_empty()
}

test "a lid has its flange, its dome and its knob" {
  rings = cylinder_pot([(:lid_width, 112), (:flange, 98), (:dome, 10), (:knob, 25)]).lid_section()
  expect (lowest(rings), highest(rings), widest(rings)) == (-1000, 3300, 11_200)
  expect rings.has(Ring { height: -1000, width: 9800 })
}

test "a lid has to rest on the ledge, inside the opening" {
  expect blamed([(:ledge, 5), (:seat, 6), (:lid_width, each(96, 99))]).is_empty()
  expect blamed([(:ledge, 5), (:seat, 6), (:lid_width, each(90, 91, 95, 100, 101))]) == [:lid_width]
}

test "a flange has to have play, and still keep its lid on the rim" {
  expect blamed([(:lid_width, 112), (:flange, each(90, 99))]).is_empty()
  expect blamed([(:lid_width, 112), (:flange, each(40, 88, 89, 100))]) == [:flange]
}

test "either a gallery or a flange is enough to hold a lid" {
  expect blamed([(:ledge, 5), (:seat, 6), (:lid_width, 93), (:flange, 89)]).is_empty()
  expect blamed([(:ledge, 5), (:seat, 6), (:lid_width, 96), (:flange, 40)]).is_empty()
  expect blamed([(:ledge, 5), (:seat, 6), (:lid_width, 92), (:flange, each(88, 89))])
    == [:lid_width]
}

// Lengths on both sides of each limit on a lid's fit.
const spares = [-1, 0, 1, 99, 100, 101, 299, 300, 301, 400]

test "a lid is accepted just when it has a millimeter of play and of overlap" (wider: u16) {
  (has_gallery, has_flange) = each((true, false), (false, true), (true, true))
  (lid_play, flange_play) = (sim.one_of(spares), sim.one_of(spares))
  (throat, ledge) = (3000 + Int(wider), if has_gallery { sim.one_of([199, 200, 300]) } else { 0 })
  opening = throat + 2 * ledge
  width = if has_gallery { opening - lid_play } else { throat + sim.one_of(spares) }
  given: List<(Measure, Int)> = [
    (:height, 10_000),
    (:base, opening + 1000),
    (:wall, 500),
    (:opening, opening),
    (:ledge, ledge),
    (:seat, if has_gallery { 700 } else { 0 }),
    (:lid_width, width),
    (:flange, if has_flange { throat - flange_play } else { 0 }),
  ]

  var plays = List<(Measure, Length)>()
  if has_gallery { plays.push((:lid_width, lid_play)) }
  if has_flange { plays.push((:flange, flange_play)) }
  tight = plays.filter(it => it.1 < 100).map(it => it.0)
  stays_on = plays.any(it => width - it.1 - throat >= 200)

  found = flawed(Sizes { given: Map.of(given, pair => pair) })
  if width <= throat {
    expect found == [:lid_width]
  } else if not tight.is_empty() or stays_on {
    expect found == tight
  } else {
    expect found == [plays[0].0]
  }
}

// A pot with a shoulder of any shape, or none, whose flange has exactly a millimeter of play.
fn any_flanged_pot(seed: u64) -> Sizes {
  var dice = random.new(seed)
  (wall, throat) = (200 + dice.below(1000), 3000 + dice.below(12_000))
  (lip, height) = (100 + dice.below(wall), 8000 + dice.below(12_000))
  ledge = [0, 0, (wall - lip).abs(), dice.below(800)][dice.below(4)]
  rim = throat + 2 * ledge + 2 * lip
  given: List<(Measure, Int)> = [
    (:height, height),
    (:base, rim),
    (:belly, rim + dice.below([1, 1000, 12_000, 12_000][dice.below(4)])),
    (:belly_height, height * (30 + dice.below(45)) / 100),
    (:curve, 50 * dice.below(21)),
    (:wall, wall),
    (:lip, lip),
    (:neck, dice.below([1, 1, 1500][dice.below(3)])),
    (:opening, throat + 2 * ledge),
    (:ledge, ledge),
    (:lid_width, rim + 500),
    (:flange, throat - 100),
  ]
  Sizes { given: Map.of(given, pair => pair) }
}

// Whether the pot would be as wide as its mouth to well below its flange, if nothing were rounded.
// Toward the mouth, the wall eases into the lip's thickness and grows its ledge.
fn only_widens(sizes: Sizes) -> Bool {
  (wall, lip, ledge) = (F64(sizes.get(:wall)), F64(sizes.get(:lip)), F64(sizes.get(:ledge)))
  taper = min(wall + 1.2 * (lip + ledge), F64(sizes.depth()) / 2.0)

  // A ring's sizes have to be whole, so these are scaled up a thousand times.
  outside =
    Body(sizes).levels.map(it => Ring { height: 1000 * it.height, width: 1000 * it.outside })
  for down in 0..=2 * sizes.get(:wall) + 500 by 5 {
    along = min(F64(down) / taper, 1.0)
    eased = 3.0 * along.powi(2) - 2.0 * along.powi(3)
    behind_ledge = F64(sizes.throat()) + 2.0 * ledge * (1.0 - eased)
    face = Ring {
      height: 1000 * (sizes.get(:height) - down),
      width: rounded(1000.0 * behind_ledge),
    }

    if distance_to(outside, face) / 1000.0 + 0.001 < lip + (wall - lip) * eased { return false }
  }

  true
}

test "a millimeter of play is enough in any pot that only widens below its mouth" (seed: u64) {
  sizes = any_flanged_pot(seed)
  if only_widens(sizes) { expect flawed(sizes) == [] }

  var tighter = copy sizes
  tighter.given[:flange] += 1
  expect flawed(tighter) == [:flange]
}

test "a lid that nothing holds has to reach past the middle of the lip" {
  expect blamed([(:lid_width, each(106, 110, 150))]).is_empty()
  expect blamed([(:lid_width, each(101, 105))]) == [:lid_width]
}

test "a flange has to clear the wall at its very tip" {
  // This cone is just under 276 mm wide inside at the tip, and 278 mm at the next ring up.
  cone: List<(Measure, Int)> = [
    (:height, 102), (:opening, 300), (:curve, 0), (:lid_width, 330), (:lid_thickness, 6),
  ]
  expect blamed(cone + [(Measure.flange, 274)]).is_empty()
  expect blamed(cone + [(Measure.flange, each(275, 277))]) == [:flange]

  // It's the tip that stops the lid from sliding, too.
  expect blamed(cone + [(Measure.flange, 274), (Measure.lid_width, 304)]).is_empty()
  expect blamed(cone + [(Measure.flange, 274), (Measure.lid_width, 303)]) == [:flange]
}

// The least thickness of a lid's dome, as it's drawn.
fn thinnest_of_dome(pot: Pot) -> F64 {
  rings = pot.lid_section()
  edge =
    rings.find(Ring { height: 0, width: pot.sizes.get(:lid_width) }) else panic("it has an edge")
  distance(rings[..edge], rings[edge + 1..])
}

test "a tall dome on a narrow ledge keeps its thickness" {
  expect thinnest_of_dome(cylinder_pot([(:ledge, 2), (:seat, 6), (:lid_width, 99), (:dome, 40)]))
    >= 500.0
}

// A cylinder with a lid that has just enough play in its gallery, and is otherwise of any
// proportions.
fn any_lid(seed: u64, largest: Length) -> Sizes {
  var dice = random.new(seed)
  (throat, ledge) = (1000 + dice.below(largest), 200 + dice.below(1301))
  (width, thickness) = (throat + 2 * ledge - 100, 100 + dice.below(min(largest / 4, 2900)))
  var given: List<(Measure, Int)> = [
    (:height, 20_000),
    (:base, width + 1100),
    (:wall, 500),
    (:opening, width + 100),
    (:ledge, ledge),
    (:seat, 600),
    (:lid_width, width),
    (:lid_thickness, thickness),
    (:dome, dice.below([100, width / 2, 2 * width][dice.below(3)])),
  ]
  if dice.below(2) == 0 { given.push((:knob, dice.below(width))) }
  if dice.below(2) == 0 and throat - 100 > 2 * thickness {
    given.push((:flange, throat - 100 - dice.below(throat - 100 - 2 * thickness)))
  }

  Sizes { given: Map.of(given, pair => pair) }
}

test "a lid of any shape is accepted, and has the thickness that was asked for" (seed: u64) {
  sizes = any_lid(seed, largest: each(2000, 15_000, 95_000))
  thickness = F64(sizes.get(:lid_thickness))
  expect thinnest_of_dome(Pot(sizes)) >= thickness - 1e-9

  // A knob is solid. Without one, the most is at a slope of 45 degrees.
  if sizes.has(:knob) { return }
  top = lid.top(sizes)
  expect lid.underside(sizes).all(ring => distance_to(top, ring) <= 1.5 * thickness)
}

test "the thinnest lid keeps its millimeter, however steep its dome is" {
  thin: List<(Measure, Int)> = [(:ledge, 2), (:seat, 6), (:lid_width, 99), (:lid_thickness, 1)]
  pot = cylinder_pot(thin + [(Measure.dome, each(0, 10, 30, 100)), (Measure.knob, each(0, 20))])
  expect thinnest_of_dome(pot) >= 100.0
}

test "a flange or a knob that has no room is blamed" {
  expect blamed([(:lid_width, 112), (:flange, each(10, 101))]) == [:flange]
  expect blamed([(:lid_width, 112), (:flange, 98), (:height, 14)]) == [:flange]
  expect blamed([(:lid_width, 112), (:flange, 99), (:base, 40), (:curve, 0)]) == [:flange]
  expect blamed([(:lid_width, 112), (:knob, 112)]) == [:knob]
}

test "each conflict is blamed on the measurement that causes it" {
  expect blamed([(:height, 20), (:floor, 20)]) == [:floor]
  expect blamed([(:seat, 100)]) == [:seat]
  expect blamed([(:neck, 100)]) == [:neck]
  expect blamed([(:belly, 130), (:belly_height, 105)]) == [:belly_height]
  expect blamed([(:belly_height, 50)]) == [:belly_height]
  expect blamed([(:foot_width, 90), (:foot_height, 105)]) == [:foot_height]
  expect blamed([(:foot_width, 40), (:foot_height, 5), (:foot_ring, 20)]) == [:foot_ring]
  expect blamed([(:foot_width, 111), (:foot_height, 5), (:ledge, 50)]) == [:foot_width, :ledge]
}
