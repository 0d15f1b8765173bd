import math { pi }
import random
import ../testing/figures { grams_in }
import ../testing/sheets { dish, marks, thin_lipped_caddy }
import ./clay { Shrinkage, Stock }
import ./clay_switch { with_clay }
import ./edits { with_value }
import ./giving_way { entry_that_gives_way }
import ./problem { Fault }
import ./profile { highest, widest }
import ./samples { Sample }

// A cylinder's sheet, up to the heading of its clay. What's added starts on line 8.
const up_to_clay =
  "[body]\nheight = 105 mm\nbase = 11 cm\nwall = 5 mm\n[rim]\nopening = 10 cm\n[clay]\n"

test "every sample can be made" {
  for sample in Sample.all {
    expect Plan(Sheet.read(sample.text)).sheet.title() == sample.title
  }
}

test "a potter's own clay gives the wet sizes and the weights" {
  // The 212.45 ml of fired clay is 414.9 ml wet. That weighs 788.4 g, and 10% more is 867.2 g.
  plan =
    Plan(Sheet.read("{up_to_clay}name = Ditch Blue\nshrinkage = 20%\ntrimming = 10%\npots = 3"))
  expect (plan.fired(:opening), plan.clay.wet(plan.fired(:opening))) == (10_000, 12_500)
  expect (plan.body_ball(), plan.lid_ball(), plan.order_weight(:metric).count) == (870, 0, 2610)
}

test "as they're written, an order's clay is just enough for its balls" (
  sample: Sample,
  stock: Stock,
  pots: PotCount,
  shown: Units,
) {
  plan = Plan { ..Plan(Sheet.read(with_clay(sample.text, stock))), pots }
  balls = grams_in(shown.weight(plan.body_ball())) + grams_in(shown.weight(plan.lid_ball()))
  expect (grams_in(plan.order_weight(shown).text()) - F64(pots) * balls).abs() < 0.001
}

test "a shrinkage that's written down overrides a stock clay's" {
  expect Plan(Sheet.read("{up_to_clay}shrinkage = 13.5%\nname = peat black")).clay
    == Clay { name: "Peat Black", shrinkage: 135, density: 1920 }
}

test "each stock clay is planned with its own figures" {
  (name, shrinkage, density) = each(
    ("Gritstone Raku", 70, 1980),
    ("Brickfield Red", 95, 1940),
    ("Harbor Buff", 120, 1900),
    ("Peat Black", 140, 1920),
    ("Moon Porcelain", 170, 1820),
  )
  clay = Plan(Sheet.read("{up_to_clay}name = {name}")).clay
  expect clay.name == name and clay.shrinkage == shrinkage and clay.density == density
}

test "every shrinkage is read as it's written" {
  for tenths in 0..=300 {
    expect Plan(Sheet.read("{up_to_clay}shrinkage = {tenths / 10}.{tenths % 10}%")).clay.shrinkage
      == tenths
  }
}

test "mistakes about the clay are marked" {
  expect marks(up_to_clay) == [(7, :missing)]
  expect marks("{up_to_clay}name = Ditch Blue") == [(8, :missing)]
  expect marks("{up_to_clay}shrinkage = {each("31%", "100%")}") == [(8, :size)]
  expect marks("{up_to_clay}shrinkage = {each("12", "-5%", "")}") == [(8, :unreadable)]
  expect marks("{up_to_clay}shrinkage = 9%\npots = 0\ncolor = red") == [(9, :size), (10, :unknown)]
}

test "leather hard can be up to the shrinkage, whichever is written first" (
  shrinkage: Shrinkage,
  drying: Shrinkage,
) {
  (limit, measured) =
    ("shrinkage = {F64(shrinkage) / 10.0}%", "leather hard = {F64(drying) / 10.0}%")
  (text, line) =
    each(("{up_to_clay}{limit}\n{measured}", 9), ("{up_to_clay}{measured}\n{limit}", 8))
  if drying <= shrinkage {
    expect Plan(Sheet.read(text)).clay.measured_drying == drying
  } else {
    expect marks(text) == [(line, :size)]
  }
}

test "leather hard is taken to the nearest tenth of a percent" {
  (written, drying) = each(("0%", 0), ("5.54%", 55), ("5.55 %", 56), ("12%", 120), ("12.04%", 120))
  text = "{up_to_clay}name = Harbor Buff\nLeather  Hard = {written}"
  expect Plan(Sheet.read(text)).clay.drying() == drying
}

test "a mistake in leather hard is marked at that line alone" {
  buff = "{up_to_clay}name = Harbor Buff\n"
  expect marks("{buff}leather hard = {each("12.1%", "31%")}") == [(9, :size)]
  expect marks("{buff}leather hard = {each("-1%", "5", "5 mm", "")}") == [(9, :unreadable)]
  expect marks("{buff}leather_hard = 5%") == [(9, :unknown)]
  expect marks("{buff}leather hard = 13%\npots = 0") == [(9, :size), (10, :size)]
}

test "leather hard isn't blamed for a shrinkage that's marked or missing" {
  name = each("", "name = Gritstone Raku")
  expect marks("{up_to_clay}shrinkage = 40%\nleather hard = {each(6, 9)}%\n{name}") == [(8, :size)]
  expect marks("{up_to_clay}name = Yard clay\nleather hard = 6%") == [(8, :missing)]
  expect marks("{up_to_clay}shrinkage = 40%\nleather hard = 6") == [(8, :size), (9, :unreadable)]
}

test "a line that can't be read isn't also reported by the lines that need it" {
  expect marks(Sample.jar.text.replace("opening = 70%", "opening 70%")) == [(22, :unreadable)]
}

test "the sample jar's lid needs a millimeter of play, and a millimeter of its ledge to spare" {
  expect marks(Sample.jar.text.replace("1.5 mm", each("1 mm", "4 mm"))).is_empty()
  expect marks(
    Sample.jar.text.replace(
      "1.5 mm",
      each("0 mm", "0.99 mm", "4.01 mm", "4.9 mm", "5 mm", "9.9 mm"),
    )
  ) == [(28, :mismatch)]
}

test "a flange with exactly a millimeter of play fits a rounded pot of any size" (extra: u16) {
  text = each(
    Sample.caddy.text.replace("neck = 9 mm", "neck = {each(0, 9)} mm"),
    Sample.jar.text.replace("1.5 mm", "1 mm\nflange = rim opening - 2 * ledge - 1 mm"),
  )
  line = Sheet.read(text).entry_for(:height)?.line else panic("a sample has a height")
  expect marks(with_value(text, line, "{F64(8000 + Int(extra)) / 100.0} mm")) == []
}

test "under a thin lip, a flange needs a millimeter of play and no more" {
  text = thin_lipped_caddy.replace("400 ml", "{each(300, 340, 350, 360, 370, 380, 390, 400)} ml")
  expect marks(text) == []
  expect marks(text.replace("opening - 1 mm", "opening - 0.99 mm")) == [(23, :mismatch)]
}

test "whatever numbers a sample is given, it's drawn or marked" (
  sample: Sample,
  changes: List<(u8, u16)>,
) {
  var lines: List<Text> = sample.text.lines().map(line => "{line}")
  for (pick, number) in changes[..min(changes.size, 3)] {
    at = Int(pick) % lines.size
    (name, some(_)) = lines[at].cut('=') else continue
    lines[at] = "{name}= {F64(number) / 10.0} mm"
  }

  plan = Plan(Sheet.read(lines.join("\n"))) catch problems {
    expect problems.all.all(problem => 1 <= problem.line <= lines.size)
    return
  }

  expect plan.capacity() >= 0 and plan.body_ball() > 0
  expect (plan.lid_ball() > 0) == plan.has(:lid_width)
}

test "a sample holds whatever it's asked to, to a thousandth" (sample: Sample, extra: u16) {
  asked = 200 + Int(extra) / 16
  entry = entry_that_gives_way(Sheet.read(sample.text)) else panic("a sample has a main size")
  plan = Plan(Sheet.read(with_value(sample.text, entry.line, "to hold {asked} ml")))
  expect asked * 1000 <= plan.capacity() <= asked * 1001
}

test "whichever line says “to hold”, the pot holds that or is marked" (
  sample: Sample,
  pick: u8,
  extra: u16,
) {
  asked = 1 + Int(extra) % 2000
  entries = Sheet.read(sample.text).measurements
  text = with_value(sample.text, entries[Int(pick) % entries.size].line, "to hold {asked} ml")
  match drawn(Sheet.read(text)) {
    some(plan) => expect asked * 1000 <= plan.capacity() <= asked * 1010
    none => expect marks(text).all(((line, _)) => entries.any(entry => entry.line == line))
  }
}

test "a wall that keeps the carafe from its capacity is marked" {
  expect marks(Sample.carafe.text.replace("5.5 mm", "35% of height"))
    == [(10, :capacity), (15, :wall)]
}

test "whatever a sample's wall follows, it's marked if it puts the capacity out of reach" (
  percent: u8,
) {
  text = each(Sample.jar, Sample.bowl, Sample.caddy, Sample.carafe).text
  line = Sheet.read(text).entry_for(:wall)?.line else panic("a sample has a wall")
  found = marks(with_value(text, line, "{percent}% of {each("height", "base", "rim opening")}"))
  expect found.has((line, :wall)) or found.all(((_, fault)) => fault is not :capacity)
}

test "any size that a sample was made with can be found again from its capacity" {
  text = Sample.beaker.text + "neck = 1 cm\n[body]\nbelly = 9 cm\nfloor = 6 mm"
  before = Plan(Sheet.read(text))
  measure = each(Measure.height, :base, :belly, :wall, :floor, :opening, :neck)
  line = before.sheet.entry_for(measure)?.line else panic("the sheet gives it")
  after = Plan(Sheet.read(with_value(text, line, "to hold {F64(before.capacity()) / 1000.0} ml")))
  expect after.fired(measure) == before.fired(measure)
}

type Name = ash | birch | cedar | elm | fir | oak

// Each name is a millimeter more than all that it's linked to. They start on line 10.
fn linked_sheet(links: [(Name, Name)]) -> Text {
  lines = Name.all.map(name => {
    "{name.name} = 1 mm"
      + links.filter(link => link.0 == name).map(link => " + {link.1.name}").join("")
  })

  "{up_to_clay}shrinkage = 10%\n[rim]\n{lines.join("\n")}"
}

fn leads_back(links: [(Name, Name)], start: Name) -> Bool {
  var reached = List<Name>()
  for _ in Name.all {
    reached = links.filter(link => link.0 == start or reached.has(link.0)).map(link => link.1)
  }

  reached.has(start)
}

fn added_up(links: [(Name, Name)], name: Name) -> Length {
  100 + links.filter(link => link.0 == name).sum(link => added_up(links, link.1))
}

type Links = List<(Name, Name)> where it.size <= 12

test "however lines are linked, just the circles are marked, or else each has its sum" (
  links: Links,
) {
  text = linked_sheet(links)
  circular = Name.all.filter(name => leads_back(links, name))
  expect marks(text) == circular.map(name => (10 + Int(name), Fault.circular))

  plan = drawn(Sheet.read(text)) else return
  for name in Name.all {
    entry = plan.sheet.entry_at(10 + Int(name)) else panic("each name has a line")
    expect plan.figure_for(entry) == Figure.length(added_up(links, name))
  }
}

test "a circle through a line with an unknown name is marked at that name" {
  expect marks("{up_to_clay}shrinkage = 10%\n[rim]\nash = elm\nelm = ash + oak") == [(11, :unknown)]
}

test "a dish's ball has the whole disc that its foot is cut from" {
  text = "{dish}[foot]\nwidth = {each(20, 12)} cm\nheight = 1 cm\nring = 5 mm\n"
  plan = Plan(Sheet.read(text))
  expect plan.body_ball() == 2020 and plan.capacity() / 1000 == 992
  expect Plan(Sheet.read("{dish}floor = 15 mm")).body_ball() == 2020
  expect Plan(Sheet.read("{text}[clay]\ntrimming = 0%")).body_ball() == 1620
}

// The milliliters in a cylinder whose sizes are in millimeters.
fn cylinder_ml(width: Int, height: Int) -> F64 { pi * F64(width * width * height) / 4000.0 }

test "whatever its foot, a ball is the clay in the pot as it's thrown" (
  stock: Stock,
  wider: u8,
  taller: u8,
  inset: u8,
  lift: u8,
) {
  (foot_width, foot_height, depth) = (20 + Int(wider), 1 + Int(lift), 10 + Int(taller))
  (base, height) = (foot_width + Int(inset), foot_height + 5 + depth)
  plan = Plan(Sheet.read("""
    [clay]
    name = {stock.title}
    trimming = 0%
    [body]
    height = {height} mm
    base = {base} mm
    wall = 5 mm
    [foot]
    width = {foot_width} mm
    height = {foot_height} mm
    [rim]
    opening = base - 10 mm
    """))

  fired_ml = cylinder_ml(base, height) - cylinder_ml(base - 10, depth)
  grams = fired_ml / (1.0 - F64(stock.shrinkage) / 1000.0).powi(3) * F64(stock.density) / 1000.0

  // A volume is counted in whole cubic millimeters, which weigh up to 0.004 g when they're wet.
  expect -0.004 < F64(plan.body_ball()) - grams < 10.1
}

// Whether a point is in the clay, going by how often the outline crosses the level beyond it.
fn is_in_clay(rings: [Ring], height: F64, width: F64) -> Bool {
  var is_in = false
  for at in 1..rings.size {
    (from, to) = (rings[at - 1], rings[at])
    if (F64(from.height) < height) == (F64(to.height) < height) { continue }
    along = (height - F64(from.height)) / F64(to.height - from.height)
    if F64(from.width) + along * F64(to.width - from.width) > width { is_in = not is_in }
  }

  is_in
}

test "each point of the thrown clay is either kept or shaded, and no other point is" (seed: u64) {
  var dice = random.new(seed)
  (ring, lift, shrinkage) = (1 + dice.below(30), 1 + dice.below(60), dice.below(31))
  width = 2 * ring + 20 + dice.below(100)
  plan = Plan(Sheet.read("""
    [clay]
    shrinkage = {shrinkage}%
    leather hard = {dice.below(shrinkage + 1)}%
    [body]
    height = {lift + 40 + dice.below(100)} mm
    base = {width + each(0, 1) * dice.below(80)} mm
    belly = {40 + dice.below(260)} mm
    wall = 5 mm
    [foot]
    width = {width} mm
    height = {lift} mm
    ring = {ring} mm
    [rim]
    opening = {30 + dice.below(200)} mm
    """))

  uncut = Stage.trimming.profile(plan.design.pot.thrown_section(), plan.clay)
  shaded = plan.design.pot.offcuts().map(rings => Stage.trimming.profile(rings, plan.clay))
  pieces = shaded + [plan.outline(:trimming)]
  for _ in 0..200 {
    (up, across) =
      (dice.float().powi(2) * F64(highest(uncut)), dice.float() * F64(widest(uncut) + 500))
    expected = if is_in_clay(uncut, up, across) { 1 } else { 0 }
    expect pieces.count(rings => is_in_clay(rings, up, across)) == expected
  }

  // That's the wet outline less what it has lost, give or take their rounding.
  left = 1.0 - F64(plan.clay.drying()) / 1000.0
  for at, wet in plan.outline(:throwing) {
    expect (F64(wet.width) * left - F64(uncut[at].width)).abs() <= 1.0
    expect (F64(wet.height) * left - F64(uncut[at].height)).abs() <= 1.0
  }
}
