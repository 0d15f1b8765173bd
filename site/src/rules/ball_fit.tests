import random
import ../testing/sheets { changed_lines, cup, thin_lipped_caddy }
import ./clay { Stock }
import ./clay_switch { with_clay }
import ./plan { Plan }
import ./samples { Sample }
import ./sheet { lines_of }
import ./units { cm, mm }

fn fitted_plan(text: Str, grams: Int) -> Plan? {
  Plan(Sheet.read(try with_ball(text, grams, :metric)))
}

test "the cup is as tall as its ball allows" {
  // A fired milliliter takes 3.4851 g. The cup is solid for 13 mm, which is 82.702 ml, and each
  // millimeter above that adds 1.33518 ml.
  (grams, ball, height) = each(
    (600, 600, 8000),
    (609, 600, 8000),
    (1200, 1200, 20_894),
    (453, 450, 4776),
    (290, 290, 1338),
  )
  expect fitted_plan(cup, grams).map(it => (it.body_ball(), it.fired(:height))) == (ball, height)
}

test "the cup can't use less than its solid base, or grow past 2 m" {
  expect with_ball(cup, each(0, 9, 200, 289, 9550, 20_000, Int.max_value()), :metric) is none
  expect fitted_plan(cup, 9540)?.fired(:height) == 200 * cm
}

test "a sheet with a marked line isn't fitted, even if a fit would mend it" {
  (from, to) = each(("wall = 5 mm", "wall = 0.5 mm"), ("10 cm", "300 cm"))
  expect with_ball(cup.replace(from, to), 600, :metric) is none
}

test "a fitted size is written in the units that are shown, and keeps its note" {
  text = cup.replace("10 cm", "to hold 400 ml  # Stack two high.")
  (units, size) = each((Units.metric, "8.0 cm"), (Units.imperial, "3.1496 in"))
  expect with_ball(text, 600, units) == text.replace("to hold 400 ml", size)
}

test "a lid that follows nothing holds the jar to the few sizes that it fits" {
  text = Sample.jar.text.replace("rim opening - play", "78 mm")

  // The lid needs an opening from 79 to 82 mm, and those jars take 740 and 800 g.
  for grams in 700..=840 by 10 {
    expect (fitted_plan(text, grams) is not none) == (740 <= grams <= 800)
  }

  expect fitted_plan(text, 800)?.fired(:opening) == 82 * mm
}

test "a flange with exactly a millimeter of play doesn't stop a fit" {
  (grams, height) = each((600, "10.2 cm"), (650, "10.6 cm"))
  expect fitted_plan(thin_lipped_caddy, grams).map(it => Units.metric.length(it.fired(:height)))
    == height
}

test "a size that takes clay away is made as small as the ball allows" {
  text = cup.replace("10 cm", "20 cm - cut\ncut = to hold 400 ml")
  expect with_ball(text, 600, :metric) == text.replace("to hold 400 ml", "12.0 cm")
}

// The ball is that of a pot of a random size, so there has to be a fit. The sizes around the one
// that's found are then all tried, without any search.
test "any ball that a sample can have is fitted on one line, and no neighbor uses more clay" (
  sample: Sample,
  stock: Stock,
  units: Units,
  seed: u64,
) {
  set_time_limit(120s)
  var rng = random.new(seed)
  text = with_clay(sample.text, stock)
  entry = entry_that_gives_way(Sheet.read(text)) else panic("a sample has a size that gives way")
  other = Plan(Sheet.read(with_value(text, entry.line, "{60 + rng.below(600)} mm")))
  grams = other.body_ball() + rng.below(10)

  fitted = with_ball(text, grams, units) else panic("there's no fit")
  plan = Plan(Sheet.read(fitted))
  expect plan.body_ball() == other.body_ball()
  expect changed_lines(text, fitted) is [line] and line.starts_with("{entry.name} = ")
  expect not fitted.contains("to hold")

  length = plan.figure_for(entry)?.amount() else panic("it has a figure")
  for step in -60..=60 {
    if step.abs() <= 10 { continue }
    near = Plan(Sheet.read(with_value(text, entry.line, "{length + step} mm / 100")))
    expect near.body_ball() != plan.body_ball() or near.body_clay() <= plan.body_clay()
  }
}

// A search goes to the very edge of what can be made, in whichever size it's given.
test "whichever of a sample's sizes gives way, a fit has just the ball that was asked for" {
  set_time_limit(120s)
  sample = each(Sample.jar, Sample.bowl, Sample.caddy, Sample.carafe)
  fixed = with_ball(sample.text, 800, :metric) else panic("there's no fit")
  plan = Plan(Sheet.read(fixed))
  for entry in plan.sheet.measurements {
    text = with_value(fixed, entry.line, "to hold {Units.metric.volume(plan.capacity())}")
    own = ball_of(text)?.grams else continue
    expect fitted_plan(text, own)?.body_ball() == own
    for grams in [own - 10, own + 10] {
      fitted = with_ball(text, grams, :imperial) else continue
      expect Plan(Sheet.read(fitted)).body_ball() == grams and changed_lines(text, fitted).size == 1
    }
  }
}
