// The fired half of a sheet: from its measurements to a pot. It's never given the clay.
import ./body { rough_capacity }
import ./calculation { Calculation, Request, asked_volume, goes_round, marks_every_circle }
import ./capacity_search { CapacitySearch }
import ./figure { Figure, is_a_thickness }
import ./measures { Measure, Section, example_in }
import ./message { Message }
import ./pot { Pot }
import ./problem { Problem, Problems, fail_if_any }
import ./rungs { rungs }
import ./sheet { Entry }
import ./sizes { Flaw, Sizes, largest_size }
import ./units { Length, Volume, cm }

// A measurement, and what it comes to once the pot is fired.
pub type Measured { pub readonly entry: Entry, pub readonly figure: Figure }
  claim if @entry.measure()?.sort is some(:thickness) { is_a_thickness(@figure.amount()) }

pub type Design { pub readonly pot: Pot, pub readonly measured: List<Measured> }
  // The pot is built from the figures that are shown, and from no others.
  claim every item in @measured {
    if item.entry.measure() is some(measure) { @pot.sizes.has(measure) }
  }
  claim every measure, size in @pot.sizes.given {
    any item in @measured {
      item.entry.measure() == measure and item.figure.amount() == size
    }
  }

pub spec fn Design.entries(self) -> [Entry] { @measured.map(it => it.entry) }

pub fn Design.capacity(self) -> Volume { @pot.body.capacity() }

// Sizes go in steps, so a pot may hold up to a hundredth more than was asked. It never holds less.
pub spec fn holds(capacity: Volume, asked: Volume) -> Bool {
  100 * asked <= 100 * capacity <= 101 * asked
}

pub fn Design.new(headings: Map<Section, Int>, measurements: [Entry]) -> Design {
  claim if succeeds { result.entries() == measurements }
  claim if succeeds {
    every chain: List<Size> { not goes_round(measurements, chain) }
  }

  claim every entry in measurements {
    if succeeds and asked_volume(entry) is some(asked) { holds(result.capacity(), asked) }
  }

  claim if fails problems { marks_every_circle(problems.all, measurements) }

  calculation = Calculation(measurements)
  fail_if_any(omissions(headings, measurements) + measure_all(calculation, none).1)
  if calculation.request is some(request) {
    build_to_hold(calculation, request)
  } else {
    build(calculation, none)
  }
}

// What a section lacks is marked at its heading, or on the first line if it has none.
fn omissions(headings: Map<Section, Int>, measurements: [Entry]) -> List<Problem> {
  given = measurements.filter_map(entry => entry.measure())
  Measure.all
    .filter(measure => measure.is_required() and not given.has(measure))
    .filter_map(measure => {
      section = measure.section
      if section.is_optional() and not headings.has(section) { return none }
      message = Message.in_units(
        units => "Under [{section.name}], add a line such as “{measure.title} = {example_in(units, measure)}”."
      )
      some(Problem { line: headings.get(section) else 1, fault: :missing, message })
    })
}

fn measure_all(calculation: Calculation, tried: Length?) -> (List<Measured>, List<Problem>) {
  claim result.1.starts_with(calculation.problems)
  claim if result.1.is_empty() and (tried is not none or calculation.request is none) {
    result.0.map(it => it.entry) == calculation.entries
  }

  answers = calculation.answers(tried)
  var measured = List<Measured>()
  var problems = answers.problems
  for at, entry in calculation.entries {
    value = answers.values[at] else continue
    found = Figure(value, entry.measure()?.sort) catch why {
      problems.push(Problem { line: entry.line, fault: why.fault, message: why.message })
      continue
    }

    measured.push(Measured { entry, figure: found })
  }

  (measured, problems)
}

fn build(calculation: Calculation, tried: Length?) -> Design {
  claim if succeeds and (tried is not none or calculation.request is none) {
    result.entries() == calculation.entries
  }

  (measured, problems) = measure_all(calculation, tried)
  fail_if_any(problems)

  known = measured.filter_map(item => some((try item.entry.measure(), item.figure.amount())))
  made = Pot(Sizes { given: Map.of(known, pair => pair) }) catch flaws {
    fail Problems { all: flaws.all.map(flaw => at_its_line(flaw, calculation.entries)) }
  }

  Design { pot: made, measured }
}

// A thickness that isn't on the sheet was taken from the wall, so the wall's line answers for it.
fn at_its_line(flaw: Flaw, entries: [Entry]) -> Problem {
  entry = entries.first_where(it => it.measure() == flaw.measure)
    else entries.first_where(it => it.measure() == Measure.wall)
    else panic("every pot has a wall")
  Problem { line: entry.line, fault: flaw.fault, message: flaw.message }
}

// Searches for the length of the measurement that says "to hold", and builds the pot that has it.
fn build_to_hold(calculation: Calculation, request: Request) -> Design {
  claim if succeeds { result.entries() == calculation.entries }
  claim if succeeds { holds(result.capacity(), request.volume) }

  var search = CapacitySearch()
  var lengths = List<Length>()
  while search.next_crossing(request.volume, it => capacity_at(calculation, it)) is some(length) {
    lengths.push(length)
    design = build(calculation, length) catch _ { continue }

    // A capacity can jump right past the one that's wanted.
    excess = design.capacity() - request.volume
    if 0 <= 100 * excess <= request.volume { return design }
  }

  // If one of those can't be made, building it fails with the reason.
  for length in lengths { _ = build(calculation, length) }

  working = those_that_work(calculation, lengths + rungs)

  // If no size works, the fault isn't the request's, and an ordinary size shows whose it is.
  (best, nearest) = working.min_by(((_, capacity)) => (capacity - request.volume).abs())
    else (10 * cm, build(calculation, 10 * cm).capacity())
  entry = calculation.entries[request.position]
  message = Message.in_units(
    units => "Changing the {entry.name} can’t get there. The nearest is about {units.volume(nearest, unlike: request.volume)}."
  )
  walls = walls_beyond(calculation, best).filter(problem => problem.line != entry.line)
  fail Problems { all: [Problem { line: entry.line, fault: :capacity, message }] + walls }
}

// Each length that gives a pot, with what that pot holds.
fn those_that_work(calculation: Calculation, lengths: [Length]) -> List<(Length, Volume)> {
  lengths.filter_map(length => some((length, build(calculation, length).capacity())) catch _ {
    none
  })
}

// The impossible walls that stop a pot from growing past a length.
fn walls_beyond(calculation: Calculation, length: Length) -> List<Problem> {
  next = rungs.first_where(rung => rung > length) else return []
  _ = build(calculation, next) catch problems {
    return problems.all.filter(it => it.fault is :wall)
  }

  []
}

// The search passes through sizes that make no sense, so each is held to what can be drawn. The
// size that it settles on is then built and checked like any other.
fn capacity_at(calculation: Calculation, tried: Length) -> Volume {
  var given = Map<Measure, Int>()
  for at, found in calculation.answers(tried).values {
    measure = calculation.entries[at].measure() else continue
    value = found else return 0
    amount = Figure(value, none).amount() catch _ { return 0 }
    given[measure] = amount.clamp(0, largest_size)
  }

  rough_capacity(Sizes { given })
}
