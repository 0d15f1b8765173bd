import ./plan { Plan }
import ./samples { Sample }

test "a new value keeps the line's name and note" {
  expect with_value("[body]\n  Wall = 5 mm  # even = good\n", 2, "6 mm")
    == "[body]\n  Wall = 6 mm  # even = good\n"
}

test "an entry goes at the end of its section, which is added if need be" {
  expect with_entry("[rim]\nopening = 8 cm\n\n[lid]", :rim, "neck", "1 cm")
    == "[rim]\nopening = 8 cm\nneck = 1 cm\n\n[lid]"
  expect with_entry("[rim]\n", :lid, "dome", "1 cm") == "[rim]\n\n[lid]\ndome = 1 cm\n"
}

test "switching clay leaves every fired measurement alone" {
  for sample in Sample.all {
    before = Plan(Sheet.read(sample.text))
    for stock in Stock.all {
      after = Plan(Sheet.read(with_clay(sample.text, stock)))
      expect after.design == before.design
      expect (after.clay.shrinkage, after.clay.trimming) == (stock.shrinkage, before.clay.trimming)
    }
  }
}

test "switching from a potter's own clay takes the new shrinkage" {
  expect with_clay("[clay]\nshrinkage = 20%", :red)
    == "[clay]\nshrinkage = 9.5%\nname = Brickfield Red\n# Was your clay, shrinkage 20%."
}

test "a capacity changes the measurement that the others follow" {
  expect capacity_entry(Sheet.read(Sample.beaker.text))?.name == "height"
  expect capacity_entry(Sheet.read(Sample.bowl.text))?.name == "opening"
  expect capacity_entry(Sheet.read(Sample.bowl.text.replace("to hold 1.1 l", "17 cm")))?.name
    == "opening"
}

test "capacities go in round steps, which lead back the way they came" {
  expect a_little_more(650 * ml, :metric) == 700 * ml
    and a_little_less(543 * ml, :metric) == 500 * ml
  expect a_little_more(12 * fluid_ounce, :imperial) == 13 * fluid_ounce
  expect a_little_less(5 * ml, :metric) is none

  shown = each(Units.metric, Units.imperial)
  var capacity = a_little_more(0, shown)
  for _ in 0..200 {
    more = a_little_more(capacity, shown)
    expect a_little_less(more, shown) == capacity
    capacity = more
  }
}

test "the lid and the flange that are offered fit each sample" {
  var text: Text = each(Sample.jar, Sample.bowl, Sample.carafe, Sample.beaker).text
  if not text.contains("[lid]") { text = with_part(text, :lid) }
  expect Plan(Sheet.read(text)).has(:lid_width)

  offered = additions(Sheet.read(text), :lid).first_where(it => it.0 == "flange")
  (name, value) = offered else panic("a flange is offered")
  expect Plan(Sheet.read(with_entry(text, :lid, name, value))).has(:flange)
}

test "no line that's offered for the clay changes what's thrown or trimmed" {
  clays = Stock.all.map(stock => "name = {stock.title}") + ["shrinkage = 13.5%", "shrinkage = 2%"]
  for clay in clays {
    text = Sample.beaker.text.replace("name = Harbor Buff", clay)
    before = Plan(Sheet.read(text))
    offered = additions(before.sheet, :clay)
    expect offered.size == 4
    for (name, value) in offered {
      after = Plan(Sheet.read(with_entry(text, :clay, name, value)))
      expect after.clay.wet(after.fired(:height)) == before.clay.wet(before.fired(:height))
      expect after.body_ball() == before.body_ball()
      expect after.clay.drying() == before.clay.drying()
    }
  }
}

// Each measurement, with the measurements that it follows.
fn ties(text: Str) -> List<(Text, List<Text>)> {
  written = Sheet.read(text)
  calculation = Calculation(written.measurements)
  written.measurements.map(entry => {
    sources = calculation.sources(entry.line).filter_map(line => written.entry_at(line))
    (entry.full_name(), sources.map(source => source.full_name()))
  })
}

test "whatever is added, each line goes on following what it did" (added: Measure) {
  sections = Section.all.filter(it => it is not :clay)
  name = each("{added.title}", "{added.section.name} {added.title}")
  for home in sections.filter(it => it != added.section) {
    for user in sections {
      text =
        "[{home.name}]\n{name} = 9 mm\n[{user.name}]\nspare = 2×({name}) − {name.upper_ascii()}"
      expect ties(text)[1].1 == ["{home.name} {name}"]

      after = ties(with_entry(text, added.section, added.title, "1 cm"))
      for tie in ties(text) { expect after.has(tie) }
    }
  }
}

type Presses = List<Stock> where 1 <= it.size <= 4

test "whatever clay buttons are pressed, a clay of one's own is noted once, and a stock one never" (
  presses: Presses,
) {
  clays: List<(Text, List<Text>)> = [
    ("name = Yard clay\nshrinkage = 13.55%", ["Was Yard clay, shrinkage 13.55%."]),
    ("shrinkage = 12%\nname = Yard clay", ["Was Yard clay, shrinkage 12%."]),
    ("name = Harbor Buff\nshrinkage = 17%", ["Was Harbor Buff, shrinkage 17%."]),
    ("name = Harbor Buff\nshrinkage = 13.5", ["Was Harbor Buff, shrinkage 13.5."]),
    ("shrinkage = 12%", ["Was your clay, shrinkage 12%."]),
    ("name = Yard clay", ["Was Yard clay."]),
    ("name = Yard clay\n#Was Yard clay.", ["Was Yard clay."]),
    ("# Was Ditch Blue.\nname = Yard clay", ["Was Ditch Blue.", "Was Yard clay."]),
    ("name = Harbor Buff\nleather hard = 6%", ["Was Harbor Buff, leather hard 6%."]),
    (
      "leather hard = 6%\nname = Harbor Buff\nshrinkage = 12%",
      ["Was Harbor Buff, leather hard 6%."],
    ),
    ("leather hard = 8\nshrinkage = 9%", ["Was your clay, shrinkage 9%, leather hard 8."]),
    ("leather hard = 6%\nleather hard = 9%", ["Was your clay, leather hard 6%, leather hard 9%."]),
    ("name = Harbor Buff\nleather hard =", []),
    ("name = peat black", []),
    ("name = Peat Black\nshrinkage = 14.0 %", []),
    ("name = Peat Black\nshrinkage =", []),
    ("name =", []),
    ("", []),
  ]

  // A mistake on another line doesn't make a clay one's own.
  rest = each("", "pots = 0", "[body]\n[clay]\ntrimming = 5%")
  for (clay, notes) in clays {
    var text = "[clay]\n{clay}\n{rest}\n[rim]"
    for stock in presses { text = with_clay(text, stock) }
    expect Sheet.read(text).notes_in(:clay) == notes
    expect Sheet.read(text).clay_entry(:leather_hard) is none
  }
}

test "a clay button keeps the note on the leather hard line that it removes" {
  expect with_clay("[clay]\nleather hard = 6%  # In May.\nname = Harbor Buff", :red)
    == "[clay]\n# leather hard: In May.\nname = Brickfield Red\n# Was Harbor Buff, leather hard 6%."
}
