import ./sheet { Sheet }

fn calculate(text: Str) -> Calculation { Calculation(Sheet.read(text).measurements) }

fn millimeters(text: Str, tried: Length? = none) -> List<F64?> {
  calculate(text).answers(tried).values.map(value => value.map(found => found.amount / 100.0))
}

fn problems_of_formulas(text: Str) -> List<Problem> { calculate(text).answers(none).problems }

test "the lid follows the opening, wherever each is written" {
  text = "[lid]\nwidth = rim opening - play\nplay = 2 mm\n[rim]\nopening = 8 cm"
  expect millimeters(text) == [78.0, 2.0, 80.0]
  expect calculate(text).sources(2) == [5, 3]
}

test "a name in the same section comes before one elsewhere" {
  text = "[body]\nheight = 9 cm\nwall = 4 mm\n[foot]\nheight = 6 mm\nring = height + wall"
  expect millimeters(text) == [90.0, 4.0, 6.0, 10.0]
  expect problems_of_formulas("{text}\n[rim]\nneck = height / 9")
      .map(problem => problem.message.words(:metric))
    == ["Say which height: “body height” or “foot height”."]
}

test "what follows a measurement that says “to hold” waits for its length" {
  text = "[body]\nheight = to hold 1 l\nbase = height / 2"
  expect millimeters(text) == [none, none] and problems_of_formulas(text).is_empty()
  expect millimeters(text, tried: 9000) == [90.0, 45.0]
}

test "each line of a circle is marked, and a line that only waits for it isn't" {
  found =
    problems_of_formulas("[rim]\nopening = lid width\n[lid]\nwidth = opening\nknob = width / 4")
  expect found.map(problem => (problem.line, problem.fault)) == [(2, :circular), (4, :circular)]
  expect found[0].message.words(:metric).contains("rim opening → lid width → rim opening")
}

test "a fired measurement can't name the clay" {
  found = problems_of_formulas(
    "[clay]\nshrinkage = 12%\n[body]\nheight = 90 cm * {each("shrinkage", "leather hard")}"
  )
  expect found is [Problem { line: 4, fault: :unknown, .. }]
  expect found[0].message.words(:metric).contains("can’t depend on the clay")
}

test "only one measurement can ask for a capacity" {
  expect problems_of_formulas("[body]\nheight = to hold 1 l\nbase = to hold 2 l")
    is [Problem { line: 3, fault: :repeated, .. }]
}

test "a misspelled name shows up as unused" {
  calculation = calculate("[rim]\nthicknes = 6 mm\nplay = 1 mm\nopening = 8 cm + play")
  expect [2, 3, 4].map(line => calculation.is_unused(line)) == [true, false, false]
}
