fn turned(value: Str, by_notches: Int) -> Text? {
  found = try Dial.of(Entry { line: 1, section: :body, name: "belly", value })
  found.turned_to(found.notches + by_notches)
}

test "a dial changes the first number, and keeps the formula round it" {
  expect turned("Rim Opening − 1,5MM + 2 mm", 1) == "Rim Opening − 2 mm + 2 mm"
  expect turned("105% of height", -3) == "103.5% of height"
  expect turned("to hold 1.1 l", 1) == "to hold 1.15 l"
  expect turned("4 1/2 in", 1) == "4 9/16 in"
}

test "a line with no number has no dial" { expect turned(each("rim opening", "", "?"), 1) is none }
