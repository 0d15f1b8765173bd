fn turned(value: Str, by_notches: Int) -> Text? {
  found = try Dial.of(Entry { line: 1, section: :body, name: "belly", value })
  found.turned_to(found.notches + by_notches)
}

test "a dial changes the first number, and keeps the formula round it" {
  expect turned("Rim Opening − 1,5MM + 2 mm", 1) == "Rim Opening − 2 mm + 2 mm"
  expect turned("105% of height", -3) == "103.5% of height"
  expect turned("to hold 1.1 l", 1) == "to hold 1.15 l"
  expect turned("4 1/2 in", 1) == "4 9/16 in"
}

test "a line with no number has no dial" { expect turned(each("rim opening", "", "?"), 1) is none }

type Percent = Int where 0 <= it < 100

test "in any unit, no notch is skipped and none is repeated" (whole: u8, past: Percent) {
  (notch, unit) = each(
    (0.05, ""),
    (0.5, "%"),
    (0.5, "mm"),
    (0.1, "cm"),
    (0.0625, "in"),
    (10.0, "ml"),
    (0.05, "l"),
    (0.5, "oz"),
  )
  value = "{decimal((F64(whole) + F64(past) / 100.0) * notch, 6)} {unit}"
  found =
    Dial.of(Entry { line: 1, section: :body, name: "belly", value }) else panic("it has a number")
  expect found.above() == Int(whole) + 1
  expect (found.below() else -1) == if past > 0 { Int(whole) } else { Int(whole) - 1 }
}
