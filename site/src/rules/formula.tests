// Works a formula out, where the rim's opening is 80 mm and nothing else has a value.
fn value(text: Str) -> Quantity? {
  :sum(steps) = parse(text) else return none
  work_out(steps, name => if name == "rim opening" { some(Unit.mm.quantity(80.0)) } else { none })
}

fn is_mm(text: Str, expected: F64) -> Bool {
  value(text) is some(found)
    and found.kind is :length
    and (found.amount - expected * 100.0).abs() < 1e-6
}

fn complaint(text: Str) -> Text {
  _ = value(text) catch mistake { return mistake.message.words(:metric) }
  "none"
}

test "lengths can be written as a potter would" {
  expect is_mm("12 cm", 120.0) and is_mm("12.5CM", 125.0) and is_mm("12,5\u{a0}cm", 125.0)
  expect is_mm("4 1/2 in", 114.3) and is_mm("1/4\"", 6.35) and is_mm(".5 inches", 12.7)
}

test "sums follow the usual order" {
  expect is_mm("rim opening - 2 * 1.5 mm", 77.0)
  expect is_mm("(Rim  Opening − 2 cm) ÷ 4", 15.0)
  expect is_mm("10 mm - 3 mm - 2 mm", 5.0)
  expect is_mm("75% of rim opening + 1 mm", 61.0)
  expect is_mm("3/4 of rim opening", 60.0)
  expect is_mm("2 x -3 mm", -6.0)
  expect value("rim opening / 2 cm") == Unit.bare.quantity(4.0)
}

test "a sum waits for the measurements that it names" {
  expect value("belly height + 1 cm") is none
  expect parse("belly height + 2 * wall").names() == ["belly height", "wall"]
}

test "a capacity can be asked for" {
  expect parse("to hold 650 ml") == :to_hold(650_000)
  expect parse("To Hold 1.2 litres") == :to_hold(1_200_000)
  expect parse("to hold 10 fl oz") == :to_hold(295_740)
}

test "each mistake is explained" {
  expect complaint("rim opening - 2").contains("Give both a unit")
  expect complaint("2 cm * 3 cm").contains("two lengths")
  expect complaint("2 cm / 0").contains("zero")
  expect complaint("").contains("to finish it")
  expect complaint("(1 cm").contains("left open")
  expect complaint("1 cm)").contains("never opened")
  expect complaint("12 cms").contains("“cms” isn’t a unit")
  expect complaint("1.2.3 cm").contains("isn’t a number")
  expect complaint("650 ml").contains("to hold")
  expect complaint("to hold 12 cm").contains("one amount")
  expect complaint("to hold 0 ml").contains("between")
  expect complaint("to hold 1,200 ml").contains("two ways")
  expect complaint("(".repeat(500)).contains("too many brackets")
}

test "no run of signs and words panics" (picks: List<u8>) {
  pieces = [
    "1", "0", ".", "/", " ", "cm", "%", "(", ")", "-", "×", "rim opening", "é", "to hold", "ml",
  ]
  _ = complaint(picks.map(pick => pieces[Int(pick) % pieces.size]).join(""))
}
