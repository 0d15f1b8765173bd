import ../testing/figures { grams_in, lengths_in }

test "a thin length is in millimeters, and a long one in centimeters" {
  expect Units.metric.length(568) == "5.7 mm"
  expect Units.metric.length(10 * mm) == "10 mm"
  expect Units.metric.length(12 * cm) == "12.0 cm"
  expect Units.metric.length(13_636) == "13.6 cm"
}

test "inches are the fractions on a ruler" {
  expect Units.imperial.length(4 * inch) == "4 in"
  expect Units.imperial.length(11_430) == "4 1/2 in"
  expect Units.imperial.length(12 * cm) == "4 3/4 in"
  expect Units.imperial.length(568) == "7/32 in"
  expect Units.imperial.length(inch - 1) == "1 in"
  expect Units.imperial.length(-635) == "-1/4 in"
}

test "a length is written as its reading, which is the nearest mark" (
  length: i16,
  shown: Units,
  is_fine: Bool,
) {
  written = lengths_in(shown.length(Int(length).abs(), is_fine))[0]
  count = shown.reading(Exact(length), is_fine).abs()
  expect (written - F64(count) * if shown is :metric { 0.1 } else { 25.4 / 32.0 }).abs() < 1e-9

  mark = if shown is :metric { 1.0 } else if is_fine { 25.4 / 32.0 } else { 25.4 / 16.0 }
  expect (written - F64(length).abs() / 100.0).abs() < mark / 2.0 + 1e-9
}

test "a length that's given exactly reads back as itself" (length: u16, shown: Units) {
  expect (lengths_in(shown.exactly(length))[0] * 100.0 - F64(length)).abs() <= 0.5 + 1e-6
}

test "a message has more places only where it needs them" {
  expect Units.metric.compared(7873, 9 * cm) == "7.9 cm"
  expect Units.metric.compared(7873, 7900) == "7.873 cm"
  expect Units.imperial.compared(7873, 9 * cm) == "3 3/32 in"
  expect Units.imperial.compared(7874, 7860) == "3.1 in"
  expect Units.metric.volume(649_800, unlike: 700 * ml) == "650 ml"
  expect Units.metric.volume(649_800, unlike: 650 * ml) == "649.8 ml"
  expect Units.metric.volume(2 * liter + 1, unlike: 2 * liter - 1) == "2.000001 liters"
}

test "a volume or a weight is written in the unit that suits its size" {
  expect Units.metric.volume(650_400) == "650 ml"
  expect Units.metric.volume(2_500_000) == "2.5 liters"
  expect Units.imperial.volume(355 * ml) == "12 fl oz"
  expect Units.metric.weight(680) == "680 g"
  expect Units.metric.weight(19_440) == "19.44 kg"
  expect Units.imperial.weight(110) == "4 oz"
  expect Units.imperial.weight(680) == "1 lb 8 oz"
  expect Units.imperial.weight(900) == "2 lb"
}

test "a large ball isn't rounded down" { expect Units.metric.weight(2040) == "2.04 kg" }

test "a weight that's shown is enough clay, and under an ounce too much" (tens: u16, shown: Units) {
  grams = 10 * Int(tens)
  expect -1e-6 < grams_in(shown.weight(grams)) - F64(grams) < 28.35
}

expect percent(125) == "12.5%" and percent(100) == "10%"
