test read_grams {
  "600 g"            => 600
  " 600G "           => 600
  "600\u{a0}grams"   => 600
  "599.9999999999 g" => 599
  "0.5 g"            => 0
  "1.2 kg"           => 1200
  "1,2 kg"           => 1200
  "1 kg 200 g"       => 1200
  "1 lb"             => 453
  "16 oz"            => 453
  "1 lb 4 oz"        => 566
  "1lb4oz"           => 566
  "0 lb 4 oz"        => 113
  "1 1/4 lbs"        => 566
  "3/4 lb"           => 340
}

test "a weight needs a unit, and has to be more than nothing" {
  expect read_grams(each("", "g", "600", "1 lb 4", "600 ml", "12 fl oz", "600 gallons")) is none
  expect read_grams(each("0 g", "0 lb 0 oz", "-1 kg", "1 lb -4 oz", "1/0 lb")) is none
}

test "a weight that could be a slip isn't guessed at" {
  expect read_grams(each("1,200 g", "1 200 g", "600 g700 g", "4 oz 1 lb", "1 lb 4 oz 2")) is none
}

test "no gram is lost from a weight in kilograms" {
  for grams in 1..=30_000 {
    expect read_grams("{grams / 1000}.{(grams % 1000).zero_pad(3)} kg") == grams
  }
}

test "a huge weight is read, unless it's too long to work out" {
  expect read_grams("{"9".repeat(30)} kg") == Int.max_value()
  nines = "9".repeat(400)
  expect read_grams(each("{nines} g", "{nines}/{nines} g")) is none
}
