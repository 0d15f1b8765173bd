// Reads the weight of a ball, such as "600 g" or "1 lb 4 oz". Its numbers are written as a sheet's.
import scan { Scanner }
import ./tokens { eat_fraction, is_gap, letters, read_decimal }
import ./units { grams_per_ounce }

table WeightUnit | grams: F64 {
  gram           | 1.0
  kilogram       | 1000.0
  ounce          | grams_per_ounce
  pound          | 16.0 * grams_per_ounce
}

table unit_named(word: Str) -> WeightUnit? {
  "g" or "gram" or "grams"             => :gram
  "kg" or "kilogram" or "kilograms"    => :kilogram
  "oz" or "ounce" or "ounces"          => :ounce
  "lb" or "lbs" or "pound" or "pounds" => :pound
  else                                 => none
}

// The whole grams in a weight. It's none unless that has a unit, and is more than nothing.
pub fn read_grams(text: Str) -> Int? {
  lowered = text.lower_ascii()
  var input = scan.new(lowered)
  _ = input.eat_chars_while(is_gap)
  (count, unit) = try eat_amount(edit input)
  var grams = count * unit.grams
  if not input.is_at_end() {
    (rest, smaller) = try eat_amount(edit input)
    if (unit, smaller) is not (:pound, :ounce) | (:kilogram, :gram) { return none }
    grams += rest * smaller.grams
  }

  if not (input.is_at_end() and grams > 0.0) { return none }

  // Floating point would leave a weight such as 2.01 kg just short of its last gram.
  (grams * (1.0 + 1e-15)).floor().to_int_clamped()
}

// Reads a number, its unit and any gap after that.
fn eat_amount(edit input: Scanner) -> (F64, WeightUnit)? {
  count = (eat_fraction(edit input) else read_decimal(edit input)) catch _ { return none }
  _ = input.eat_chars_while(is_gap)
  unit = try unit_named(input.eat_while(letters))
  _ = input.eat_chars_while(is_gap)
  (count, unit)
}
