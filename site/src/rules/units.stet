// Lengths and volumes are whole numbers, so that the rules about them can be proved exactly.

part proofs/units

// A length is counted in hundredths of a millimeter.
pub type Length = Int

// A length that needn't be whole, such as a wet one. It's `amount` divided by `parts`.
pub data Exact { amount: Int, parts: Int = 1 } where parts > 0

pub fn Exact.new(length: Length) -> Exact { Exact { amount: length } }

fn Exact.is_under(self, limit: Length) -> Bool { @amount.abs() < limit * @parts }

// A wet or leather-hard length that has been rounded for the drawing. Writing it out would round it
// again, which could put it a step off, so it can't be passed as a Length.
pub type Drawn = distinct Int

// A volume is counted in cubic millimeters.
pub type Volume = Int

pub const mm = 100
pub const cm = 1000
pub const inch = 2540

pub const ml = 1000
pub const liter = 1_000_000
pub const fluid_ounce = 29_574  // This is the US measure.

pub const grams_per_ounce = 28.349523125

// How figures are shown. A sheet can be written in any mix of units, whichever of these is chosen.
pub table Units | label: Str {
  metric        | "cm"
  imperial      | "inches"
}

pub fn Units.either(self, metric: Str, imperial: Str) -> Text {
  if self is :metric { metric } else { imperial }
}

// Writes a number to at most `places` decimals, with no zeros at the end.
pub fn decimal(number: F64, places: u8) -> Text {
  require places <= 15

  text = number.round_to(places).without_exponent()
  text.strip_suffix(".0") else text
}

// What a length reads as, in tenths of a millimeter or thirty-seconds of an inch. A ruler has
// sixteenths, but a wall needs thirty-seconds for its shrinkage to show, and a size that `is_fine`
// needs them for its play.
pub fn Units.reading(self, size: Exact, is_fine: Bool) -> Int {
  match self {
    :metric if size.is_under(2 * cm) => nearest(10 * size.amount, mm * size.parts)
    :metric => 10 * nearest(size.amount, mm * size.parts)
    :imperial if is_fine or size.is_under(inch) => nearest(32 * size.amount, inch * size.parts)
    :imperial => 2 * nearest(16 * size.amount, inch * size.parts)
  }
}

// The nearest whole number of steps. A half goes away from zero.
fn nearest(amount: Int, step: Int) -> Int {
  (if amount < 0 { amount - step / 2 } else { amount + step / 2 }) / step
}

pub fn Units.length(self, length: Length, is_fine: Bool = false) -> Text {
  @size(Exact(length), is_fine)
}

pub fn Units.size(self, size: Exact, is_fine: Bool = false) -> Text {
  count = @reading(size, is_fine)
  match self {
    :metric if size.is_under(2 * cm) => "{decimal(F64(count) / 10.0, 1)} mm"
    :metric => "{(F64(count) / 100.0).to_fixed(1)} cm"
    :imperial => "{if count < 0 { "-" } else { "" }}{inches(count.abs())} in"
  }
}

// Writes a count of thirty-seconds in its lowest terms.
fn inches(count: Int) -> Text {
  var parts = 32
  whole = count / parts
  var rest = count % parts
  if rest == 0 { return "{whole}" }

  while rest % 2 == 0 {
    rest /= 2
    parts /= 2
  }

  if whole == 0 { "{rest}/{parts}" } else { "{whole} {rest}/{parts}" }
}

// A length in a message. It's rounded, unless it would then read as nothing, or as the length that
// it's compared with.
pub fn Units.compared(self, length: Length, other: Length) -> Text {
  count = @reading(Exact(length), is_fine: true)
  is_clear = count != 0 and count != @reading(Exact(other), is_fine: true)
  if is_clear { @length(length, is_fine: true) } else { @exactly(length) }
}

// A length with enough places that a sheet would read it as the very same one.
pub fn Units.exactly(self, length: Length) -> Text {
  match self {
    :metric if length.abs() < 2 * cm => "{decimal(F64(length) / F64(mm), 2)} mm"
    :metric if length % mm != 0 => "{decimal(F64(length) / F64(cm), 3)} cm"
    :imperial if not is_whole_in(length, parts: 32) => {
      places: u8 = if is_whole_in(length, parts: 1000) { 3 } else { 4 }
      "{decimal(F64(length) / F64(inch), places)} in"
    }
    else => @length(length, is_fine: true)
  }
}

// Whether a length is unchanged by rounding it to some parts of an inch.
fn is_whole_in(length: Length, parts: Int) -> Bool {
  nearest(nearest(length * parts, inch) * inch, parts) == length
}

// It's given more places if it would read the same as `unlike`.
pub fn Units.volume(self, volume: Volume, unlike: Volume? = none) -> Text {
  (size, name, usual) = match self {
    :metric if volume < 2 * liter => (F64(ml), "ml", 0)
    :metric => (F64(liter), "liters", 2)
    :imperial => (F64(fluid_ounce), "fl oz", 1)
  }

  var places = u8(usual)
  if unlike is some(other) and other != volume {
    while decimal(F64(volume) / size, places) == decimal(F64(other) / size, places) { places += 1 }
  }

  "{decimal(F64(volume) / size, places)} {name}"
}

// What the potter is told to weigh out, in grams or in ounces.
pub data Weight { count: Int, units: Units }

// Part of an ounce is rounded up.
pub fn Units.weighed(self, grams: Int) -> Weight {
  count = match self {
    :metric => grams
    :imperial => (F64(grams) / grams_per_ounce).ceil().to_int_clamped()
  }

  Weight { count, units: self }
}

pub fn Weight.text(self) -> Text {
  match @units {
    :metric if @count < 2000 => "{@count} g"
    :metric => "{decimal(F64(@count) / 1000.0, 2)} kg"
    :imperial => pounds_and_ounces(@count)
  }
}

pub fn Units.weight(self, grams: Int) -> Text { @weighed(grams).text() }

fn pounds_and_ounces(ounces: Int) -> Text {
  if ounces < 16 { return "{ounces} oz" }
  if ounces % 16 == 0 { "{ounces / 16} lb" } else { "{ounces / 16} lb {ounces % 16} oz" }
}

// Writes tenths of a percent, so that 125 is "12.5%".
pub fn percent(thousandths: Int) -> Text { "{decimal(F64(thousandths) / 10.0, 1)}%" }
