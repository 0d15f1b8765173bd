// The first number on a line, as something that can be turned up or down in notches.
import ./profile { rounded }
import ./quantity { Unit }
import ./sheet { Entry }
import ./tokens { tokenize }
import ./units { Units, decimal }

// `notches` is the nearest notch, and `beyond` is how much of a notch the number is past that.
pub type Dial {
  pub readonly notches: Int,
  pub readonly unit: Unit,
  notch: F64,
  beyond: F64,
  before: Text,
  after: Text,
}

table notch_of(unit: Unit) -> F64 {
  :bare or :liter => 0.05
  :percent        => 0.5
  :mm or :ounce   => 0.5
  :cm             => 0.1
  :inch           => 0.0625
  :ml             => 10.0
}

pub fn Dial.of(entry: Entry) -> Dial? {
  if entry.setting() is some(:name) { return none }
  found = tokenize(entry.value) catch _ { return none }
  some(:number(number)) = found.first_where(token => token is :number(_)) else return none
  notch = if entry.setting() is some(:pots) { 1.0 } else { notch_of(number.unit) }

  // Division would leave a number such as 0.3 cm just short of its notch.
  position = (number.count / notch).round_to(8)

  Dial {
    notches: try position.round().to_int(0, 1_000_000),
    unit: number.unit,
    notch,
    beyond: position - position.round(),
    before: entry.value[..number.start],
    after: entry.value[number.end..],
  }
}

// The first notch in each direction.
pub fn Dial.above(self) -> Int {
  if @beyond < 0.0 { @notches } else { @notches + 1 }
}

pub fn Dial.below(self) -> Int? {
  if @beyond > 0.0 { return @notches }
  if @notches > 0 { @notches - 1 } else { none }
}

// The number and its unit, as they'd be written at a setting.
pub fn Dial.reading(self, notches: Int) -> Text {
  count = F64(notches) * @notch
  if @unit is :inch {
    return Units.imperial.length(rounded(@unit.quantity(count).amount))
  }

  "{decimal(count, 2)}{@unit.suffix}"
}

// The line's whole value at a setting. The rest of its formula is kept.
pub fn Dial.turned_to(self, notches: Int) -> Text { "{@before}{@reading(notches)}{@after}" }
