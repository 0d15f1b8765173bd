// Numbers that know whether they're lengths, so that a forgotten unit is caught.
import ./message { Message }
import ./units { Units }

// What's wrong with a formula, in words for the person who wrote it.
pub data Mistake { message: Message }

pub fn Mistake.new(words: Str) -> Mistake { Mistake { message: Message(words) } }

pub fn Mistake.in_units(words: fn(Units) -> Text) -> Mistake {
  Mistake { message: Message.in_units(words) }
}

pub type Kind = plain | length | volume

// A length's amount is in the units of a Length, and a volume's in those of a Volume.
pub data Quantity { amount: F64, kind: Kind }

pub table Unit | suffix: Str | kind: Kind | size: F64 {
  bare         | ""          | :plain     | 1.0
  percent      | "%"         | :plain     | 0.01
  mm           | " mm"       | :length    | F64(units.mm)
  cm           | " cm"       | :length    | F64(units.cm)
  inch         | " in"       | :length    | F64(units.inch)
  ml           | " ml"       | :volume    | F64(units.ml)
  liter        | " l"        | :volume    | F64(units.liter)
  ounce        | " fl oz"    | :volume    | F64(units.fluid_ounce)
}

pub fn Unit.quantity(self, count: F64) -> Quantity {
  Quantity { amount: count * @size, kind: @kind }
}

pub type Operator = plus | minus | times | over

table kind_of_result(left: Kind, operator: Operator, right: Kind) -> Kind? {
  :plain  | _               | :plain  => :plain
  :length | :plus or :minus | :length => :length
  :length | :times or :over | :plain  => :length
  :plain  | :times          | :length => :length
  :length | :over           | :length => :plain
  _       | _               | _       => none
}

fn mismatch(operator: Operator, shown: Units) -> Text {
  match operator {
    :plus | :minus => "This mixes a length with a plain number. Give both a unit, as in {shown.either("2 mm", "1/16 in")}."
    :times => "This multiplies two lengths. Make one a plain number or a percentage."
    :over => "This divides a plain number by a length."
  }
}

pub fn combine(left: Quantity, operator: Operator, right: Quantity) -> Quantity {
  kind = kind_of_result(left.kind, operator, right.kind)
    else fail Mistake.in_units(shown => mismatch(operator, shown))
  if operator is :over and right.amount == 0.0 { fail Mistake("This divides by zero.") }

  amount = match operator {
    :plus => left.amount + right.amount
    :minus => left.amount - right.amount
    :times => left.amount * right.amount
    :over => left.amount / right.amount
  }

  if not amount.is_finite() { fail Mistake("This is too large to work out.") }
  Quantity { amount, kind }
}
