// What a line comes to, once it's known to be a sensible value for its measurement.
import ./measures { Sort }
import ./message { Message }
import ./problem { Fault }
import ./profile { rounded }
import ./quantity { Quantity }
import ./sizes { largest_size, thickest_wall, thinnest_wall }
import ./units { Length, cm, mm }

// A plain number is in thousandths.
pub type Figure = length(Length) | number(Int)

pub fn Figure.amount(self) -> Int {
  match self {
    :length(amount) | :number(amount) => amount
  }
}

pub data Unsuitable { fault: Fault, message: Message }

pub spec fn is_a_thickness(length: Length) -> Bool { 1 * mm <= length <= 3 * cm }

// `sort` is none for a name that the potter has made up, which can stand for nearly anything.
pub fn Figure.new(value: Quantity, sort: Sort?) -> Figure {
  claim if succeeds and sort is some(:thickness) { is_a_thickness(result.amount()) }

  if value.amount.abs() > 1e9 {
    fail Unsuitable { fault: :size, message: Message("This is far too large.") }
  }

  if value.kind is :length {
    length = rounded(value.amount)
    if sort is some(wanted) { check_length(length, wanted) }
    return :length(length)
  }

  thousandths = rounded(value.amount * 1000.0)
  if sort is some(wanted) { check_number(thousandths, wanted) }
  :number(thousandths)
}

const share_needed = Unsuitable {
  fault: :size,
  message: Message("Give this as a share, from 0% to 100%."),
}

fn check_length(length: Length, sort: Sort) {
  match sort {
    :share => fail share_needed
    :thickness if length < thinnest_wall => fail Unsuitable {
      fault: :wall,
      message: Message.in_units(
        units => "This comes to {units.compared(length, thinnest_wall)}. Clay under {units.exactly(thinnest_wall)} thick won’t stand."
      ),
    }
    :thickness if length > thickest_wall => fail Unsuitable {
      fault: :wall,
      message: Message.in_units(
        units => "This comes to {units.compared(length, thickest_wall)}. Clay over {units.exactly(thickest_wall)} thick won’t survive the kiln."
      ),
    }
    _ if length < 0 or (length == 0 and sort is :size) => fail Unsuitable {
      fault: :size,
      message: Message.in_units(
        units => "This comes to {units.compared(length, 0)}, which leaves nothing to make."
      ),
    }
    _ if length > largest_size => fail Unsuitable {
      fault: :size,
      message: Message.in_units(
        units => "This comes to {units.compared(length, largest_size)}. The most that can be drawn is {units.exactly(largest_size)}."
      ),
    }
    else => return
  }
}

fn check_number(thousandths: Int, sort: Sort) {
  if sort is not :share {
    fail Unsuitable { fault: :missing, message: Message("This needs a unit: mm, cm or in.") }
  }

  if not 0 <= thousandths <= 1000 { fail share_needed }
}
