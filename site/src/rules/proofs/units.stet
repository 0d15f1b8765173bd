part of units

pub proof fn a_larger_size_never_reads_smaller(
  less: Exact,
  more: Exact,
  units: Units,
  is_fine: Bool,
) {
  require less.amount >= 0 and less.amount * more.parts <= more.amount * less.parts
  claim units.reading(less, is_fine) <= units.reading(more, is_fine)

  // The steps grow at 2 cm and at an inch, and both of those are whole steps on either side.
  prove more.amount >= 0
  prove if more.is_under(2 * cm) { less.is_under(2 * cm) }
  prove if more.is_under(inch) { less.is_under(inch) }
  prove if less.is_under(2 * cm) { count_of(less, 10, mm) <= 200 }
  prove if not more.is_under(2 * cm) { count_of(more, 1, mm) >= 20 }
  prove if less.is_under(inch) { count_of(less, 32, inch) <= 32 }
  prove if not more.is_under(inch) { count_of(more, 16, inch) >= 16 }

  rounding_keeps_order(less, more, 10, mm)
  rounding_keeps_order(less, more, 1, mm)
  rounding_keeps_order(less, more, 32, inch)
  rounding_keeps_order(less, more, 16, inch)
}

// The nearest count of marks to a size, on a rule that has `marks` of them in a `whole`.
spec fn count_of(size: Exact, marks: Int, whole: Int) -> Int {
  (marks * size.amount + whole * size.parts / 2) / (whole * size.parts)
}

proof fn rounding_keeps_order(less: Exact, more: Exact, marks: Int, whole: Int) {
  require less.amount >= 0 and less.amount * more.parts <= more.amount * less.parts
  require marks > 0 and (whole == mm or whole == inch)
  claim count_of(less, marks, whole) <= count_of(more, marks, whole)

  // Both sizes are at or past the halfway point under the lesser one's count. `low` is twice that.
  spec low = (2 * count_of(less, marks, whole) - 1) * whole
  prove low * less.parts <= 2 * marks * less.amount
}
