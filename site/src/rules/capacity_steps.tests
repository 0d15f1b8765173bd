test "capacities go in round steps, which lead back the way they came" {
  expect a_little_more(650 * ml, :metric) == 700 * ml
    and a_little_less(543 * ml, :metric) == 500 * ml
  expect a_little_more(12 * fluid_ounce, :imperial) == 13 * fluid_ounce
  expect a_little_less(5 * ml, :metric) is none

  shown = each(Units.metric, Units.imperial)
  var capacity = a_little_more(0, shown)
  for _ in 0..200 {
    more = a_little_more(capacity, shown)
    expect a_little_less(more, shown) == capacity
    capacity = more
  }
}
