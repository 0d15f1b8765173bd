// The round capacities that "A little more" and "A little less" go to.
import ./units { Units, Volume, fluid_ounce, ml }

// The next round capacity above this one.
pub fn a_little_more(capacity: Volume, units: Units) -> Volume {
  require capacity >= 0
  claim result > capacity

  step = capacity_step(capacity, units)
  ((capacity + step / 2) / step + 1) * step
}

// The next round capacity below this one, if there is one.
pub fn a_little_less(capacity: Volume, units: Units) -> Volume? {
  require capacity >= 0
  claim if result is some(less) { 0 < less < capacity }

  step = capacity_step(capacity - 1, units)
  steps = (capacity + step / 2) / step - 1
  if steps > 0 { steps * step } else { none }
}

fn capacity_step(capacity: Volume, units: Units) -> Volume {
  least = if units is :metric { 5 * ml } else { fluid_ounce / 2 }
  least * match capacity / least {
    2000.. => 200
    400.. => 20
    80.. => 10
    20.. => 2
    else => 1
  }
}
