// Finds the length at which a pot holds what's been asked for.
import ./rungs { rungs }
import ./units { Length, Volume }

// How far up the rungs a search has got. The first length that it finds is usually the one.
pub type CapacitySearch { rung: Size = 0 }

pub fn CapacitySearch.new() -> CapacitySearch { CapacitySearch {} }

// The next length at which the capacity just reaches `target`. A thicker wall holds less, and a
// formula can do anything, so the capacity may fall as well as rise. `capacity_at` gives 0 if it
// can't tell.
pub fn CapacitySearch.next_crossing(
  edit self,
  target: Volume,
  capacity_at: fn(Length) -> Volume,
) -> Length? {
  was_enough = capacity_at(rungs[@rung]) >= target
  while @rung + 1 < rungs.size {
    (lower, upper) = (rungs[@rung], rungs[@rung + 1])
    @rung += 1
    match (was_enough, capacity_at(upper) >= target) {
      (false, true) => return close_in(lower, upper, target, capacity_at)
      (true, false) => return close_in(upper, lower, target, capacity_at)
      else => continue
    }
  }

  none
}

fn close_in(
  too_little: Length,
  plenty: Length,
  target: Volume,
  capacity_at: fn(Length) -> Volume,
) -> Length {
  var short = too_little, enough = plenty
  while (enough - short).abs() > 1 {
    middle = (short + enough) / 2
    if capacity_at(middle) >= target { enough = middle } else { short = middle }
  }

  enough
}
