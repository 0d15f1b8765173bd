// Finds the length at which a pot holds what's been asked for.
import ./sizes { largest_size }
import ./units { Length, Volume, mm }

// The lengths to try first, which grow by an eighth each time.
pub const rungs = ladder()

fn ladder() -> List<Length> {
  var lengths = List<Length>()
  var length = 1 * mm
  while length < largest_size {
    lengths.push(length)
    length += length / 8
  }

  lengths + [largest_size]
}

// The lengths at which the capacity just reaches `target`. A thicker wall holds less, and a formula
// can do anything, so the capacity may fall as well as rise. `capacity_at` gives 0 if it can't
// tell.
pub fn crossings(target: Volume, capacity_at: fn(Length) -> Volume) -> List<Length> {
  is_enough = rungs.map(length => capacity_at(length) >= target)
  var found = List<Length>()
  for at in 1..rungs.size {
    (lower, upper) = (rungs[at - 1], rungs[at])
    match (is_enough[at - 1], is_enough[at]) {
      (false, true) => found.push(close_in(lower, upper, target, capacity_at))
      (true, false) => found.push(close_in(upper, lower, target, capacity_at))
      else => continue
    }
  }

  found
}

fn close_in(
  too_little: Length,
  plenty: Length,
  target: Volume,
  capacity_at: fn(Length) -> Volume,
) -> Length {
  var short = too_little, enough = plenty
  while (enough - short).abs() > 1 {
    middle = (short + enough) / 2
    if capacity_at(middle) >= target { enough = middle } else { short = middle }
  }

  enough
}
