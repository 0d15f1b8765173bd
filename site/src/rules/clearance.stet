// Whether two profiles keep their distance, measured in every direction and not just on the level.
import ./profile { Ring }
import ./units { Length }

part proofs/clearance

// A step across and up a cross section. A ring's width is twice its radius, so heights are doubled
// to match, and both are in halves of a Length.
type Offset { out: Int, up: Int }

fn offset(from: Ring, to: Ring) -> Offset {
  Offset { out: to.width - from.width, up: 2 * (to.height - from.height) }
}

// A point on each of two lines. Both lines are cut into equal parts, as many as you like.
type Cuts { parts: Size, first: Size, second: Size } where first <= parts and second <= parts

// From the first point to the second, on one axis. It's scaled up by `parts`, so that it's whole.
spec fn Cuts.across(self, a: Int, b: Int, c: Int, d: Int) -> Int {
  c * (@parts - @second) + d * @second - (a * (@parts - @first) + b * @first)
}

// Every point between `a` and `b` is at least `gap` from every point between `c` and `d`.
pub spec fn lines_are_apart(a: Ring, b: Ring, c: Ring, d: Ring, gap: Length) -> Bool {
  opaque

  every cuts: Cuts {
    out = cuts.across(a.width, b.width, c.width, d.width)
    up = 2 * cuts.across(a.height, b.height, c.height, d.height)
    is_at_least(out, up, 2 * gap * cuts.parts)
  }
}

spec fn is_at_least(out: Int, up: Int, length: Int) -> Bool {
  out * out + up * up >= length * length
}

pub spec fn are_apart(first: [Ring], second: [Ring], gap: Length) -> Bool {
  every i in 1..first.size {
    every j in 1..second.size {
      lines_are_apart(first[i - 1], first[i], second[j - 1], second[j], gap)
    }
  }
}

// A ring of `first` that's next to where it comes within `gap` of `second`, if it does.
pub fn pinch(first: [Ring], second: [Ring], gap: Length) -> Ring? {
  claim if result is none { are_apart(first, second, gap) }

  for i in 1..first.size {
    for j in 1..second.size {
      if not clears(first[i - 1], first[i], second[j - 1], second[j], gap) { return first[i] }
    }
  }

  none
}

// The shortest way between two lines is square to one of them, or else joins two of their ends.
fn clears(a: Ring, b: Ring, c: Ring, d: Ring, gap: Length) -> Bool {
  claim if result { lines_are_apart(a, b, c, d, gap) }

  // Most pairs are settled by their heights alone.
  if min(c.height, d.height) - max(a.height, b.height) >= gap.abs() {
    proof a_lead_is_a_distance(a, b, c, d, gap, Offset { out: 0, up: 1 }, 2 * gap.abs())
    return true
  }

  if min(a.height, b.height) - max(c.height, d.height) >= gap.abs() {
    proof a_lead_is_a_distance(a, b, c, d, gap, Offset { out: 0, up: -1 }, 2 * gap.abs())
    return true
  }

  joins: List<Offset> = [offset(a, c), offset(a, d), offset(b, c), offset(b, d)]
  for way in [square_to(a, b), square_to(c, d), square_to(b, a), square_to(d, c)] + joins {
    lead = min(min(way.dot(joins[0]), way.dot(joins[1])), min(way.dot(joins[2]), way.dot(joins[3])))
    if lead > 0 and i128(lead) * lead >= i128(4 * gap * gap) * way.dot(way) {
      proof a_lead_is_a_distance(a, b, c, d, gap, way, lead)
      return true
    }
  }

  false
}

fn square_to(from: Ring, to: Ring) -> Offset {
  line = offset(from, to)
  Offset { out: line.up, up: -line.out }
}

fn Offset.dot(self, other: Offset) -> Int { @out * other.out + @up * other.up }
