// The pot without its lid, as a cross section.
import math { pi }
import ./clearance { are_apart, pinch }
import ./contour { Contour, mix }
import ./inset { inset }
import ./measures { Measure }
import ./message { Message }
import ./profile { Level, Ring, rounded, volume }
import ./sizes { Flaw, Sizes, thinnest_wall }
import ./units { Length, Volume }

// `levels` is the wall, from the floor up to the seat. `foot`, `beside_floor` and `gallery` are the
// rest of the outline, below and above it.
pub type Body {
  pub readonly levels: List<Level>,
  pub readonly thinnest: Length,
  pub readonly foot: List<Ring>,
  beside_floor: List<Ring>,
  gallery: List<Level>,
}
  // No body has a wall that closes up, or that wears through.
  claim every level in @levels {
    level.inside > 0 and level.outside - level.inside >= 2 * thinnest_wall
  }
  // However the wall leans, no point of its inside is nearer than `thinnest` to its outside.
  claim @thinnest >= thinnest_wall
  claim are_apart(
    inner_rings(@levels + @gallery),
    @beside_floor + outer_rings(@levels + @gallery),
    @thinnest,
  )

spec fn inner_rings(levels: [Level]) -> [Ring] { levels.map(level => level.inner_ring()) }

spec fn outer_rings(levels: [Level]) -> [Ring] { levels.map(level => level.outer_ring()) }

pub fn Body.new(sizes: Sizes) -> Body {
  claim if succeeds { result.thinnest >= min(sizes.get(:wall), sizes.get(:lip)) }
  claim if succeeds { result.foot == foot(sizes) }

  outside = outer_wall(sizes)
  levels = wall_levels(sizes, outside)
  if levels.first_where(level => level.inside <= 0) is some(level) {
    message = Message.in_units(units => {
      wall = units.compared(sizes.get(:wall), level.outside / 2)
      width = units.compared(level.outside, 2 * sizes.get(:wall))
      "A wall of {wall} would meet itself where the pot is {width} across."
    })

    fail Flaw { measure: :wall, fault: :wall, message }
  }

  if levels.any(level => level.outside - level.inside < 2 * thinnest_wall) {
    fail Flaw { measure: :wall, fault: :wall, message: Message("This wall is too thin to stand.") }
  }

  beside_floor = outside.filter(ring => ring.height < sizes.floor_height())
  above_seat = gallery(sizes)
  to_rim = levels + above_seat
  measure = if sizes.get(:lip) < sizes.get(:wall) { Measure.lip } else { Measure.wall }
  thinnest = max(sizes.get(measure), thinnest_wall)
  (inner, outer) =
    (to_rim.map(level => level.inner_ring()), to_rim.map(level => level.outer_ring()))
  if pinch(inner, beside_floor + outer, thinnest) is some(ring) {
    message = Message.in_units(
      units => "The wall turns too sharply to stay {units.length(thinnest)} thick, {units.length(ring.height)} up. Thin it, or lower the belly."
    )
    fail Flaw { measure, fault: :wall, message }
  }

  Body { levels, thinnest, foot: foot(sizes), beside_floor, gallery: above_seat }
}

// The outline of the clay. It starts under the floor, goes up the outside and comes down the
// inside.
pub fn Body.section(self) -> List<Ring> {
  // The inside of what's drawn is the hollow, ring for ring, and the capacity is its volume.
  claim result.reversed()[..@levels.size] == @hollow()
  claim @capacity() == volume(result.reversed()[..@levels.size])

  // Above the foot, what's drawn is just the two faces that are kept apart.
  spec wall = @levels + @gallery
  claim result == @foot + @beside_floor + outer_rings(wall) + inner_rings(wall).reversed()

  @foot + @above_foot()
}

// The part of the section that starts at the edge of the base.
pub fn Body.above_foot(self) -> List<Ring> {
  to_rim = @levels + @gallery
  @beside_floor
    + to_rim.map(level => level.outer_ring())
    + to_rim.map(level => level.inner_ring()).reversed()
}

pub fn Body.hollow(self) -> List<Ring> { @levels.map(level => level.inner_ring()) }

pub fn Body.capacity(self) -> Volume { volume(@hollow()) }

// What a pot of these sizes would hold, even one that can't be made. It steers the search for a
// size.
pub fn rough_capacity(sizes: Sizes) -> Volume {
  if sizes.seat_height() <= sizes.floor_height() { return 0 }
  volume(wall_levels(sizes, outer_wall(sizes))
    .map(level => Ring { height: level.height, width: max(level.inside, 0) }))
}

// The outside of the wall, from the base up to the seat.
fn outer_wall(sizes: Sizes) -> List<Ring> {
  contour = Contour(sizes)
  (base, floor, seat) = (sizes.get(:foot_height), sizes.floor_height(), sizes.seat_height())

  // The wall may turn a corner at the belly, and the inside needs a few rings to get round that.
  // It also needs one right under the mouth, which can't give way itself.
  near_belly = [-2, -1, 0, 1, 2].map(step => sizes.get(:belly_height) + step * sizes.get(:wall) / 2)
  landmarks =
    (near_belly + [contour.upright_from(), seat - 1]).filter(height => base < height < seat)
  var heights =
    (heights_between(base, floor, 6) + heights_between(floor, seat, 64) + landmarks).sorted()
  heights.dedup()

  // Rounding up never takes clay from the wall. The small allowance keeps a whole width whole.
  heights.map(height => Ring {
    height,
    width: rounded((2.0 * contour.radius_at(F64(height)) - 1e-6).ceil()),
  })
}

fn wall_levels(sizes: Sizes, outside: [Ring]) -> List<Level> {
  (floor, seat) = (sizes.floor_height(), sizes.seat_height())
  (wall, lip, ledge) = (F64(sizes.get(:wall)), F64(sizes.get(:lip)), F64(sizes.get(:ledge)))

  // Just under the seat, the wall swells or thins to the lip's thickness, and grows its ledge.
  depth = max(min(wall + 1.2 * (lip + ledge), F64(seat - floor) / 2.0), 1.0)

  outer = outside.filter(ring => ring.height >= floor)

  // Rounding a thickness up could make the pot narrower than its mouth, and take a flange's play.
  inner = inset(outside, outer.map(ring => ring.height), height => {
    rounded(mix(wall, lip, swell(seat - height, depth)).floor())
  })

  List.filled_by(outer.size, at => {
    height = outer[at].height
    under_ledge = inner[at].width - rounded(2.0 * ledge * swell(seat - height, depth))
    Level {
      height,
      inside: if height == seat { sizes.throat() } else { under_ledge },
      outside: outer[at].width,
    }
  })
}

pub fn foot(sizes: Sizes) -> List<Ring> {
  if not sizes.has(:foot_width) { return [] }

  (lift, width) = (sizes.get(:foot_height), sizes.get(:foot_width))
  band(from: lift, to: 0, first: sizes.inside_ring(), second: width)
}

fn gallery(sizes: Sizes) -> List<Level> {
  (inside, outside) = (sizes.get(:opening), sizes.rim_width())
  [sizes.seat_height(), sizes.get(:height)].map(height => Level { height, inside, outside })
}

// An upright ring of clay. Its outline goes out along one width, and comes back along the other.
pub fn band(from: Length, to: Length, first: Length, second: Length) -> List<Ring> {
  [(from, first), (to, first), (to, second), (from, second)].map(((height, width)) => Ring {
    height,
    width,
  })
}

// They're closest together at the two ends, where a wall turns most sharply.
fn heights_between(low: Length, high: Length, steps: Size) -> List<Length> {
  List.filled_by(steps + 1, step => {
    rounded(mix(F64(low), F64(high), (1.0 - (pi * F64(step) / F64(steps)).cos()) / 2.0))
  })
}

// It goes smoothly from 0, at `depth` below the seat, to 1 at the seat.
fn swell(below_seat: Length, depth: F64) -> F64 {
  within = (1.0 - F64(below_seat) / depth).clamp(0.0, 1.0)
  within * within * (3.0 - 2.0 * within)
}
