// The pot without its lid, as a cross section.
import math { pi }
import ./contour { Contour, mix }
import ./profile { Level, Ring, rounded, volume }
import ./sizes { Flaw, Sizes, said, thinnest_wall }
import ./units { Length, Volume }

// `levels` is the wall, from the floor up to the seat. `underside` and `gallery` are the rest of
// the outline, below and above it.
pub type Body { pub readonly levels: List<Level>, underside: List<Ring>, gallery: List<Ring> }
  // No body has a wall that closes up, or that wears through.
  claim every level in @levels {
    level.inside > 0 and level.outside - level.inside >= 2 * thinnest_wall
  }

pub fn Body.new(sizes: Sizes) -> Body {
  levels = wall_levels(sizes)
  if levels.first_where(level => level.inside <= 0) is some(level) {
    message = "A wall of {said(sizes.get(:wall))} would meet itself where the pot is {said(level.outside)} across."
    fail Flaw { measure: :wall, fault: :wall, message }
  }

  if levels.any(level => level.outside - level.inside < 2 * thinnest_wall) {
    fail Flaw { measure: :wall, fault: :wall, message: "This wall is too thin to stand." }
  }

  Body { levels, underside: underside(sizes), gallery: gallery(sizes) }
}

// The outline of the clay. It starts under the floor, goes up the outside and comes down the
// inside.
pub fn Body.section(self) -> List<Ring> {
  // The inside of what's drawn is the hollow, ring for ring, and the capacity is its volume.
  claim result.reversed()[..@levels.size] == @hollow()
  claim @capacity() == volume(result.reversed()[..@levels.size])

  @underside + @levels.map(level => level.outer_ring()) + @gallery + @hollow().reversed()
}

pub fn Body.hollow(self) -> List<Ring> { @levels.map(level => level.inner_ring()) }

pub fn Body.capacity(self) -> Volume { volume(@hollow()) }

// What a pot of these sizes would hold, even one that can't be made. It steers the search for a
// size.
pub fn rough_capacity(sizes: Sizes) -> Volume {
  if sizes.seat_height() <= sizes.floor_height() { return 0 }
  volume(wall_levels(sizes)
    .map(level => Ring { height: level.height, width: max(level.inside, 0) }))
}

fn wall_levels(sizes: Sizes) -> List<Level> {
  contour = Contour(sizes)
  (floor, seat) = (sizes.floor_height(), sizes.seat_height())
  wall = F64(sizes.get(:wall))

  // Just under the seat, the wall swells or thins to the width of the lip and its ledge.
  at_seat = F64(sizes.get(:lip) + sizes.get(:ledge))
  swell_depth = max(min(wall + 1.2 * at_seat, F64(seat - floor) / 2.0), 1.0)

  landmarks =
    [sizes.get(:belly_height), sizes.collar_height()].filter(height => floor < height < seat)
  (heights_between(floor, seat, 64) + landmarks).sorted().map(height => {
    swell = smooth_step(1.0 - F64(seat - height) / swell_depth)
    thickness = mix(contour.cut_through(wall, F64(height)), at_seat, swell)
    outside = outer_ring(contour, height).width
    Level { height, inside: outside - rounded(2.0 * thickness), outside }
  })
}

fn underside(sizes: Sizes) -> List<Ring> {
  contour = Contour(sizes)
  lift = sizes.get(:foot_height)
  beside_floor =
    heights_between(lift, sizes.floor_height(), 6).map(height => outer_ring(contour, height))
  if not sizes.has(:foot_width) { return beside_floor }

  width = sizes.get(:foot_width)
  band(from: lift, to: 0, first: width - 2 * sizes.get(:foot_ring), second: width) + beside_floor
}

fn gallery(sizes: Sizes) -> List<Ring> {
  band(
    from: sizes.seat_height(),
    to: sizes.get(:height),
    first: sizes.rim_width(),
    second: sizes.get(:opening),
  )
}

// An upright ring of clay. Its outline goes out along one width, and comes back along the other.
pub fn band(from: Length, to: Length, first: Length, second: Length) -> List<Ring> {
  [(from, first), (to, first), (to, second), (from, second)].map(((height, width)) => Ring {
    height,
    width,
  })
}

fn outer_ring(contour: Contour, height: Length) -> Ring {
  Ring { height, width: rounded(2.0 * contour.radius_at(F64(height))) }
}

// They're closest together at the two ends, where a wall turns most sharply.
fn heights_between(low: Length, high: Length, steps: Size) -> List<Length> {
  List.filled_by(steps + 1, step => {
    rounded(mix(F64(low), F64(high), (1.0 - (pi * F64(step) / F64(steps)).cos()) / 2.0))
  })
}

fn smooth_step(share: F64) -> F64 {
  within = share.clamp(0.0, 1.0)
  within * within * (3.0 - 2.0 * within)
}
