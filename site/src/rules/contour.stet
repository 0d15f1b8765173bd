// The curve of a pot's outside. It runs from the base, through the belly, to the collar.
import ./profile { rounded }
import ./sizes { Sizes }
import ./units { Length }

pub type Contour { base: Point, belly: Point, collar: Point, roundness: F64, has_collar: Bool }

type Point { height: F64, radius: F64 }

fn point(height: Int, width: Int) -> Point {
  Point { height: F64(height), radius: F64(width) / 2.0 }
}

// A bowl has no belly, so its one curve sweeps up to the rim.
pub fn Contour.new(sizes: Sizes) -> Contour {
  roundness = (F64(sizes.get(:curve)) / 1000.0).clamp(0.0, 1.0)
  base = point(sizes.get(:foot_height), sizes.get(:base))
  belly = point(sizes.get(:belly_height), sizes.get(:belly))
  collar = if sizes.has(:belly) {
    collar_above(belly, last_lean(roundness), sizes)
  } else {
    collar_above(base, 1.0, sizes)
  }

  Contour {
    base,
    belly: if sizes.has(:belly) { belly } else { collar },
    collar,
    roundness,
    has_collar: sizes.collar_height() < sizes.get(:height),
  }
}

// A wall that flared right up to the seat would undercut the lip. So it turns upright soon enough
// that a line from `start`, leaning `lean` times as far as it needs to, misses the corner of the
// opening by the lip's thickness.
fn collar_above(start: Point, lean: F64, sizes: Sizes) -> Point {
  asked = point(sizes.collar_height(), sizes.rim_width())
  (lip, seat) = (F64(sizes.get(:lip)), F64(sizes.seat_height()))
  (flare, rise) = (lean * (asked.radius - start.radius), seat - start.height)
  if flare <= 0.0 or rise <= 0.0 { return asked }

  tangent = max(rise * rise + flare * (flare - 2.0 * lip), 0.0).sqrt()
  upright = min((lip * flare / (rise + tangent)).floor() + 1.0, rise - 1.0)
  Point { ..asked, height: min(asked.height, seat - upright) }
}

pub fn Contour.upright_from(self) -> Length { rounded(@collar.height) }

pub fn Contour.radius_at(self, height: F64) -> F64 {
  if height >= @collar.height { return @collar.radius }
  if height <= @base.height { return @base.radius }

  is_shoulder = height > @belly.height
  end = if is_shoulder { @collar } else { @base }
  along = (height - @belly.height) / (end.height - @belly.height)
  turned = @turn(if is_shoulder and @has_collar { eased_into_collar(along) } else { along })
  mix(@belly.radius, end.radius, turned)
}

// How far the wall has turned in, when it's some of the way from the belly to an end. As the
// roundness grows, a straight line becomes a parabola, and that becomes most of an ellipse.
fn Contour.turn(self, along: F64) -> F64 {
  if @roundness <= 0.5 { return along.pow(1.0 + 2.0 * @roundness) }
  ellipse = (1.0 - (1.0 - 0.96 * along * along).sqrt()) / 0.8
  mix(along * along, ellipse, 2.0 * @roundness - 1.0)
}

// The slope of `turn` at its end, where it's greatest.
fn last_lean(roundness: F64) -> F64 {
  if roundness <= 0.5 { 1.0 + 2.0 * roundness } else { mix(2.0, 6.0, 2.0 * roundness - 1.0) }
}

// Slows the last part of a shoulder to a stop, so that it meets the collar without a corner.
fn eased_into_collar(along: F64) -> F64 {
  bend = 0.35
  into_bend = max(along - (1.0 - bend), 0.0)
  (along - into_bend * into_bend / (2.0 * bend)) / (1.0 - bend / 2.0)
}

pub fn mix(from: F64, to: F64, share: F64) -> F64 { from + (to - from) * share }
