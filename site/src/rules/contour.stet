// The curve of a pot's outside. It runs from the base, through the belly, to the collar.
import math { pi }
import ./sizes { Sizes }

pub type Contour { base: Point, belly: Point, collar: Point, roundness: F64, has_collar: Bool }

type Point { height: F64, radius: F64 }

fn point(height: Int, width: Int) -> Point {
  Point { height: F64(height), radius: F64(width) / 2.0 }
}

// A bowl has no belly, so its one curve sweeps up to the rim.
pub fn Contour.new(sizes: Sizes) -> Contour {
  collar = point(sizes.collar_height(), sizes.rim_width())
  Contour {
    base: point(sizes.get(:foot_height), sizes.get(:base)),
    belly: if sizes.has(:belly) {
      point(sizes.get(:belly_height), sizes.get(:belly))
    } else {
      collar
    },
    collar,
    roundness: (F64(sizes.get(:curve)) / 1000.0).clamp(0.0, 1.0),
    has_collar: sizes.collar_height() < sizes.get(:height),
  }
}

pub fn Contour.radius_at(self, height: F64) -> F64 {
  if height >= @collar.height { return @collar.radius }
  if height <= @base.height { return @base.radius }

  is_shoulder = height > @belly.height
  end = if is_shoulder { @collar } else { @base }
  along = (height - @belly.height) / (end.height - @belly.height)
  turned = @turn(if is_shoulder and @has_collar { eased_into_collar(along) } else { along })
  mix(@belly.radius, end.radius, turned)
}

// How far the wall has turned in, when it's some of the way from the belly to an end. As the
// roundness grows, a straight line becomes a parabola, and that becomes most of an ellipse.
fn Contour.turn(self, along: F64) -> F64 {
  if @roundness <= 0.5 { return along.pow(1.0 + 2.0 * @roundness) }
  ellipse = (1.0 - (1.0 - 0.96 * along * along).sqrt()) / 0.8
  mix(along * along, ellipse, 2.0 * @roundness - 1.0)
}

// Slows the last part of a shoulder to a stop, so that it meets the collar without a corner.
fn eased_into_collar(along: F64) -> F64 {
  bend = 0.35
  into_bend = max(along - (1.0 - bend), 0.0)
  (along - into_bend * into_bend / (2.0 * bend)) / (1.0 - bend / 2.0)
}

// A wall is measured square to its surface, so a level cut through one that leans is wider. This
// finds that width by rolling a ball, whose radius is the wall's thickness, down the inside of the
// curve.
pub fn Contour.cut_through(self, wall: F64, height: F64) -> F64 {
  radius = @radius_at(height)
  var widest = wall
  for step in -7..=7 {
    angle = F64(step) * pi / 16.0
    center = @radius_at(height + wall * angle.sin()) - wall * angle.cos()
    widest = max(widest, radius - center)
  }

  widest
}

pub fn mix(from: F64, to: F64, share: F64) -> F64 { from + (to - from) * share }
