// Where a pot goes in the picture, and how large it's drawn.
import ../rules/plan { Plan }
import ../rules/profile { Ring, highest, lowest, widest }
import ../rules/stage { Stage }
import ../rules/units { Drawn, Length }

// The lid is drawn lifted off, by this much, so that the gallery shows.
const lid_gap = 26.0

// `room` is the most width that the pot may take, and `top` is as high as it may reach.
pub table Layout | width: F64 | height: F64 | axis: F64 | room: F64 | top: F64 | labels_at: F64 {
  wide           | 760.0      | 590.0       | 370.0     | 440.0     | 4.0      | 632.0
  compact        | 410.0      | 410.0       | 140.0     | 256.0     | 84.0     | 300.0
}

pub fn Layout.ground(self) -> F64 { @height - 46.0 }

pub data Point { x: F64, y: F64 }

// `scale` is the picture's units for each unit of a Length, and `zero` is where heights start from.
pub data Frame { axis: F64, zero: F64, scale: F64 }

pub fn Frame.for_body(layout: Layout, scale: F64) -> Frame {
  Frame { axis: layout.axis, zero: layout.ground(), scale }
}

pub fn Frame.for_lid(self, plan: Plan, stage: Stage, gap: F64 = lid_gap) -> Frame {
  rim = stage.drawn_size(plan.fired(:height), plan.clay)
  clearance = rim - stage.drawn_size(lowest(plan.design.pot.lid_section()), plan.clay)
  Frame { ..self, zero: @unfired_y(clearance) - gap }
}

// The top of the unfired lid, or of the gap where one would be.
pub fn Frame.summit(self, plan: Plan, stage: Stage) -> F64 {
  @for_lid(plan, stage)
    .unfired_y(stage.drawn_size(highest(plan.design.pot.lid_section()), plan.clay))
}

pub fn Frame.y(self, height: Length) -> F64 { @zero - F64(height) * @scale }

pub fn Frame.unfired_y(self, height: Drawn) -> F64 { @y(Int(height)) }

pub fn Frame.left(self, ring: Ring) -> Point {
  Point { x: @axis - F64(ring.width) * @scale / 2.0, y: @y(ring.height) }
}

pub fn Frame.right(self, ring: Ring) -> Point {
  Point { x: @axis + F64(ring.width) * @scale / 2.0, y: @y(ring.height) }
}

// A profile and its mirror image, as the points of one polygon.
pub fn Frame.polygon(self, rings: [Ring]) -> Text {
  listed(rings.map(ring => @right(ring)) + rings.reversed().map(ring => @left(ring)))
}

pub fn listed(points: [Point]) -> Text {
  points.map(point => "{point.x.to_fixed(2)},{point.y.to_fixed(2)}").join(" ")
}

// If every pot filled the picture, a larger one would look no larger. So the scale is kept until
// the pot outgrows the picture, or becomes small in it.
pub fn steady_scale(previous: F64, plan: Plan, layout: Layout) -> F64 {
  (body, lid) = (plan.design.pot.body.section(), plan.design.pot.lid_section())
  width = plan.clay.wet(widest(body + lid))
  height = plan.clay.wet(highest(body) + highest(lid) - lowest(lid))
  largest = min(layout.room / F64(width), (layout.ground() - layout.top - lid_gap) / F64(height))
  if 0.72 * largest <= previous <= largest { previous } else { 0.9 * largest }
}
