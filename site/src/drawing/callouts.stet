// The labels on the drawing: what each one measures, and where it goes.
import ../rules/lid { flange_depth }
import ../rules/measures { Measure }
import ../rules/plan { Plan }
import ../rules/pot { Pot }
import ../rules/profile { Ring }
import ../rules/sizes { Sizes }
import ../rules/stage { Stage }
import ../rules/units { Length }
import ./frame { Frame, Layout, Point }

// Calipers close on the `outside` of a pot, or open against its `inside`. A `plumb` hangs down its
// middle.
pub type Gauge = outside | inside | upright | plumb | thickness

// What a label measures. A pot has the label just if its `measure` is more than nothing.
pub table Topic  | title: Str         | gauge: Gauge | measure: Measure {
  lid_width      | "Lid"              | :outside     | :lid_width
  flange         | "Flange"           | :outside     | :flange
  opening        | "Opening"          | :inside      | :opening
  ledge          | "Inside the ledge" | :inside      | :ledge
  belly          | "Belly"            | :outside     | :belly
  base           | "Base"             | :outside     | :base
  foot_width     | "Foot"             | :outside     | :foot_width
  inside_ring    | "Inside the ring"  | :inside      | :foot_width
  depth_to_cut   | "Depth to cut"     | :thickness   | :foot_height
  height         | "Height"           | :upright     | :height
  wall           | "Wall"             | :thickness   | :wall
  floor          | "Floor"            | :thickness   | :floor
  floor_to_leave | "Floor to leave"   | :thickness   | :foot_height
  depth          | "Depth"            | :plumb       | :height
}

table is_shown(topic: Topic, stage: Stage, has_foot: Bool) -> Bool {
  :belly or :base or :floor_to_leave or :depth | :trimming | _ => false
  :foot_width or :inside_ring or :depth_to_cut | :throwing | _ => false
  :floor | :throwing | true                                    => false
  _      | _         | _                                       => true
}

// The lines that a label may lead to, with the nearest first.
pub fn Topic.related(self, stage: Stage) -> List<Measure> {
  match self {
    :inside_ring => [:foot_ring, :foot_width]
    :floor if stage is :trimming => [:floor, :wall]
    :floor_to_leave => [:floor, :foot_height]
    else => [@measure]
  }
}

// `ring` is where the measurement is taken, on the fired pot.
pub data Callout { key topic: Topic, fired: Length, is_fine: Bool, ring: Ring }

pub fn callouts(plan: Plan, stage: Stage) -> List<Callout> {
  shown = Topic.all.filter(topic => is_shown(topic, stage, plan.has(:foot_width)))
  shown.filter(topic => plan.fired(topic.measure) > 0).map(topic => {
    fired = fired_size(topic, plan.design.pot.sizes)
    is_fine = plan.is_fine(if topic is :ledge { Measure.opening } else { topic.measure })
    Callout { topic, fired, is_fine, ring: taken_at(topic, fired, plan.design.pot) }
  })
}

fn fired_size(topic: Topic, sizes: Sizes) -> Length {
  match topic {
    :ledge => sizes.throat()
    :inside_ring => sizes.inside_ring()
    :floor_to_leave => sizes.floor_height()
    :depth => sizes.depth()
    else => sizes.get(topic.measure)
  }
}

fn taken_at(topic: Topic, fired: Length, pot: Pot) -> Ring {
  (sizes, levels) = (pot.sizes, pot.body.levels)
  wall = levels[levels.size / 3]
  (height, width) = match topic {
    :lid_width => (sizes.get(:lid_thickness) / 2, fired)
    :flange => (-flange_depth(sizes) / 2, fired)
    :opening => (sizes.get(:height), fired)
    :ledge => (sizes.seat_height(), fired)
    :belly => (sizes.get(:belly_height), fired)
    :base => (sizes.get(:foot_height), fired)
    :foot_width => (0, fired)
    :inside_ring => (sizes.get(:foot_height) / 3, fired)
    :depth_to_cut => (fired / 2, sizes.inside_ring() / 2)
    :height => (fired, sizes.rim_width())
    :wall => (wall.height, (wall.inside + wall.outside) / 2)
    :depth => (sizes.get(:height) - 3 * fired / 10, 0)
    :floor_to_leave => (fired / 4, levels[0].inside / 2)
    :floor => (sizes.floor_height() - fired / 2, levels[0].inside / 2)
  }

  Ring { height, width }
}

// `left` and `right` are the callout's two ends on the stage's outline, and `y` is where its words
// go.
pub data Label { callout: Callout, left: Point, right: Point, is_on_left: Bool, y: F64 }

// Caliper settings go down the right side, and the others down the left. A compact picture has only
// the right side.
pub fn labels(plan: Plan, stage: Stage, frame: Frame, layout: Layout) -> List<Label> {
  all = callouts(plan, stage).map(callout => {
    piece = if callout.topic.measure.section is :lid { frame.for_lid(plan, stage) } else { frame }
    ring = stage.ring(callout.ring, plan.clay)
    is_on_left = layout is :wide and callout.topic.gauge is :upright | :plumb | :thickness
    Label {
      callout,
      left: piece.left(ring),
      right: piece.right(ring),
      is_on_left,
      y: piece.y(ring.height),
    }
  })

  in_column(all.filter(label => label.is_on_left), layout, top: 170)
    + in_column(all.filter(label => not label.is_on_left), layout, top: 50)
}

// How much of the picture's top is left empty by a low pot, and can be cut off. It changes in large
// steps, so that the picture seldom moves while a size is being adjusted.
pub fn spare_sky(plan: Plan, stage: Stage, frame: Frame, layout: Layout) -> F64 {
  summit = frame.summit(plan, stage)
  top = min(summit, labels(plan, stage, frame, layout).map(label => label.y).min() else summit)
  max(((top - 150.0) / 80.0).floor() * 80.0, 0.0)
}

fn in_column(unplaced: [Label], layout: Layout, top: Int) -> List<Label> {
  gap: Size = if layout is :wide { 52 } else { 34 }
  var column = unplaced.sorted_by(label => label.y)
  wanted = column.map(label => label.y.to_int_clamped(top, 10_000))
  for at, y in spread(wanted, gap, bottom: layout.ground().to_int_clamped() - 10) {
    column[at].y = F64(y)
  }

  column
}

// Moves labels from where they'd like to be until they're a `gap` apart, and none is past `bottom`.
fn spread(wanted: [Int], gap: Size, bottom: Int) -> List<Int> {
  claim result.size == wanted.size and every y in result { y <= bottom }
  claim every at in 1..result.size { result[at] - result[at - 1] >= gap }

  var placed = List<Int>()
  for at, y in wanted {
    invariant if placed.last() is some(above) { above <= bottom - (wanted.size - at) * gap }

    clear = if placed.last() is some(above) { max(y, above + gap) } else { y }
    placed.push(min(clear, bottom - (wanted.size - 1 - at) * gap))
  }

  placed
}

expect spread([10, 12, 50, 99, 100], gap: 10, bottom: 100) == [10, 20, 50, 90, 100]
