// The labels on the drawing: what each one measures, and where it goes.
import ../rules/lid { flange_depth }
import ../rules/measures { Measure }
import ../rules/plan { Plan }
import ../rules/profile { Ring }
import ../rules/stage { Stage }
import ../rules/units { Length }
import ./frame { Frame, Layout, Point }

// Calipers close on the `outside` of a pot, or open against its `inside`.
pub type Gauge = outside | inside | upright | thickness

// `ring` is where the measurement is taken, on the fired pot.
pub data Callout {
  key measure: Measure,
  title: Text,
  gauge: Gauge,
  fired: Length,
  is_fine: Bool,
  ring: Ring,
}

pub fn callouts(plan: Plan) -> List<Callout> {
  sizes = plan.design.pot.sizes
  rim = Ring { height: sizes.get(:height), width: sizes.rim_width() }
  levels = plan.design.pot.body.levels
  wall = levels[levels.size / 3]
  in_wall = Ring { height: wall.height, width: (wall.inside + wall.outside) / 2 }
  in_floor = Ring {
    height: sizes.floor_height() - sizes.get(:floor) / 2,
    width: levels[0].inside / 2,
  }

  [
    across(plan, :lid_width, "Lid", :outside, sizes.get(:lid_thickness) / 2),
    across(plan, :flange, "Flange", :outside, -flange_depth(sizes) / 2),
    across(plan, :opening, "Opening", :inside, rim.height),
    Callout {
      measure: :ledge,
      title: "Inside the ledge",
      gauge: :inside,
      fired: sizes.throat(),
      is_fine: plan.is_fine(:opening),
      ring: Ring { height: sizes.seat_height(), width: sizes.throat() },
    },
    across(plan, :belly, "Belly", :outside, sizes.get(:belly_height)),
    across(plan, :base, "Base", :outside, sizes.get(:foot_height)),
    across(plan, :foot_width, "Foot", :outside, 0),
    taken_at(plan, :height, "Height", :upright, rim),
    taken_at(plan, :wall, "Wall", :thickness, in_wall),
    taken_at(plan, :floor, "Floor", :thickness, in_floor),
  ].filter(callout => sizes.get(callout.measure) > 0)
}

fn across(plan: Plan, measure: Measure, title: Str, gauge: Gauge, height: Length) -> Callout {
  taken_at(plan, measure, title, gauge, Ring { height, width: plan.fired(measure) })
}

fn taken_at(plan: Plan, measure: Measure, title: Str, gauge: Gauge, ring: Ring) -> Callout {
  Callout {
    measure,
    title,
    gauge,
    fired: plan.fired(measure),
    is_fine: plan.is_fine(measure),
    ring,
  }
}

// `left` and `right` are the callout's two ends on the stage's outline, and `y` is where its words go.
pub data Label { callout: Callout, left: Point, right: Point, is_on_left: Bool, y: F64 }

// Caliper settings go down the right side, and the others down the left. A compact picture has only
// the right side.
pub fn labels(plan: Plan, stage: Stage, frame: Frame, layout: Layout) -> List<Label> {
  all = callouts(plan).map(callout => {
    piece = if callout.measure.section is :lid { frame.for_lid(plan, stage) } else { frame }
    ring = stage.ring(callout.ring, plan.clay)
    is_on_left = layout is :wide and callout.gauge is :upright | :thickness
    Label {
      callout,
      left: piece.left(ring),
      right: piece.right(ring),
      is_on_left,
      y: piece.y(ring.height),
    }
  })

  in_column(all.filter(label => label.is_on_left), layout, top: 170)
    + in_column(all.filter(label => not label.is_on_left), layout, top: 50)
}

// How much of the picture's top is left empty by a low pot, and can be cut off. It changes in large
// steps, so that the picture seldom moves while a size is being adjusted.
pub fn spare_sky(plan: Plan, stage: Stage, frame: Frame, layout: Layout) -> F64 {
  summit = frame.summit(plan, stage)
  top = min(summit, labels(plan, stage, frame, layout).map(label => label.y).min() else summit)
  max(((top - 150.0) / 80.0).floor() * 80.0, 0.0)
}

fn in_column(unplaced: [Label], layout: Layout, top: Int) -> List<Label> {
  gap: Size = if layout is :wide { 52 } else { 34 }
  var column = unplaced.sorted_by(label => label.y)
  wanted = column.map(label => label.y.to_int_clamped(top, 10_000))
  for at, y in spread(wanted, gap, bottom: layout.ground().to_int_clamped() - 10) {
    column[at].y = F64(y)
  }

  column
}

// Moves labels from where they'd like to be until they're a `gap` apart, and none is past `bottom`.
fn spread(wanted: [Int], gap: Size, bottom: Int) -> List<Int> {
  claim result.size == wanted.size and every y in result { y <= bottom }
  claim every at in 1..result.size { result[at] - result[at - 1] >= gap }

  var placed = List<Int>()
  for at, y in wanted {
    invariant if placed.last() is some(above) { above <= bottom - (wanted.size - at) * gap }

    clear = if placed.last() is some(above) { max(y, above + gap) } else { y }
    placed.push(min(clear, bottom - (wanted.size - 1 - at) * gap))
  }

  placed
}

expect spread([10, 12, 50, 99, 100], gap: 10, bottom: 100) == [10, 20, 50, 90, 100]
