// The words and marks that are laid over the cross section.
import ../desk
import ../drawing/callouts { Label, labels }
import ../drawing/frame { Frame, Layout, Point, listed }
import ../rules/plan { Plan }
import ../rules/profile { widest }
import ../rules/stage { Stage }
import ../rules/units { Units }

pub view Annotations(
  plan: Plan,
  stage: Stage,
  units: Units,
  frame: Frame,
  layout: Layout,
  top: F64,
) {
  pot = plan.design.pot
  width = stage.drawn_size(widest(pot.body.section() + pot.lid_section()), plan.clay)
  reach = F64(width) * frame.scale / 2.0
  rim = frame.unfired_y(stage.drawn_size(plan.fired(:height), plan.clay))
  floor = frame.unfired_y(stage.drawn_size(pot.sizes.floor_height(), plan.clay))

  <text class="heading" x={layout.labels_at} y={top + 14.0}>"Caliper settings"</text>
  for label in labels(plan, stage, frame, layout) key label.callout.topic {
    topic = label.callout.topic
    measure = topic.related(stage).first_where(it => desk.sheet.entry_for(it) is not none)
      else topic.measure
    <g
      class="callout callout-{topic.name}"
      class.current={desk.current_measure == measure}
      role="button"
      tabindex="0"
      on.click={desk.choose_measure(measure)}
      on.keydown.enter={desk.choose_measure(measure)}
      on.keydown.space.prevent={desk.choose_measure(measure)}
    >
      <Gauge
        label={label}
        outer_left={frame.axis - reach - 14.0}
        rim={rim}
        floor={floor}
        ground={frame.zero}
      />
      <Caption
        label={label}
        plan={plan}
        stage={stage}
        units={units}
        layout={layout}
        reach={reach + 14.0}
      />
    </g>
  }
  <Capacity plan={plan} stage={stage} units={units} frame={frame}/>
  <g transform="translate(0 {top})"><Balls plan={plan} units={units} layout={layout}/></g>
}

view Gauge(label: Label, outer_left: F64, rim: F64, floor: F64, ground: F64) {
  (left, right) = (label.left, label.right)

  match label.callout.topic.gauge {
    :outside | :inside => {
      depth = if label.callout.topic.gauge is :outside { 9.0 } else { -9.0 }
      <line class="span" x1={left.x} x2={right.x} y1={left.y} y2={right.y}/>
      <polygon class="jaw" points={jaw(left, -depth)}/>
      <polygon class="jaw" points={jaw(right, depth)}/>
    }
    :upright if label.is_on_left => {
      <path
        class="rule"
        d="M {outer_left} {left.y} l -3.5 9 h 7 z V {ground} l -3.5 -9 h 7 l -3.5 9"
      />
    }
    :plumb => <path
      class="rule"
      d="M {left.x} {rim} l -3.5 9 h 7 z V {floor} l -3.5 -9 h 7 l -3.5 9 m -12 0 h 24"
    />
    :upright | :thickness => <circle
      class="jaw"
      cx={if label.is_on_left { left.x } else { right.x }}
      cy={left.y}
      r="2.8"
    />
  }
}

fn jaw(tip: Point, depth: F64) -> Text {
  listed([
    tip,
    Point { x: tip.x + depth, y: tip.y - 3.5 },
    Point { x: tip.x + depth, y: tip.y + 3.5 },
  ])
}

// A leader runs level until it's `reach` from the axis, which clears the pot, and then to its
// words.
view Caption(label: Label, plan: Plan, stage: Stage, units: Units, layout: Layout, reach: F64) {
  (fired, is_fine) = (label.callout.fired, label.callout.is_fine)
  (from, side) = if label.is_on_left { (label.left, -1.0) } else { (label.right, 1.0) }
  x = layout.axis + side * (layout.labels_at - layout.axis)
  elbow = layout.axis + side * reach

  // The height has a rule at the elbow, which its leader can leave from anywhere.
  turn = if label.callout.topic.gauge is :upright and label.is_on_left { label.y } else { from.y }

  <path class="leader" d="M {from.x} {from.y} H {elbow} V {turn} L {x - side * 7.0} {label.y}"/>
  <g
    class="caption"
    class.compact={layout is :compact}
    transform="translate({x} {label.y})"
    text-anchor={if label.is_on_left { "end" } else { "start" }}
  >
    <rect
      x={if label.is_on_left { -106 } else { -6 }}
      y={if layout is :wide { -23 } else { -21 }}
      width="112"
      height={if layout is :wide { 51 } else { 33 }}
      rx="4"
    />
    <text class="title" y="-9">{label.callout.topic.title}</text>
    <text class={stage.class} y={if layout is :wide { 10 } else { 7 }}>
      {stage.written_size(fired, plan.clay, units, is_fine)}
    </text>
    if layout is :wide and label.callout.topic is not :floor_to_leave {
      <text class="fired" y="23">"fires to {units.length(fired, is_fine)}"</text>
    }
  </g>
}

view Capacity(plan: Plan, stage: Stage, units: Units, frame: Frame) {
  sizes = plan.design.pot.sizes
  (floor, seat) = (frame.y(sizes.floor_height()), frame.y(sizes.seat_height()))

  // A plate is too shallow to hold the words, so they go above it.
  y = if floor - seat < 60.0 {
    frame.summit(plan, stage) - 24.0
  } else {
    floor - 0.4 * (floor - seat)
  }

  <g
    class="capacity"
    class.inside={y > seat}
    transform="translate({frame.axis} {y})"
    text-anchor="middle"
  >
    // The depth's rule breaks off behind the words.
    if stage is :throwing and y > seat { <rect x="-2" y="-27" width="4" height="50"/> }
    <text class="amount">{units.volume(plan.capacity())}</text>
    <text y="18">
      if sizes.get(:seat) > 0 { "up to the gallery" } else { "up to the brim" }
    </text>
  </g>
}

// The balls are in proportion to each other, but not to the pot.
view Balls(plan: Plan, units: Units, layout: Layout) {
  (body, lid) = (plan.body_ball(), plan.lid_ball())
  largest = F64(plan.clay.ball_width(max(max(body, lid), 1)))
  body_radius = 25.0 * F64(plan.clay.ball_width(body)) / largest
  lid_radius = 25.0 * F64(plan.clay.ball_width(lid)) / largest

  // In a compact picture the pot comes right up to the balls, so their weights go beside them.
  (x, y) = if layout is :wide {
    (0.0, 96.0)
  } else {
    (14.0 + 2.0 * (body_radius + lid_radius), 54.0)
  }

  <g class="balls">
    <text class="heading" y="14">"Ball of clay"</text>
    <circle cx={1.0 + body_radius} cy={74.0 - body_radius} r={body_radius}/>
    <text class="wet" x={x} y={y}>"about {units.weight(body)}"</text>
    if plan.has(:lid_width) {
      <circle cx={6.0 + 2.0 * body_radius + lid_radius} cy={74.0 - lid_radius} r={lid_radius}/>
      <text class="fired" x={x} y={y + 15.0}>"and {units.weight(lid)} for the lid"</text>
    }
  </g>
}
