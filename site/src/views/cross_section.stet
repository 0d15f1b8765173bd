// The picture of the fired pot inside its wet or leather-hard outline.
import ../drawing/callouts { spare_sky }
import ../drawing/frame { Frame, Layout, steady_scale }
import ../rules/plan { Plan }
import ../rules/profile { Ring }
import ../rules/stage { Stage }
import ../rules/units { Units, cm, inch }
import ./annotations { Annotations }

pub view CrossSection(plan: Plan, stage: Stage, units: Units, layout: Layout) {
  var previous_scale = 0.0
  live scale = steady_scale(@previous_scale, plan, layout)
  live frame = Frame.for_body(layout, @scale)
  live top = spare_sky(plan, stage, @frame, layout)

  task hold_scale {
    restart on @scale

    @previous_scale = @scale
  }

  pot = plan.design.pot

  <svg
    class="cross-section {stage.name} clay-{plan.clay.likeness().name}"
    viewBox="0 {@top} {layout.width} {layout.height - @top}"
    role="group"
    aria-label="Cross section of the fired pot inside its {stage.state} outline"
  >
    <defs>
      <pattern
        id="hatching"
        width="5"
        height="5"
        patternUnits="userSpaceOnUse"
        patternTransform="rotate(45)"
      >
        <line x1="0" y1="0" x2="0" y2="5"/>
      </pattern>
    </defs>
    <path class="ground" d="M {layout.axis - layout.room / 2.0} {layout.ground()} h {layout.room}"/>
    <g class="body">
      if stage is :trimming { <Offcuts plan={plan} frame={@frame}/> }
      <polygon class="hollow" points={@frame.polygon(stage.profile(pot.body.hollow(), plan.clay))}/>
      <Piece fired={pot.body.section()} outline={plan.outline(stage)} stage={stage} frame={@frame}/>
      <polygon class="contents" points={@frame.polygon(pot.body.hollow())}/>
    </g>
    if plan.has(:lid_width) {
      <g class="lid">
        <Piece
          fired={pot.lid_section()}
          outline={stage.profile(pot.lid_section(), plan.clay)}
          stage={stage}
          frame={@frame.for_lid(plan, stage)}
        />
      </g>
    }
    <Annotations plan={plan} stage={stage} units={units} frame={@frame} layout={layout} top={@top}/>
    <g transform="translate(1 {layout.height - 20.0})">
      match stage {
        :throwing => <ThrowingKey/>
        :trimming => <TrimmingKey has_foot={plan.has(:foot_width)} layout={layout}/>
      }
      <ScaleBar scale={@scale} units={units} right={layout.width - 2.0}/>
    </g>
  </svg>
}

view Offcuts(plan: Plan, frame: Frame) {
  <g class="offcuts">
    for at, rings in plan.design.pot.offcuts() key at {
      <polygon class="offcut" points={frame.polygon(Stage.trimming.profile(rings, plan.clay))}/>
    }
  </g>
}

view Piece(fired: [Ring], outline: [Ring], stage: Stage, frame: Frame) {
  <polygon class={stage.class} points={frame.polygon(outline)}/>
  <polygon class="fired" points={frame.polygon(fired)}/>
  <polygon class="hatched" points={frame.polygon(fired)}/>
}

view ThrowingKey() {
  <g class="key">
    <rect class="wet" width="20" height="12"/>
    <text x="27" y="11">"Wet, as thrown"</text>
    <rect class="fired" x="140" width="20" height="12"/>
    <text x="167" y="11">"Fired"</text>
  </g>
}

// In a compact picture, it takes two rows to leave room for the scale bar.
view TrimmingKey(has_foot: Bool, layout: Layout) {
  <g class="key">
    <g transform="translate(0 {if layout is :wide { 0 } else { -17 }})">
      <rect class="leather" width="20" height="12"/>
      <text x="27" y="11">"Leather hard, trimmed"</text>
      <rect class="fired" x="185" width="20" height="12"/>
      <text x="212" y="11">"Fired"</text>
    </g>
    <g transform="translate({if layout is :wide { 272 } else { 0 }} 0)">
      if has_foot {
        <rect class="offcut" width="20" height="12"/>
        <text x="27" y="11">"Clay to cut away"</text>
      } else {
        <text y="11">"No foot to cut"</text>
      }
    </g>
  </g>
}

view ScaleBar(scale: F64, units: Units, right: F64) {
  unit = if units is :metric { cm } else { inch }
  count = [50, 20, 10, 5, 2].first_where(it => F64(it * unit) * scale <= 150.0) else 1
  left = right - F64(count * unit) * scale

  <g class="scale-bar" transform="translate(0 4)">
    <rect x={left} width={right - left} height="4"/>
    <text x={left - 7.0} y="7" text-anchor="end">
      "{count} {if units is :metric { "cm" } else { "in" }}"
    </text>
  </g>
}
