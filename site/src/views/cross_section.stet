// The picture of the fired pot inside its wet outline.
import ../drawing/callouts { spare_sky }
import ../drawing/frame { Frame, Layout, steady_scale, when_wet }
import ../rules/clay { Clay }
import ../rules/plan { Plan }
import ../rules/profile { Ring }
import ../rules/units { Units, cm, inch }
import ./annotations { Annotations }

pub view CrossSection(plan: Plan, units: Units, layout: Layout) {
  var previous_scale = 0.0
  live scale = steady_scale(@previous_scale, plan, layout)
  live frame = Frame.for_body(layout, @scale)
  live top = spare_sky(plan, @frame, layout)

  task hold_scale {
    restart on @scale

    @previous_scale = @scale
  }

  pot = plan.design.pot

  <svg
    class="cross-section clay-{plan.clay.likeness().name}"
    viewBox="0 {@top} {layout.width} {layout.height - @top}"
    role="group"
    aria-label="Cross section of the fired pot inside its wet outline"
  >
    <defs>
      <pattern
        id="hatching"
        width="5"
        height="5"
        patternUnits="userSpaceOnUse"
        patternTransform="rotate(45)"
      >
        <line x1="0" y1="0" x2="0" y2="5"/>
      </pattern>
    </defs>
    <path class="ground" d="M {layout.axis - layout.room / 2.0} {layout.ground()} h {layout.room}"/>
    <g class="body">
      <polygon class="wet-hollow" points={@frame.polygon(when_wet(pot.body.hollow(), plan.clay))}/>
      <Piece rings={pot.body.section()} clay={plan.clay} frame={@frame}/>
      <polygon class="contents" points={@frame.polygon(pot.body.hollow())}/>
    </g>
    if plan.has(:lid_width) {
      <g class="lid">
        <Piece rings={pot.lid_section()} clay={plan.clay} frame={@frame.for_lid(plan)}/>
      </g>
    }
    <Annotations plan={plan} units={units} frame={@frame} layout={layout} top={@top}/>
    <g transform="translate(1 {layout.height - 20.0})">
      <Key/>
      <ScaleBar scale={@scale} units={units} right={layout.width - 2.0}/>
    </g>
  </svg>
}

view Piece(rings: [Ring], clay: Clay, frame: Frame) {
  <polygon class="wet" points={frame.polygon(when_wet(rings, clay))}/>
  <polygon class="fired" points={frame.polygon(rings)}/>
  <polygon class="hatched" points={frame.polygon(rings)}/>
}

view Key() {
  <g class="key">
    <rect class="wet" width="20" height="12"/>
    <text x="27" y="11">"Wet, as thrown"</text>
    <rect class="fired" x="140" width="20" height="12"/>
    <text x="167" y="11">"Fired"</text>
  </g>
}

view ScaleBar(scale: F64, units: Units, right: F64) {
  unit = if units is :metric { cm } else { inch }
  count = [50, 20, 10, 5, 2].first_where(it => F64(it * unit) * scale <= 150.0) else 1
  left = right - F64(count * unit) * scale

  <g class="scale-bar" transform="translate(0 4)">
    <rect x={left} width={right - left} height="4"/>
    <text x={left - 7.0} y="7" text-anchor="end">
      "{count} {if units is :metric { "cm" } else { "in" }}"
    </text>
  </g>
}
