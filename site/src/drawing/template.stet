// A stage's section at its real size, as an SVG file to print and cut a gauge from.
import markup
import ../rules/plan { Plan }
import ../rules/profile { highest, widest }
import ../rules/stage { Stage }
import ../rules/units { mm }
import ./frame { Frame }

// The file's units are millimeters.
const border = 10.0
const caption_height = 22.0

pub fn template(plan: Plan, stage: Stage) -> Text {
  body = plan.outline(stage)
  lid = stage.profile(plan.design.pot.lid_section(), plan.clay)
  width = max(F64(widest(body + lid)) / F64(mm), 100.0) + 2.0 * border
  for_body = Frame { axis: width / 2.0, zero: 0.0, scale: 1.0 / F64(mm) }
  for_lid = for_body.for_lid(plan, stage, gap: border)
  top = (for_lid.y(highest(lid)) - border).floor()
  height = caption_height + border - top
  doubt = if stage is :trimming and plan.clay.measured_drying is none { " (estimated)" } else { "" }

  file: Html = """
    <svg xmlns="http://www.w3.org/2000/svg" width="{width}mm" height="{height}mm" viewBox="0 {top} {width} {height}">
    <g fill="#dde8ef" stroke="black" stroke-width="0.25">
    <polygon points="{for_body.polygon(body)}"/>
    <polygon points="{for_lid.polygon(lid)}"/>
    </g>
    <g font-family="sans-serif" font-size="3.2">
    <text x="{border}" y="10">{stage.title}: {plan.sheet.title()}, {stage.state}{doubt} in {plan.clay.name}</text>
    <text x="{border}" y="16">Print at 100%, and check that this bar is 5 cm long.</text>
    <rect x="{border}" y="19" width="50" height="1.5"/>
    </g>
    </svg>
    """
  file.text()
}
