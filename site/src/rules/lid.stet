// A lid, which either drops into a gallery or rests on top of the rim.
import ./body { band }
import ./clearance { are_apart, pinch }
import ./profile { Ring, rounded }
import ./sizes { Flaw, Sizes, said, thinnest_wall }
import ./units { Length }

// A knob's outline above the dome. Each height and width is a percentage of the knob's width.
const knob_outline = [
  (6, 62), (14, 56), (22, 58), (30, 70), (38, 90), (44, 98), (50, 100), (57, 97), (63, 86),
  (68, 64), (71, 34), (72, 0),
]

const dome_steps = 24

// A dome is drawn in straight lines, which take a hair from even a gentle one.
pub const thinnest_dome = thinnest_wall - 1

// Fails unless a lid of these sizes can be made, and will sit on its pot.
pub fn check(sizes: Sizes) {
  claim if succeeds { are_apart(underside(sizes), top(sizes), thinnest_dome) }

  (width, flange, throat) = (sizes.get(:lid_width), sizes.get(:flange), sizes.throat())
  if width <= throat {
    message = "A lid of {said(width)} would fall through a gap of {said(throat)}. Widen it, or the rim’s ledge."
    fail Flaw { measure: :lid_width, fault: :fit, message }
  }

  if sizes.get(:seat) > 0 and width > sizes.get(:opening) {
    message = "A lid of {said(width)} won’t go into an opening of {said(sizes.get(:opening))}."
    fail Flaw { measure: :lid_width, fault: :fit, message }
  }

  if flange > 0 and flange <= 2 * sizes.get(:lid_thickness) {
    message =
      "A flange this narrow would be solid, as the lid is {said(sizes.get(:lid_thickness))} thick."
    fail Flaw { measure: :flange, fault: :wall, message }
  }

  if sizes.get(:knob) >= width {
    fail Flaw { measure: :knob, fault: :size, message: "The knob has to be narrower than the lid." }
  }

  if pinch(underside(sizes), top(sizes), thinnest_dome) is not none {
    message =
      "A dome this steep would thin to under {said(thinnest_wall)}. Lower it, or thicken the lid."
    fail Flaw { measure: :dome, fault: :wall, message }
  }
}

// How far the flange hangs below the seat.
pub fn flange_depth(sizes: Sizes) -> Length {
  if sizes.get(:flange) > 0 { 2 * sizes.get(:lid_thickness) } else { 0 }
}

// The outline of the clay, from the middle of the underside round to the top of the knob. Heights
// are measured from the seat.
pub fn section(sizes: Sizes) -> List<Ring> {
  claim result.starts_with(underside(sizes)) and result.ends_with(top(sizes))

  var rings = underside(sizes)
  if sizes.get(:flange) > 0 {
    rings += band(from: 0, to: -flange_depth(sizes), first: span(sizes), second: sizes.get(:flange))
  }

  rings + [Ring { height: 0, width: sizes.get(:lid_width) }] + top(sizes)
}

// The dome springs from inside the throat, which leaves a flat brim for the lid to rest on.
fn span(sizes: Sizes) -> Length {
  flange = sizes.get(:flange)
  if flange > 0 { flange - 2 * sizes.get(:lid_thickness) } else { sizes.throat() }
}

pub fn underside(sizes: Sizes) -> List<Ring> {
  dome(span(sizes), from: 0, rise: sizes.get(:dome)).reversed()
}

pub fn top(sizes: Sizes) -> List<Ring> {
  (width, thickness, rise) = (sizes.get(:lid_width), sizes.get(:lid_thickness), sizes.get(:dome))
  bare = dome(min(span(sizes) + 2 * thickness, width), from: thickness, rise: rise)
  [Ring { height: thickness, width }] + with_knob(bare, thickness + rise, sizes.get(:knob))
}

// A parabola, from its edge up to its middle.
fn dome(span: Length, from: Length, rise: Length) -> List<Ring> {
  List.filled_by(dome_steps + 1, step => {
    out = 1.0 - F64(step) / F64(dome_steps)
    Ring { height: from + rounded(F64(rise) * (1.0 - out * out)), width: rounded(F64(span) * out) }
  })
}

fn with_knob(bare: [Ring], crown: Length, knob: Length) -> List<Ring> {
  if knob == 0 { return bare }
  bare.filter(ring => ring.width > knob * 3 / 4) + knob_outline.map(((up, across)) => Ring {
    height: crown + knob * up / 100,
    width: knob * across / 100,
  })
}
