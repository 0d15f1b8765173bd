// The outline of a lid, which either drops into a gallery or rests on top of the rim.
import ./body { band }
import ./profile { Ring, rounded }
import ./sizes { Sizes }
import ./units { Length }

// A knob's outline above the dome. Each height and width is a percentage of the knob's width.
const knob_outline = [
  (6, 62), (14, 56), (22, 58), (30, 70), (38, 90), (44, 98), (50, 100), (57, 97), (63, 86),
  (68, 64), (71, 34), (72, 0),
]

const dome_steps = 24

// How far the flange hangs below the seat.
pub fn flange_depth(sizes: Sizes) -> Length {
  if sizes.get(:flange) > 0 { 2 * sizes.get(:lid_thickness) } else { 0 }
}

// The outline of the clay, from the middle of the underside round to the top of the knob. Heights
// are measured from the seat.
pub fn section(sizes: Sizes) -> List<Ring> {
  claim result.starts_with(underside(sizes)) and result.ends_with(top(sizes))

  var rings = underside(sizes)
  if sizes.get(:flange) > 0 {
    rings += band(from: 0, to: -flange_depth(sizes), first: span(sizes), second: sizes.get(:flange))
  }

  rings + [Ring { height: 0, width: sizes.get(:lid_width) }] + top(sizes)
}

// The dome springs from inside the throat, which leaves a flat brim for the lid to rest on.
fn span(sizes: Sizes) -> Length {
  flange = sizes.get(:flange)
  if flange > 0 { flange - 2 * sizes.get(:lid_thickness) } else { sizes.throat() }
}

pub fn underside(sizes: Sizes) -> List<Ring> {
  (above, thickness) = (bare_top(sizes), sizes.get(:lid_thickness))
  dome(span(sizes), from: 0, rise: sizes.get(:dome))
    .reversed()
    .map(ring => pulled_clear(ring, above, thickness))
}

// Moves a ring toward the middle of the seat, if need be, until it's `thickness` under each line of
// the dome that's `above` it.
fn pulled_clear(ring: Ring, above: [Ring], thickness: Length) -> Ring {
  var share = 1.0
  for at in 1..above.size {
    (lower, upper) = (above[at - 1], above[at])

    // `out` and `up` point square to the line, and both distances are measured that way.
    (out, up) = (F64(upper.height - lower.height), F64(lower.width - upper.width) / 2.0)
    to_ring = out * F64(ring.width) / 2.0 + up * F64(ring.height)
    to_line = out * F64(lower.width) / 2.0 + up * F64(lower.height)
    room = max(to_line - F64(thickness) * out.hypot(up), 0.0)
    if to_ring > room { share = min(share, room / to_ring) }
  }

  Ring {
    height: rounded((share * F64(ring.height)).floor()),
    width: rounded((share * F64(ring.width)).floor()),
  }
}

pub fn top(sizes: Sizes) -> List<Ring> {
  (width, thickness, rise) = (sizes.get(:lid_width), sizes.get(:lid_thickness), sizes.get(:dome))
  [Ring { height: thickness, width }]
    + with_knob(bare_top(sizes), thickness + rise, sizes.get(:knob))
}

fn bare_top(sizes: Sizes) -> List<Ring> {
  (width, thickness) = (sizes.get(:lid_width), sizes.get(:lid_thickness))
  dome(min(span(sizes) + 2 * thickness, width), from: thickness, rise: sizes.get(:dome))
}

// A parabola, from its edge up to its middle.
fn dome(span: Length, from: Length, rise: Length) -> List<Ring> {
  List.filled_by(dome_steps + 1, step => {
    out = 1.0 - F64(step) / F64(dome_steps)
    Ring { height: from + rounded(F64(rise) * (1.0 - out * out)), width: rounded(F64(span) * out) }
  })
}

fn with_knob(bare: [Ring], crown: Length, knob: Length) -> List<Ring> {
  if knob == 0 { return bare }
  bare.filter(ring => ring.width > knob * 3 / 4) + knob_outline.map(((up, across)) => Ring {
    height: crown + knob * up / 100,
    width: knob * across / 100,
  })
}
