part of clearance

spec fn reach(way: Offset, ring: Ring) -> Int { way.out * ring.width + way.up * 2 * ring.height }

// If both ends of one line are ahead of both ends of the other, in some direction, then the whole
// of it is.
proof fn a_lead_is_a_distance(
  a: Ring,
  b: Ring,
  c: Ring,
  d: Ring,
  gap: Length,
  way: Offset,
  lead: Int,
) {
  require way.out != 0 or way.up != 0
  require min(reach(way, c), reach(way, d)) - max(reach(way, a), reach(way, b)) >= lead >= 0
  require lead * lead >= 4 * gap * gap * (way.out * way.out + way.up * way.up)
  claim lines_are_apart(a, b, c, d, gap)

  prove every cuts: Cuts {
    is_at_least(
      cuts.across(a.width, b.width, c.width, d.width),
      2 * cuts.across(a.height, b.height, c.height, d.height),
      2 * gap * cuts.parts,
    )
  } by {
    a_point_is_ahead(a, b, c, d, gap, way, lead, cuts)
  }
}

proof fn a_point_is_ahead(
  a: Ring,
  b: Ring,
  c: Ring,
  d: Ring,
  gap: Length,
  way: Offset,
  lead: Int,
  cuts: Cuts,
) {
  require way.out != 0 or way.up != 0
  require min(reach(way, c), reach(way, d)) - max(reach(way, a), reach(way, b)) >= lead >= 0
  require lead * lead >= 4 * gap * gap * (way.out * way.out + way.up * way.up)

  spec out = cuts.across(a.width, b.width, c.width, d.width)
  spec up = 2 * cuts.across(a.height, b.height, c.height, d.height)
  claim is_at_least(out, up, 2 * gap * cuts.parts)

  a_lead_holds_between(reach(way, a), reach(way, b), reach(way, c), reach(way, d), lead, cuts)
  a_lead_scales(
    way.out * out + way.up * up,
    lead,
    gap,
    way.out * way.out + way.up * way.up,
    cuts.parts,
  )
  a_shadow_is_no_longer(out, up, way.out, way.up, 2 * gap * cuts.parts)
}

proof fn a_lead_holds_between(a: Int, b: Int, c: Int, d: Int, lead: Int, cuts: Cuts) {
  require min(c, d) - max(a, b) >= lead
  claim cuts.across(a, b, c, d) >= lead * cuts.parts
}

proof fn a_lead_scales(shadow: Int, lead: Int, gap: Int, scale: Int, parts: Int) {
  require lead >= 0 and parts >= 0 and shadow >= lead * parts
  require lead * lead >= 4 * gap * gap * scale
  claim shadow * shadow >= (2 * gap * parts) * (2 * gap * parts) * scale

  squares_grow(lead * parts, shadow)
}

// This is the Cauchy–Schwarz inequality.
proof fn a_shadow_is_no_longer(out: Int, up: Int, x: Int, y: Int, length: Int) {
  require x != 0 or y != 0
  require (x * out + y * up) * (x * out + y * up) >= length * length * (x * x + y * y)
  claim is_at_least(out, up, length)

  (shadow, aside, scale) = (x * out + y * up, x * up - y * out, x * x + y * y)

  // By Pythagoras, a step is made of its shadow and a part that's square to it.
  prove (out * out + up * up) * scale == shadow * shadow + aside * aside
  prove aside * aside >= 0
}

proof fn squares_grow(less: Int, more: Int) {
  require 0 <= less <= more
  claim less * less <= more * more
}
