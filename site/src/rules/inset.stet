// The inside of a wall, which follows its outside at a distance. A wall is measured square to its
// surface, so a level cut through one that leans is wider than it's thick.
import ./profile { Ring }
import ./units { Length }

// There's a ring for each of `heights`. Those have to be heights of `outside`, which only rises.
pub fn inset(outside: [Ring], heights: [Length], thickness_at: fn(Length) -> Length) -> List<Ring> {
  thicknesses = heights.map(height => thickness_at(height))
  var inside = List.filled_by(heights.size, at => Ring {
    height: heights[at],
    width: width_within(outside, heights[at], thicknesses[at]),
  })

  // Rings are joined by straight lines, which would cut the corner at a neck or a waist. So the
  // wider ring of each pair gives way, unless it's the top one, which is the mouth.
  corners = inward_corners(outside)
  for at in reverse 1..inside.size {
    is_upper_kept = at == inside.size - 1 or inside[at].width <= inside[at - 1].width
    (kept, moved) = if is_upper_kept { (at, at - 1) } else { (at - 1, at) }
    thickness = min(thicknesses[at - 1], thicknesses[at])
    inside[moved].width = swung_clear(corners, inside[kept], inside[moved], thickness)
  }

  inside
}

// The widest ring at a height that's at least `thickness` from all of the outside.
fn width_within(outside: [Ring], height: Length, thickness: Length) -> Length {
  near = spanning(outside, height - thickness, height + thickness)
  reach = F64(thickness)
  var radius = F64.infinity()
  for at in 1..near.size {
    (below, above) = (F64(near[at - 1].height - height), F64(near[at].height - height))
    slope = F64(near[at].width - near[at - 1].width) / 2.0 / (above - below)
    up = (-reach * slope / (1.0 + slope * slope).sqrt()).clamp(below, above)
    surface = F64(near[at].width) / 2.0 - slope * (above - up)
    radius = min(radius, surface - max(reach * reach - up * up, 0.0).sqrt())
  }

  (2.0 * radius).floor().to_int_clamped()
}

// The rings at which a profile ends or is dented. A line inside it can't be nearest to any other.
fn inward_corners(rings: [Ring]) -> List<Ring> {
  var corners: List<Ring> = [rings[0]]
  for at in 1..rings.size - 1 {
    (below, ring, above) = (rings[at - 1], rings[at], rings[at + 1])
    lean_below = (ring.width - below.width) * (above.height - ring.height)
    lean_above = (above.width - ring.width) * (ring.height - below.height)
    if lean_above > lean_below { corners.push(ring) }
  }

  corners + [rings[rings.size - 1]]
}

// The width that's left for `end` once the line from `pivot` has swung clear of every corner.
fn swung_clear(corners: [Ring], pivot: Ring, end: Ring, thickness: Length) -> Length {
  (low, high) = (min(pivot.height, end.height), max(pivot.height, end.height))
  (rise, reach) = (F64(high - low), F64(thickness))
  var width = F64(end.width)
  for corner in spanning(corners, low - thickness, high + thickness) {
    out = F64(corner.width - pivot.width) / 2.0
    ahead = F64(if pivot.height == low { corner.height - low } else { high - corner.height })

    // The line may just touch a circle of radius `reach` around the corner.
    squared = out * out + ahead * ahead
    tangent = max(squared - reach * reach, 0.0).sqrt()
    (sideways, onward) = (out * tangent - ahead * reach, ahead * tangent + out * reach)
    if onward > 0.0 and tangent * onward < rise * squared {
      width = min(width, F64(pivot.width) + 2.0 * rise * sideways / onward)
    }
  }

  width.floor().to_int_clamped()
}

// The part of a rising profile whose lines reach between two heights.
fn spanning(rings: [Ring], low: Length, high: Length) -> [Ring] {
  first = max(rings.partition_point(ring => ring.height < low) - 1, 0)
  rings[first..min(rings.partition_point(ring => ring.height <= high) + 1, rings.size)]
}
