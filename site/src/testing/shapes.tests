// Gives a pot its sizes without a sheet, and measures its outline in the plain way.
import ../rules/measures { Measure }
import ../rules/profile { Ring }
import ../rules/sizes { Sizes }
import ../rules/units { mm }

// If a measure is there twice, the later size is the one that's taken.
pub fn sizes_from_mm(sizes: [(Measure, Int)]) -> Sizes {
  Sizes { given: Map.of(sizes, ((measure, size)) => (measure, size * mm)) }
}

// The least distance between two profiles that don't cross.
pub fn distance(first: [Ring], second: [Ring]) -> F64 {
  distances =
    first.map(ring => distance_to(second, ring)) + second.map(ring => distance_to(first, ring))
  distances.min() else panic("a profile has rings")
}

pub fn distance_to(rings: [Ring], ring: Ring) -> F64 {
  points = rings.map(it => (F64(it.width - ring.width) / 2.0, F64(it.height - ring.height)))
  var least = 1e18
  for at in 1..points.size {
    (x, y) = points[at - 1]
    (run, rise) = (points[at].0 - x, points[at].1 - y)
    along = (-(x * run + y * rise) / max(run * run + rise * rise, 1e-9)).clamp(0.0, 1.0)
    least = min(least, (x + along * run).hypot(y + along * rise))
  }

  least
}
