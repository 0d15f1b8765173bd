// Whatever is thrown on a wheel is a stack of circles. A list of them is a profile, which is both
// what the page draws and what it measures.
import ./units { Length, Volume }

pub data Ring { height: Length, width: Length }

// The wall at one height, as two diameters.
pub data Level { height: Length, inside: Length, outside: Length }

pub fn Level.inner_ring(self) -> Ring { Ring { height: @height, width: @inside } }

pub fn Level.outer_ring(self) -> Ring { Ring { height: @height, width: @outside } }

// The volume within a profile whose rings are joined by straight lines. A stretch that runs
// downward is taken away, so going up the outside of a pot and down the inside measures its clay.
pub fn volume(rings: [Ring]) -> Volume {
  var total = 0
  for at in 1..rings.size {
    (from, to) = (rings[at - 1], rings[at])
    area = from.width * from.width + from.width * to.width + to.width * to.width
    total += (to.height - from.height) * area
  }

  // Each slice is a cone with its tip cut off, which takes π/12 of that. 355/113 stands for π.
  total / 1000 * 355 / (113 * 12) / 1000
}

// Whether a width is inside the line that joins the rings below and above its height.
pub spec fn is_within(rings: [Ring], height: Length, width: Length) -> Bool {
  opaque

  at = rings.find_where(ring => ring.height >= height) else return false
  if at == 0 { return width <= rings[0].width }
  (below, above) = (rings[at - 1], rings[at])
  (width - below.width) * (above.height - below.height)
    <= (above.width - below.width) * (height - below.height)
}

// How wide a rising profile is at a height that it reaches.
pub fn width_at(rings: [Ring], height: Length) -> Length {
  claim every width: Length { is_within(rings, height, width) == (width <= result) }

  at = rings.find_where(ring => ring.height >= height) else panic("the profile reaches this height")
  if at == 0 { return rings[0].width }
  (from, to) = (rings[at - 1], rings[at])
  from.width + ((to.width - from.width) * (height - from.height)).floor_div(to.height - from.height)
}

pub fn widest(rings: [Ring]) -> Length { rings.map(ring => ring.width).max() else 0 }

pub fn highest(rings: [Ring]) -> Length { rings.map(ring => ring.height).max() else 0 }

pub fn lowest(rings: [Ring]) -> Length { rings.map(ring => ring.height).min() else 0 }

pub fn rounded(length: F64) -> Length { length.round().to_int() else panic("a length is finite") }
