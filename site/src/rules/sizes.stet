// The fired sizes that a sheet comes to, with the usual choice for each that it leaves out.
import ./measures { Measure }
import ./message { Message }
import ./problem { Fault }
import ./units { Length, cm, mm }

pub const thinnest_wall = 1 * mm
pub const thickest_wall = 3 * cm
pub const largest_size = 200 * cm

// A lid's play is measured right across its pot, and its overlap at one edge.
pub const least_play = 1 * mm
pub const least_overlap = 1 * mm

// Each is a Length, except that a share is in thousandths.
pub data Sizes { given: Map<Measure, Int> }

// Why some sizes can't be made into a pot, and which measurement is to blame.
pub data Flaw { measure: Measure, fault: Fault, message: Message }

pub data Flaws { all: List<Flaw> }

pub fn Sizes.has(self, measure: Measure) -> Bool { @given.has(measure) }

pub fn Sizes.get(self, measure: Measure) -> Int {
  if @given.get(measure) is some(value) { return value }
  match measure {
    :floor | :foot_ring | :lip | :lid_thickness => @get(:wall)
    :belly_height => (@get(:foot_height) + @collar_height()) / 2
    :curve => 600
    else => 0
  }
}

// These three heights are measured from the table. The pot is filled to its seat, which is its rim
// if it has no gallery.
pub fn Sizes.floor_height(self) -> Length { @get(:foot_height) + @get(:floor) }

pub fn Sizes.seat_height(self) -> Length { @get(:height) - @get(:seat) }

// The collar is the upright top of the wall, which has the neck and the gallery in it.
pub fn Sizes.collar_height(self) -> Length { @get(:height) - max(@get(:neck), @get(:seat)) }

pub fn Sizes.rim_width(self) -> Length { @get(:opening) + 2 * @get(:lip) }

// What's left of the opening inside the gallery's ledge.
pub fn Sizes.throat(self) -> Length { @get(:opening) - 2 * @get(:ledge) }

pub fn Sizes.inside_ring(self) -> Length { @get(:foot_width) - 2 * @get(:foot_ring) }

// From the top of the rim to the inside of the floor.
pub fn Sizes.depth(self) -> Length { @get(:height) - @floor_height() }
