// The sections of a sheet, and the measurements that the drawing is made from.
import ./units { Units }

pub table Section | title: Str {
  clay            | "Clay"
  body            | "Body"
  foot            | "Foot"
  rim             | "Rim"
  lid             | "Lid"
}

// A pot needn't have a foot or a lid.
pub fn Section.is_optional(self) -> Bool { self is :foot | :lid }

// What sort of value a measurement takes. An `extra` is a length that may be zero.
pub type Sort = size | thickness | extra | share

// Every width is a diameter. `example` is what the page writes when it adds the line itself.
pub table Measure | section: Section | title: Str     | sort: Sort | example: Str {
  height          | :body            | "height"       | :size      | "10 cm"
  base            | :body            | "base"         | :size      | "7 cm"
  belly           | :body            | "belly"        | :size      | "125% of rim opening"
  belly_height    | :body            | "belly height" | :size      | "50% of height"
  curve           | :body            | "curve"        | :share     | "60%"
  wall            | :body            | "wall"         | :thickness | "5 mm"
  floor           | :body            | "floor"        | :thickness | "wall + 1 mm"
  foot_width      | :foot            | "width"        | :size      | "90% of body base"
  foot_height     | :foot            | "height"       | :size      | "6 mm"
  foot_ring       | :foot            | "ring"         | :thickness | "5 mm"
  opening         | :rim             | "opening"      | :size      | "8 cm"
  lip             | :rim             | "thickness"    | :thickness | "5 mm"
  neck            | :rim             | "neck"         | :extra     | "1 cm"
  ledge           | :rim             | "ledge"        | :extra     | "5 mm"
  seat            | :rim             | "seat"         | :extra     | "7 mm"
  lid_width       | :lid             | "width"        | :size      | "rim opening - 1.5 mm"
  lid_thickness   | :lid             | "thickness"    | :thickness | "5 mm"
  dome            | :lid             | "dome"         | :extra     | "1 cm"
  knob            | :lid             | "knob"         | :extra     | "25% of width"
  flange          | :lid             | "flange"       | :extra     | "75% of rim opening"
}

pub table meaning(measure: Measure) -> Str {
  :height        => "From the table to the top of the rim."
  :base          => "Across the outside, where the wall begins."
  :belly         => "Across the outside, where the wall turns. Leave it out for a bowl."
  :belly_height  => "From the table to the belly. It’s halfway up unless you say."
  :curve         => "0% has straight sides and 100% is fully round. It’s 60% unless you say."
  :wall          => "How thick the wall is."
  :floor         => "How thick the floor is. It matches the wall unless you say."
  :foot_width    => "Across the outside of the foot ring."
  :foot_height   => "How far the foot lifts the pot."
  :foot_ring     => "How thick the foot ring is. It matches the wall unless you say."
  :opening       => "Across the inside of the mouth."
  :lip           => "How thick the lip is. It matches the wall unless you say."
  :neck          => "How much of the wall stands upright under the rim."
  :ledge         => "How far the gallery juts in to carry a lid."
  :seat          => "How far below the rim the gallery is."
  :lid_width     => "Across the whole lid."
  :lid_thickness => "How thick the lid is. It matches the wall unless you say."
  :dome          => "How far the middle of the lid rises."
  :knob          => "Across the knob."
  :flange        => "Across the outside of the ring that hangs into the pot."
}

// A section that's on the sheet has to give these.
pub fn Measure.is_required(self) -> Bool {
  self is :height | :base | :wall | :foot_width | :foot_height | :opening | :lid_width
}

// What a message suggests for a required line that's missing.
pub table example_in(units: Units, measure: Measure) -> Str {
  :imperial | :height      => "4 in"
  :imperial | :base        => "2 3/4 in"
  :imperial | :wall        => "3/16 in"
  :imperial | :foot_height => "1/4 in"
  :imperial | :opening     => "3 1/8 in"
  :imperial | :lid_width   => "rim opening - 1/16 in"
  _         | _            => measure.example
}

pub fn Measure.named(section: Section, name: Str) -> Measure? {
  Measure.all.first_where(measure => measure.section == section and measure.title == name)
}
