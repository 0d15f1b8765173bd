// Whether a pot's sizes agree with one another.
import ./measures { Measure }
import ./message { Message }
import ./problem { Fault }
import ./sizes { Flaw, Sizes }
import ./units { Length, Units }

type Findings { flaws: List<Flaw> = [] }

fn Findings.blame(edit self, measure: Measure, fault: Fault, words: fn(Units) -> Text) {
  @flaws.push(Flaw { measure, fault, message: Message.in_units(words) })
}

// A foot has to be cut from the base, and to have a hollow inside its ring.
pub spec fn has_sound_foot(sizes: Sizes) -> Bool {
  not sizes.has(:foot_width)
    or 2 * sizes.get(:foot_ring) < sizes.get(:foot_width) <= sizes.get(:base)
}

pub fn conflicts(sizes: Sizes) -> List<Flaw> {
  claim if result.is_empty() { has_sound_foot(sizes) }

  var findings = Findings {}
  findings.check_heights(sizes)
  if findings.flaws.is_empty() { findings.check_belly(sizes) }
  if sizes.has(:foot_width) { findings.check_foot(sizes) }
  if sizes.throat() <= 0 {
    findings.blame(:ledge, :wall, units => {
      opening = units.compared(sizes.get(:opening), 2 * sizes.get(:ledge))
      "This ledge would close an opening of {opening}."
    })
  }

  findings.flaws
}

fn Findings.check_heights(edit self, sizes: Sizes) {
  (height, foot, floor) = (sizes.get(:height), sizes.get(:foot_height), sizes.floor_height())
  if foot >= height {
    @blame(
      :foot_height,
      :size,
      units => "This foot takes up the whole of {a_pot(units, height, needed: foot)}.",
    )
  } else if floor >= height {
    @blame(:floor, :wall, units => {
      thickness = units.compared(sizes.get(:floor), height - foot)
      "A floor of {thickness} leaves no room inside {a_pot(units, height, needed: floor)}."
    })
  } else if floor >= sizes.seat_height() {
    needed = floor + sizes.get(:seat)
    @blame(
      :seat,
      :size,
      units => "This gallery would reach the floor of {a_pot(units, height, needed)}.",
    )
  } else if floor >= sizes.collar_height() {
    needed = floor + sizes.get(:neck)
    @blame(
      :neck,
      :size,
      units => "This neck would reach the floor of {a_pot(units, height, needed)}.",
    )
  }
}

fn a_pot(units: Units, height: Length, needed: Length) -> Text {
  "a pot that’s {units.compared(height, needed)} tall"
}

fn Findings.check_belly(edit self, sizes: Sizes) {
  (low, belly, high) = (sizes.get(:foot_height), sizes.get(:belly_height), sizes.collar_height())
  if sizes.has(:belly_height) and not sizes.has(:belly) {
    @blame(
      :belly_height,
      :missing,
      units => "Say how wide the belly is too, as in “belly = {units.either("12 cm", "5 in")}”.",
    )
  } else if not low < belly < high {
    @blame(:belly_height, :size, units => {
      (lowest, highest) = (units.compared(low, belly), units.compared(high, belly))
      "The belly has to be above {lowest} and below {highest}."
    })
  }
}

fn Findings.check_foot(edit self, sizes: Sizes) {
  (base, width, ring) = (sizes.get(:base), sizes.get(:foot_width), sizes.get(:foot_ring))
  if width > base {
    @blame(
      :foot_width,
      :mismatch,
      units => "The foot is cut from the base, which is only {units.compared(base, width)}.",
    )
  } else if 2 * ring >= width {
    @blame(:foot_ring, :wall, units => {
      (thickness, across) = (units.compared(ring, width / 2), units.compared(width, 2 * ring))
      "A ring of {thickness} would fill a foot of {across}."
    })
  }
}
