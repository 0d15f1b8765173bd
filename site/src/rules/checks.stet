// Whether a pot's sizes agree with one another.
import ./measures { Measure }
import ./message { Message }
import ./problem { Fault }
import ./sizes { Flaw, Sizes, said }

type Findings { flaws: List<Flaw> = [] }

fn Findings.blame(edit self, measure: Measure, fault: Fault, words: Str) {
  @flaws.push(Flaw { measure, fault, message: Message(words) })
}

pub fn conflicts(sizes: Sizes) -> List<Flaw> {
  var findings = Findings {}
  findings.check_heights(sizes)
  if findings.flaws.is_empty() { findings.check_belly(sizes) }
  if sizes.has(:foot_width) { findings.check_foot(sizes) }
  if sizes.throat() <= 0 {
    findings.blame(
      :ledge,
      :wall,
      "This ledge would close an opening of {said(sizes.get(:opening))}.",
    )
  }

  findings.flaws
}

fn Findings.check_heights(edit self, sizes: Sizes) {
  (height, floor) = (sizes.get(:height), sizes.floor_height())
  in_pot = "a pot that’s {said(height)} tall"
  if sizes.get(:foot_height) >= height {
    @blame(:foot_height, :size, "This foot takes up the whole of {in_pot}.")
  } else if floor >= height {
    @blame(:floor, :wall, "A floor of {said(sizes.get(:floor))} leaves no room inside {in_pot}.")
  } else if floor >= sizes.seat_height() {
    @blame(:seat, :size, "This gallery would reach the floor of {in_pot}.")
  } else if floor >= sizes.collar_height() {
    @blame(:neck, :size, "This neck would reach the floor of {in_pot}.")
  }
}

fn Findings.check_belly(edit self, sizes: Sizes) {
  (low, high) = (sizes.get(:foot_height), sizes.collar_height())
  if sizes.has(:belly_height) and not sizes.has(:belly) {
    @blame(:belly_height, :missing, "Say how wide the belly is too, as in “belly = 12 cm”.")
  } else if not low < sizes.get(:belly_height) < high {
    @blame(:belly_height, :size, "The belly has to be above {said(low)} and below {said(high)}.")
  }
}

fn Findings.check_foot(edit self, sizes: Sizes) {
  (width, ring) = (sizes.get(:foot_width), sizes.get(:foot_ring))
  if width > sizes.get(:base) {
    @blame(
      :foot_width,
      :fit,
      "The foot is cut from the base, which is only {said(sizes.get(:base))}.",
    )
  } else if 2 * ring >= width {
    @blame(:foot_ring, :wall, "A ring of {said(ring)} would fill a foot of {said(width)}.")
  }
}
