// The two times that a pot is on the wheel, and how large it is at each.
import ./clay { Clay }
import ./profile { Ring }
import ./units { Drawn, Exact, Length, Units, a_larger_size_never_reads_smaller, cm, inch, mm }

// `class` is how the page styles a stage's figures and outlines.
pub table Stage | title: Str | state: Str     | class: Literal {
  throwing      | "Throwing" | "wet"          | "wet"
  trimming      | "Trimming" | "leather hard" | "leather"
}

// A caliper setting, or any other size at this stage, as the potter reads it.
pub fn Stage.written_size(
  self,
  fired: Length,
  clay: Clay,
  units: Units,
  is_fine: Bool = false,
) -> Text {
  units.size(@exact_size(fired, clay), is_fine)
}

// It isn't rounded, so that a size is rounded just once, as it's written.
pub fn Stage.exact_size(self, fired: Length, clay: Clay) -> Exact {
  lost = if self is :throwing { 0 } else { clay.drying() }
  Exact { amount: fired * (1000 - lost), parts: 1000 - clay.shrinkage }
}

// A size reads as the step that's nearest to the true one, and a half goes up.
pub proof fn a_size_reads_as_the_nearest_step(
  fired: Length,
  clay: Clay,
  stage: Stage,
  units: Units,
  is_fine: Bool,
) {
  require fired >= 0

  // The true size is `grown / left`.
  spec grown = fired * if stage is :throwing { 1000 } else { 1000 - clay.drying() }
  spec left = 1000 - clay.shrinkage

  // There are `marks` of a reading in a `whole`, and `step` of them between two that are shown.
  spec marks = if units is :metric { 10 } else { 32 }
  spec whole = if units is :metric { mm } else { inch }
  spec step = match units {
    :metric => if grown < 2 * cm * left { 1 } else { 10 }
    :imperial => if is_fine or grown < inch * left { 1 } else { 2 }
  }

  spec count = units.reading(stage.exact_size(fired, clay), is_fine)
  claim count % step == 0
  claim (2 * count - step) * whole * left <= 2 * marks * grown < (2 * count + step) * whole * left
}

// Clay never seems to grow as it dries, even once its sizes are rounded for showing.
pub proof fn leather_hard_reads_between_fired_and_wet(
  fired: Length,
  clay: Clay,
  units: Units,
  is_fine: Bool,
) {
  require fired >= 0

  spec leather = Stage.trimming.exact_size(fired, clay)
  spec wet = Stage.throwing.exact_size(fired, clay)
  claim units.reading(Exact(fired), is_fine) <= units.reading(leather, is_fine)
  claim units.reading(leather, is_fine) <= units.reading(wet, is_fine)

  a_larger_size_never_reads_smaller(Exact(fired), leather, units, is_fine)
  a_larger_size_never_reads_smaller(leather, wet, units, is_fine)
}

// A millimeter of play still shows in the sizes that are written, fired or at either stage.
pub proof fn play_shows(piece: Length, hole: Length, clay: Clay, stage: Stage, units: Units) {
  require hole - piece >= 1 * mm
  claim units.reading(Exact(piece), is_fine: true) < units.reading(Exact(hole), is_fine: true)
  claim units.reading(stage.exact_size(piece, clay), is_fine: true)
    < units.reading(stage.exact_size(hole, clay), is_fine: true)
}

pub fn Stage.drawn_size(self, fired: Length, clay: Clay) -> Drawn {
  match self {
    :throwing => clay.wet(fired)
    :trimming => clay.leather_hard(fired)
  }
}

// A millimeter of play in the fired pot is drawn as at least that at either stage.
pub proof fn play_is_kept(piece: Length, hole: Length, clay: Clay, stage: Stage) {
  claim if hole - piece >= 1 * mm {
    Int(stage.drawn_size(hole, clay)) - Int(stage.drawn_size(piece, clay)) >= 1 * mm
  }
}

// A stage's outline is made of drawn sizes, so no figure is to be read off it.
pub fn Stage.ring(self, fired: Ring, clay: Clay) -> Ring {
  Ring { height: Int(@drawn_size(fired.height, clay)), width: Int(@drawn_size(fired.width, clay)) }
}

pub fn Stage.profile(self, fired: [Ring], clay: Clay) -> List<Ring> {
  fired.map(ring => @ring(ring, clay))
}
