// The two times that a pot is on the wheel, and how large it is at each.
import ./clay { Clay }
import ./profile { Ring }
import ./units { Length, Units, mm }

// `class` is how the page styles a stage's figures and outlines.
pub table Stage | title: Str | state: Str     | class: Literal {
  throwing      | "Throwing" | "wet"          | "wet"
  trimming      | "Trimming" | "leather hard" | "leather"
}

pub fn Stage.size(self, fired: Length, clay: Clay) -> Length {
  match self {
    :throwing => clay.wet(fired)
    :trimming => clay.leather_hard(fired)
  }
}

// Clay never seems to grow as it dries, even once its sizes are rounded for showing.
pub proof fn leather_hard_reads_between_fired_and_wet(
  fired: Length,
  clay: Clay,
  units: Units,
  is_fine: Bool,
) {
  require fired >= 0
  claim units.reading(fired, is_fine)
    <= units.reading(Stage.trimming.size(fired, clay), is_fine)
    <= units.reading(Stage.throwing.size(fired, clay), is_fine)
}

// A millimeter of play in the fired pot is at least that at either stage.
pub proof fn play_is_kept(piece: Length, hole: Length, clay: Clay, stage: Stage) {
  claim if hole - piece >= 1 * mm { stage.size(hole, clay) - stage.size(piece, clay) >= 1 * mm }
}

pub fn Stage.ring(self, fired: Ring, clay: Clay) -> Ring {
  Ring { height: @size(fired.height, clay), width: @size(fired.width, clay) }
}

pub fn Stage.profile(self, fired: [Ring], clay: Clay) -> List<Ring> {
  fired.map(ring => @ring(ring, clay))
}
