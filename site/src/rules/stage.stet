// The two times that a pot is on the wheel, and how large it is at each.
import ./clay { Clay }
import ./profile { Ring }
import ./units { Length }

// `class` is how the page styles a stage's figures and outlines.
pub table Stage | title: Str | state: Str | class: Literal {
  throwing | "Throwing" | "wet" | "wet"
  trimming | "Trimming" | "leather hard" | "leather"
}

pub fn Stage.size(self, fired: Length, clay: Clay) -> Length {
  match self {
    :throwing => clay.wet(fired)
    :trimming => clay.leather_hard(fired)
  }
}

pub fn Stage.ring(self, fired: Ring, clay: Clay) -> Ring {
  Ring { height: @size(fired.height, clay), width: @size(fired.width, clay) }
}

pub fn Stage.profile(self, fired: [Ring], clay: Clay) -> List<Ring> {
  fired.map(ring => @ring(ring, clay))
}
