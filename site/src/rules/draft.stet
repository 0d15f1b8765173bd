// A sheet as it's being written, along with the last version of it that could be drawn.
import ./plan { Plan, drawn }
import ./problem { Problem }
import ./sheet { Sheet }

pub data Version { text: Text, plan: Plan }

pub type Draft {
  pub readonly text: Text = "",
  pub readonly problems: List<Problem> = [],
  pub readonly last_good: Version? = none,
}

// `good_text` is an earlier version, to draw if `text` has problems.
pub fn Draft.new(text: Str, good_text: Str = "") -> Draft {
  var draft = Draft {}
  if good_text != text { draft.rewrite(good_text) }
  draft.rewrite(text)
  draft
}

pub fn Draft.rewrite(edit self, text: Str) {
  claim @text == text

  // Either the new text is drawn, or something is marked and the drawing stays exactly as it was.
  claim match drawn(Sheet.read(text)) {
    some(plan) => @problems.is_empty() and identical(@last_good, some(Version { text, plan }))
    none => not @problems.is_empty() and identical(@last_good, old @last_good)
  }

  @text = text
  made = Plan(Sheet.read(text)) catch found {
    @problems = found.all
    return
  }

  @problems = []
  @last_good = Version { text, plan: made }
}
