// Rewrites a sheet so that its pot uses a given ball of clay.
import ./ball_search { Ball, fullest_length }
import ./edits { differs_only_at, with_value }
import ./giving_way { entry_that_gives_way }
import ./plan { drawn }
import ./sheet { Sheet }
import ./units { Length, Units }

// The new size is written in `units`. It's none if a line is marked, or no sound pot has that ball.
pub fn with_ball(text: Str, grams: Int, units: Units) -> Text? {
  // No line is marked, and the ball is her weight rounded down to 10 g.
  claim if result is some(fitted) {
    drawn(Sheet.read(fitted)) is some(made) and made.body_ball() == grams - grams.floor_mod(10)
  }

  // She's never short of clay.
  claim if result is some(fitted) and drawn(Sheet.read(fitted)) is some(made) {
    made.body_ball() <= grams
  }

  // The only line that can change is the one that gives way, as it does for the capacity buttons.
  claim if result is some(fitted) {
    entry_that_gives_way(Sheet.read(text)) is some(free)
      and differs_only_at(text, fitted, free.line)
  }

  claim if drawn(Sheet.read(text)) is none { result is none }

  plan = try drawn(Sheet.read(text))
  entry = entry_that_gives_way(plan.sheet) else panic("every pot has a height")
  start = plan.figure_for(entry)?.amount() else panic("every measurement has a figure")
  wanted = grams.floor_div(10) * 10

  // Each length is tried as it would be written, so that the sizes which follow it round the same.
  length = try fullest_length(wanted, start, it => ball_of(resized(text, entry.line, it, units)))
  fitted = resized(text, entry.line, length, units)
  if ball_of(fitted)?.grams != wanted { panic("the search gives a length that has the ball") }
  fitted
}

fn resized(text: Str, line: Int, length: Length, units: Units) -> Text {
  with_value(text, line, units.exactly(length))
}

fn ball_of(text: Str) -> Ball? {
  plan = try drawn(Sheet.read(text))
  Ball { grams: plan.body_ball(), clay: plan.body_clay() }
}
