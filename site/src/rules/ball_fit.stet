// Rewrites a sheet so that its pot uses a given ball of clay.
import ./ball_search { Ball, fullest_length }
import ./edits { capacity_entry, with_value }
import ./plan { drawn }
import ./sheet { Sheet }
import ./units { Length, Units }

// The new size is written in `units`. It's none if a line is marked, or no sound pot has that ball.
pub fn with_ball(text: Str, grams: Int, units: Units) -> Text? {
  plan = try drawn(Sheet.read(text))
  entry = capacity_entry(plan.sheet) else panic("every pot has a height")
  start = plan.figure_for(entry)?.amount() else panic("every measurement has a figure")
  wanted = grams.floor_div(10) * 10

  // Each length is tried as it would be written, so that the sizes which follow it round the same.
  length = try fullest_length(wanted, start, it => ball_of(resized(text, entry.line, it, units)))
  fitted = resized(text, entry.line, length, units)
  if ball_of(fitted)?.grams != wanted { panic("the search gives a length that has the ball") }
  fitted
}

fn resized(text: Str, line: Int, length: Length, units: Units) -> Text {
  with_value(text, line, units.exactly(length))
}

fn ball_of(text: Str) -> Ball? {
  plan = try drawn(Sheet.read(text))
  Ball { grams: plan.body_ball(), clay: plan.body_clay() }
}
