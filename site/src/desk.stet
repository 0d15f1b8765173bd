// The page's state: the sheet that's open, and the line that's being looked at.
import ./rules/calculation { Calculation }
import ./rules/draft { Draft }
import ./rules/samples { Sample }
import ./rules/sheet { Sheet, lines_of }
import ./rules/units { Units }

pub var draft = Draft(Sample.jar.text)
pub var units = Units.metric

// It's 0 until a line has been chosen.
pub var current_line = 0

pub live sheet = Sheet.read(@draft.text)
pub live calculation = Calculation(@sheet.measurements)
pub live plan = @draft.last_good?.plan
pub live is_stale = not @draft.problems.is_empty()

pub fn write(text: Str) { @draft.rewrite(text) }

pub fn choose_line(line: Int) { @current_line = line }

// Puts the caret at the end of a line, ready to change it.
pub fn go_to_line(line: Int) {
  lines = lines_of(@draft.text)
  @current_line = line
  Window.focus("sheet")
  Window.place_caret("sheet", lines[..line].join("\n"))
  Window.scroll_into_view("line-{line}")
}
