// The page's state: the sheet that's open, and the line that's being looked at.
import widgets/toasts
import ./rules/calculation { Calculation }
import ./rules/clay { Stock }
import ./rules/draft { Draft }
import ./rules/edits
import ./rules/samples { Sample }
import ./rules/sheet { Sheet, lines_of }
import ./rules/units { Units, Volume }

pub var draft = Draft(Sample.jar.text)
pub var units = Units.metric

// It's 0 until a line has been chosen.
pub var current_line = 0

pub live sheet = Sheet.read(@draft.text)
pub live calculation = Calculation(@sheet.measurements)
pub live plan = @draft.last_good?.plan
pub live is_stale = not @draft.problems.is_empty()

// What the sheet asks the pot to hold, or else what it happens to hold.
pub live capacity = if @calculation.request is some(request) {
  some(request.volume)
} else if @is_stale {
  none
} else {
  @plan?.capacity()
}

pub fn write(text: Str) { @draft.rewrite(text) }

pub fn switch_clay(stock: Stock) { write(edits.with_clay(@draft.text, stock)) }

pub fn ask_for(volume: Volume) {
  entry = edits.capacity_entry(@sheet) else return
  if @calculation.request is none {
    toasts.show("The {entry.name} on line {entry.line} now follows the capacity.")
  }

  write(edits.with_value(@draft.text, entry.line, "to hold {@units.volume(volume)}"))
  @current_line = entry.line
}

pub fn choose_line(line: Int) { @current_line = line }

// Puts the caret at the end of a line, ready to change it.
pub fn go_to_line(line: Int) {
  lines = lines_of(@draft.text)
  @current_line = line
  Window.focus("sheet")
  Window.place_caret("sheet", lines[..line].join("\n"))
  Window.scroll_into_view("line-{line}")
}
