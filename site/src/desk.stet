// The page's state: the sheet that's open, and the line that's being looked at.
import widgets/toasts
import ./rules/calculation { Calculation }
import ./rules/clay { Stock }
import ./rules/draft { Draft }
import ./rules/edits
import ./rules/measures { Measure, Section }
import ./rules/samples { Sample }
import ./rules/sheet { Sheet, lines_of }
import ./rules/units { Units, Volume }

pub var draft = Draft(Sample.jar.text)
pub var units = Units.metric

// It's 0 until a line has been chosen.
pub var current_line = 0

pub live sheet = Sheet.read(@draft.text)
pub live calculation = Calculation(@sheet.measurements)
pub live plan = @draft.last_good?.plan
pub live current_measure = @sheet.entry_at(@current_line)?.measure()
pub live is_stale = not @draft.problems.is_empty()

// What the sheet asks the pot to hold, or else what it happens to hold.
pub live capacity = if @calculation.request is some(request) {
  some(request.volume)
} else if @is_stale {
  none
} else {
  @plan?.capacity()
}

pub fn write(text: Str) { @draft.rewrite(text) }

pub fn adjust(line: Int, value: Str) { write(edits.with_value(@draft.text, line, value)) }

pub fn add_entry(section: Section, name: Str, value: Str) {
  write(edits.with_entry(@draft.text, section, name, value))
  if @sheet.entries_in(section).last() is some(added) { go_to_line(added.line) }
}

pub fn switch_clay(stock: Stock) { write(edits.with_clay(@draft.text, stock)) }

pub fn ask_for(volume: Volume) {
  entry = edits.capacity_entry(@sheet) else return
  if @calculation.request is none {
    toasts.show("The {entry.name} on line {entry.line} now follows the capacity.")
  }

  write(edits.with_value(@draft.text, entry.line, "to hold {@units.volume(volume)}"))
  @current_line = entry.line
}

pub fn choose_line(line: Int) { @current_line = line }

// A measurement that isn't on the sheet leads to its section, where it can be added.
pub fn choose_measure(measure: Measure) {
  line = @sheet.entry_for(measure)?.line else @sheet.headings.get(measure.section) else return
  @current_line = line
  Window.scroll_into_view("line-{line}")
}

// Puts the caret at the end of a line, ready to change it.
pub fn go_to_line(line: Int) {
  lines = lines_of(@draft.text)
  @current_line = line
  Window.focus("sheet")
  Window.place_caret("sheet", lines[..line].join("\n"))
  Window.scroll_into_view("line-{line}")
}
