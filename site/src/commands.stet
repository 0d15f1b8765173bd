// What the buttons and the slider do to the open sheet. Each writes a new text to the desk.
import widgets/toasts
import ./desk
import ./rules/ball_fit { with_ball }
import ./rules/clay { Stock }
import ./rules/clay_switch { with_clay }
import ./rules/edits { with_entry, with_value }
import ./rules/giving_way { entry_that_gives_way }
import ./rules/measures { Section }
import ./rules/offers { with_part }
import ./rules/units { Volume }

pub fn adjust(line: Int, value: Str) { desk.keep_writing(with_value(desk.draft.text, line, value)) }

pub fn add_entry(section: Section, name: Str, value: Str) {
  desk.write(with_entry(desk.draft.text, section, name, value))
  go_to_end_of(section)
}

pub fn add_part(section: Section) {
  desk.write(with_part(desk.draft.text, section))
  go_to_end_of(section)
}

fn go_to_end_of(section: Section) {
  if desk.sheet.entries_in(section).last() is some(entry) { desk.go_to_line(entry.line) }
}

pub fn switch_clay(stock: Stock) {
  // That line is about to go, and the next one mustn't get its slider.
  if desk.sheet.clay_entry(:leather_hard)?.line == desk.current_line { desk.choose_line(0) }
  desk.write(with_clay(desk.draft.text, stock))
}

pub fn ask_for(volume: Volume) {
  entry = entry_that_gives_way(desk.sheet) else return
  if desk.calculation.request is none {
    toasts.show("The {entry.name} on line {entry.line} now follows the capacity.")
  }

  desk.write(with_value(desk.draft.text, entry.line, "to hold {desk.units.volume(volume)}"))
  desk.choose_line(entry.line)
}

// Returns false, and leaves the sheet alone, if there's no fit.
pub fn fit_to_ball(grams: Int) -> Bool {
  entry = entry_that_gives_way(desk.sheet) else return false
  desk.write(with_ball(desk.draft.text, grams, desk.units) else return false)
  desk.choose_line(entry.line)
  true
}
