// Rewrites a sheet for one of the stock clays, and leaves a note of the clay that it had.
import ./batch { thousandths }
import ./clay { Stock, unnamed_clay }
import ./edits { with_entry, with_note_under, with_value, without_entry }
import ./settings { Setting }
import ./sheet { Entry, Sheet }
import ./units { percent }

// What was measured belongs to the old clay. So a shrinkage is replaced, and leather hard removed.
pub fn with_clay(text: Str, stock: Stock) -> Text {
  written = Sheet.read(text)
  var changed: Text = text
  if written.clay_entry(:shrinkage) is some(entry) {
    changed = with_value(changed, entry.line, percent(stock.shrinkage))
  }

  changed = match written.clay_entry(:name) {
    some(entry) => with_value(changed, entry.line, stock.title)
    none => with_entry(changed, :clay, Setting.name.title, stock.title)
  }

  // A line that's said twice would come into force once the first had gone.
  var measured = List<Text>()
  while Sheet.read(changed).clay_entry(:leather_hard) is some(entry) {
    if not entry.value.is_empty() { measured.push("{entry.name} {entry.value}") }
    changed = without_entry(changed, entry)
  }

  clay = own_clay(written, measured) else return changed
  with_clay_note(changed, "Was {clay}.")
}

// A sheet's clay as the potter wrote it. It's none if a clay button could bring it back.
fn own_clay(written: Sheet, take measured: List<Text>) -> Text? {
  name = filled_in(written, :name)?.value
  stock = Stock.named(name else "")
  if filled_in(written, :shrinkage) is some(shrinkage) {
    is_unchanged = (stock is some(it) and thousandths(shrinkage) == it.shrinkage) catch _ { false }
    if not is_unchanged { measured.insert(0, "{shrinkage.name} {shrinkage.value}") }
  }

  if measured.is_empty() {
    return if stock is none { name } else { none }
  }

  "{name else unnamed_clay}, {measured.join(", ")}"
}

fn filled_in(written: Sheet, setting: Setting) -> Entry? {
  entry = try written.clay_entry(setting)
  if entry.value.is_empty() { none } else { entry }
}

// Adds a note after the clay's last entry, unless it's there already.
fn with_clay_note(text: Str, note: Str) -> Text {
  written = Sheet.read(text)
  if written.notes_in(:clay).any(other => "{other} ".contains("{note} ")) { return text }

  last = written.clay.last() else panic("the clay has been given a name")
  with_note_under(text, last, note)
}
