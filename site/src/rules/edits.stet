// The changes that the page's controls make to a sheet. The text is the only record of a pot, so
// each control rewrites a line of it, and leaves the rest as the potter wrote it.
import ./batch { Batch, thousandths }
import ./calculation { Calculation, look_up }
import ./clay { Stock, unnamed_clay }
import ./measures { Measure, Section }
import ./settings { Setting }
import ./sheet { Entry, Sheet, lines_of }
import ./tokens { placed_tokens }
import ./units { Units, Volume, fluid_ounce, ml, percent }

// Whether two texts have as many lines as each other, and all but one are the same.
pub spec fn differs_only_at(before: Str, after: Str, line: Int) -> Bool {
  (was, now) = (before.bytes.parts('\n'), after.bytes.parts('\n'))
  was.size == now.size and every at in 0..was.size { at == line - 1 or was[at] == now[at] }
}

// Replaces what follows an entry's equals sign, and keeps its note.
pub fn with_value(text: Str, line: Int, value: Str) -> Text {
  require not value.has('\n')
  claim differs_only_at(text, result, line)

  var lines = editable_lines(text)
  (content, note) = lines[line - 1].cut('#')
  ending = if note is some(words) { "  #{words}" } else { "" }
  lines[line - 1] = "{content.cut('=').0}= {value}{ending}"
  proof joined_lines_read_back(lines)
  lines.join("\n")
}

proof fn joined_lines_read_back(lines: [Text]) {
  require not lines.is_empty() and every line in lines { not line.has('\n') }

  spec found = lines.join("\n").bytes.parts('\n')
  claim found.size == lines.size and every at, line in lines { found[at] == line.bytes }

  if lines.size > 1 {
    joined_lines_read_back(lines[1..])
    parts_join(lines[0].bytes, '\n', lines[1..].join("\n").bytes)
  }
}

// Adds an entry after the last one in its section, and adds the section if there's none.
pub fn with_entry(text: Str, section: Section, name: Str, value: Str) -> Text {
  written = Sheet.read(text)
  added = Entry { line: 0, section, name, value }
  var kept: Text = text
  for entry in written.measurements {
    formula = still_following(entry, written.measurements, added)
    if formula != entry.value { kept = with_value(kept, entry.line, formula) }
  }

  heading = written.headings.get(section)
    else return "{kept.trim_end()}\n\n[{section.name}]\n{name} = {value}\n".trim_start()
  last = written.entries_in(section).last()
  var lines = editable_lines(kept)
  lines.insert(last?.line else heading, "{name} = {value}")
  lines.join("\n")
}

// An entry's formula, with a section put in front of each name that `added` would take over or
// leave in doubt.
fn still_following(entry: Entry, entries: [Entry], added: Entry) -> Text {
  var formula = copy entry.value
  found = placed_tokens(entry.value) catch _ { return formula }
  for (start, token) in reverse found {
    :name(name) = token else continue
    meant = look_up(entries, entry, name) catch _ { continue }
    afterward = some(look_up(entries + [added], entry, name)) catch _ { none }
    if afterward != meant {
      formula = "{formula[..start]}{entries[meant].section.name} {formula[start..]}"
    }
  }

  formula
}

// Gives a pot a plain foot or lid, which follows the sizes that are already there.
pub fn with_part(text: Str, section: Section) -> Text {
  written = Sheet.read(text)
  var changed: Text = text
  for measure in Measure.all.filter(it => it.section == section and it.is_required()) {
    changed = with_entry(changed, section, measure.title, first_value(written, measure))
  }

  changed
}

// Without a gallery, a lid sits on top of the rim, and only a close flange holds it there.
fn first_value(written: Sheet, measure: Measure) -> Text {
  if written.entry_for(:seat) is not none { return measure.example }
  match measure {
    :lid_width => "rim opening + 3 * body wall"
    :flange if written.entry_for(:ledge) is none => "rim opening - 2 * body wall"
    :flange => "rim opening - 2 * (rim ledge + body wall)"
    else => measure.example
  }
}

// A share that's written down overrides the clay's own, so it starts as that.
fn first_setting(written: Sheet, setting: Setting) -> Text {
  clay = Batch(written.clay, heading: 1).clay catch _ { return setting.example }
  match setting {
    :shrinkage => percent(clay.shrinkage)
    :leather_hard => percent(clay.drying())
    else => setting.example
  }
}

// The lines that a section could still be given, each as a name and a value to start from.
pub fn additions(written: Sheet, section: Section) -> List<(Text, Text)> {
  possible: List<(Text, Text)> = if section is :clay {
    Setting.all.map(setting => ("{setting.title}", first_setting(written, setting)))
  } else {
    Measure.all
      .filter(it => it.section == section)
      .map(it => ("{it.title}", first_value(written, it)))
  }

  given = written.entries_in(section).map(entry => entry.name)
  possible.filter(((name, _)) => not given.has(name))
}

// The new text, as far as the end of what has changed in it.
pub fn through_change(before: Str, after: Str) -> Text {
  most = min(before.size, after.size)
  var same_start = 0, same_end = 0
  while same_start < most and before[same_start] == after[same_start] { same_start += 1 }
  while same_start + same_end < most
      and before[before.size - 1 - same_end] == after[after.size - 1 - same_end] {
    same_end += 1
  }

  after.first_bytes(after.size - same_end)
}

fn editable_lines(text: Str) -> List<Text> { lines_of(text).map(line => "{line}") }

// What was measured belongs to the old clay. So a shrinkage is replaced, and leather hard removed.
pub fn with_clay(text: Str, stock: Stock) -> Text {
  written = Sheet.read(text)
  var changed: Text = text
  if written.clay_entry(:shrinkage) is some(entry) {
    changed = with_value(changed, entry.line, percent(stock.shrinkage))
  }

  changed = match written.clay_entry(:name) {
    some(entry) => with_value(changed, entry.line, stock.title)
    none => with_entry(changed, :clay, Setting.name.title, stock.title)
  }

  // A line that's said twice would come into force once the first had gone.
  var measured = List<Text>()
  while Sheet.read(changed).clay_entry(:leather_hard) is some(entry) {
    if not entry.value.is_empty() { measured.push("{entry.name} {entry.value}") }
    changed = without_entry(changed, entry)
  }

  clay = own_clay(written, measured) else return changed
  with_clay_note(changed, "Was {clay}.")
}

// Removes an entry, and keeps its note.
fn without_entry(text: Str, entry: Entry) -> Text {
  var lines = editable_lines(text)
  removed = lines.remove(entry.line - 1)
  if removed.cut('#').1 is some(note) and not note.is_blank() {
    lines.insert(entry.line - 1, "# {entry.name}: {note.trim()}")
  }

  lines.join("\n")
}

// A sheet's clay as the potter wrote it. It's none if a clay button could bring it back.
fn own_clay(written: Sheet, take measured: List<Text>) -> Text? {
  name = filled_in(written, :name)?.value
  stock = Stock.named(name else "")
  if filled_in(written, :shrinkage) is some(shrinkage) {
    is_unchanged = (stock is some(it) and thousandths(shrinkage) == it.shrinkage) catch _ { false }
    if not is_unchanged { measured.insert(0, "{shrinkage.name} {shrinkage.value}") }
  }

  if measured.is_empty() {
    return if stock is none { name } else { none }
  }

  "{name else unnamed_clay}, {measured.join(", ")}"
}

fn filled_in(written: Sheet, setting: Setting) -> Entry? {
  entry = try written.clay_entry(setting)
  if entry.value.is_empty() { none } else { entry }
}

// Adds a note after the clay's last entry, unless it's there already.
fn with_clay_note(text: Str, note: Str) -> Text {
  written = Sheet.read(text)
  if written.notes_in(:clay).any(other => "{other} ".contains("{note} ")) { return text }

  last = written.clay.last() else panic("the clay has been given a name")
  var lines = editable_lines(text)
  lines.insert(last.line, "# {note}")
  lines.join("\n")
}

// The measurement that gives way when a capacity is asked for. Unless the sheet has chosen one,
// it's a main size that follows no other, so that the pot keeps the proportions that it was given.
pub fn capacity_entry(written: Sheet) -> Entry? {
  calculation = Calculation(written.measurements)
  if calculation.request is some(request) { return written.measurements[request.position] }

  main_sizes = [Measure.height, Measure.belly, Measure.opening, Measure.base].filter_map(
    it => written.entry_for(it)
  )
  main_sizes.first_where(entry => calculation.sources(entry.line).is_empty())
    else try main_sizes.first()
}

// The next round capacity above this one.
pub fn a_little_more(capacity: Volume, units: Units) -> Volume {
  require capacity >= 0
  claim result > capacity

  step = capacity_step(capacity, units)
  ((capacity + step / 2) / step + 1) * step
}

// The next round capacity below this one, if there is one.
pub fn a_little_less(capacity: Volume, units: Units) -> Volume? {
  require capacity >= 0
  claim if result is some(less) { 0 < less < capacity }

  step = capacity_step(capacity - 1, units)
  steps = (capacity + step / 2) / step - 1
  if steps > 0 { steps * step } else { none }
}

fn capacity_step(capacity: Volume, units: Units) -> Volume {
  least = if units is :metric { 5 * ml } else { fluid_ounce / 2 }
  least * match capacity / least {
    2000.. => 200
    400.. => 20
    80.. => 10
    20.. => 2
    else => 1
  }
}
