// Sorts a sheet's lines into headings, notes and entries.
import ./measures { Measure, Section, example_in }
import ./message { Message }
import ./problem { Fault, Problem }
import ./settings { Setting }
import ./tokens { tokenize }

// A line such as "wall = 5 mm". `value` is what follows the equals sign, less any note.
pub data Entry { line: Int, section: Section, name: Text, value: Text }

// It's none for a name that the potter has made up, to use in other formulas.
pub fn Entry.measure(self) -> Measure? { Measure.named(@section, @name) }

// It's none outside [clay], where a setting's name is just one that the potter has made up.
pub fn Entry.setting(self) -> Setting? {
  if @section is :clay { Setting.named(@name) } else { none }
}

pub fn Entry.full_name(self) -> Text { "{@section.name} {@name}" }

// A note that comes before the first heading has no section.
pub data Note { section: Section?, text: Text }

// The clay's entries are kept apart from the measurements, so no formula can reach them.
// A section may be taken up again. `headings` has the line where each first starts, and
// `all_headings` has every line that starts one.
pub data Sheet {
  headings: Map<Section, Int> = Map(),
  all_headings: Map<Int, Section> = Map(),
  notes: List<Note> = [],
  clay: List<Entry> = [],
  measurements: List<Entry> = [],
  problems: List<Problem> = [],
}

// The lines under a heading that can't be read are passed over, so that only the heading is marked.
type Place = top | within(Section) | lost

pub fn Sheet.read(text: Str) -> Sheet {
  var sheet = Sheet {}
  var place = Place.top
  for index, written in lines_of(text) {
    (before_note, note) = written.cut('#')
    content = before_note.trim()
    if content.starts_with("[") {
      place = sheet.read_heading(index + 1, content)
    } else if not content.is_empty() and place is not :lost {
      sheet.read_entry(index + 1, content, place)
    }

    if note is some(words) and not words.is_blank() { sheet.add_note(place, content, words.trim()) }
  }

  sheet
}

// Unlike `lines`, this keeps the empty line after a final line break, as the editor does.
pub fn lines_of(text: Str) -> List<Str> { text.split('\n').list() }

fn Sheet.mark(edit self, line: Int, fault: Fault, words: Str) {
  @problems.push(Problem { line, fault, message: Message(words) })
}

fn Sheet.read_heading(edit self, line: Int, content: Str) -> Place {
  name = content[1..].strip_suffix("]") else ""
  section = Section.from_name(name.trim().lower_ascii()) else {
    @mark(line, :unreadable, "The sections are [clay], [body], [foot], [rim] and [lid].")
    return :lost
  }

  _ = @headings.get_or_insert(section, line)
  @all_headings[line] = section
  :within(section)
}

fn Sheet.read_entry(edit self, line: Int, content: Str, place: Place) {
  (left, some(right)) = content.cut('=') else {
    message = Message.in_units(
      units => "Write a measurement as “wall = {example_in(units, :wall)}”, or start a note with #."
    )
    return @problems.push(Problem { line, fault: :unreadable, message })
  }

  :within(section) =
    place else return @mark(line, :unreadable, "Put this under a heading, such as [body].")
  name = read_name(left) else return @mark(
    line,
    :unreadable,
    "A name is a few plain words, without “of”, “x” or any signs.",
  )

  edit entries = if section is :clay { @clay } else { @measurements }
  if entries.first_where(entry => entry.section == section and entry.name == name)?.line
      is some(first) {
    return @mark(line, :repeated, "Line {first} already gives the {section.name}’s {name}.")
  }

  entries.push(Entry { line, section, name, value: right.trim() })
}

// A name is read as a formula would read it, so any name that's accepted can be referred to.
fn read_name(written: Str) -> Text? {
  found = tokenize(written) catch _ { return none }
  if found is [:name(name)] { name } else { none }
}

// A note at the end of an entry is later shown by itself, so it takes the entry's name along.
fn Sheet.add_note(edit self, place: Place, content: Str, words: Str) {
  section = if place is :within(current) { some(current) } else { none }
  (name, value) = content.cut('=')
  @notes.push(Note { section, text: if value is none { words } else { "{name.trim()}: {words}" } })
}

pub fn Sheet.notes_in(self, section: Section?) -> List<Text> {
  @notes.filter(note => note.section == section).map(note => note.text)
}

// The first note on a sheet is its title, and the others above the first heading introduce it.
pub fn Sheet.title(self) -> Text { @notes_in(none).first() else "Untitled pot" }

pub fn Sheet.introduction(self) -> Text {
  notes = @notes_in(none)
  if notes.is_empty() { "" } else { notes[1..].join(" ") }
}

pub fn Sheet.entry_at(self, line: Int) -> Entry? {
  (@clay + @measurements).first_where(entry => entry.line == line)
}

pub fn Sheet.section_at(self, line: Int) -> Section? {
  @all_headings.get(try @all_headings.keys().last_where(start => start <= line))
}

pub fn Sheet.entries_in(self, section: Section) -> List<Entry> {
  (@clay + @measurements).filter(entry => entry.section == section)
}

pub fn Sheet.entry_for(self, measure: Measure) -> Entry? {
  @measurements.first_where(entry => entry.measure() == measure)
}

pub fn Sheet.clay_entry(self, setting: Setting) -> Entry? {
  @clay.first_where(entry => entry.name == setting.title)
}
