// Changes, adds and removes a sheet's lines. The text is the only record of a pot, so each of the
// page's controls rewrites a line of it, and leaves the rest as the potter wrote it.
import ./calculation { look_up }
import ./measures { Section }
import ./sheet { Entry, Sheet, lines_of }
import ./tokens { placed_tokens }

// Whether two texts have as many lines as each other, and all but one are the same.
pub spec fn differs_only_at(before: Str, after: Str, line: Int) -> Bool {
  (was, now) = (before.bytes.parts('\n'), after.bytes.parts('\n'))
  was.size == now.size and every at in 0..was.size { at == line - 1 or was[at] == now[at] }
}

// Replaces what follows an entry's equals sign, and keeps its note.
pub fn with_value(text: Str, line: Int, value: Str) -> Text {
  require not value.has('\n')
  claim differs_only_at(text, result, line)

  var lines = editable_lines(text)
  (content, note) = lines[line - 1].cut('#')
  ending = if note is some(words) { "  #{words}" } else { "" }
  lines[line - 1] = "{content.cut('=').0}= {value}{ending}"
  proof joined_lines_read_back(lines)
  lines.join("\n")
}

proof fn joined_lines_read_back(lines: [Text]) {
  require not lines.is_empty() and every line in lines { not line.has('\n') }

  spec found = lines.join("\n").bytes.parts('\n')
  claim found.size == lines.size and every at, line in lines { found[at] == line.bytes }

  if lines.size > 1 {
    joined_lines_read_back(lines[1..])
    parts_join(lines[0].bytes, '\n', lines[1..].join("\n").bytes)
  }
}

// Adds an entry after the last one in its section, and adds the section if there's none.
pub fn with_entry(text: Str, section: Section, name: Str, value: Str) -> Text {
  written = Sheet.read(text)
  added = Entry { line: 0, section, name, value }
  var kept: Text = text
  for entry in written.measurements {
    formula = still_following(entry, written.measurements, added)
    if formula != entry.value { kept = with_value(kept, entry.line, formula) }
  }

  heading = written.headings.get(section)
    else return "{kept.trim_end()}\n\n[{section.name}]\n{name} = {value}\n".trim_start()
  last = written.entries_in(section).last()
  var lines = editable_lines(kept)
  lines.insert(last?.line else heading, "{name} = {value}")
  lines.join("\n")
}

// An entry's formula, with a section put in front of each name that `added` would take over or
// leave in doubt.
fn still_following(entry: Entry, entries: [Entry], added: Entry) -> Text {
  var formula = copy entry.value
  found = placed_tokens(entry.value) catch _ { return formula }
  for (start, token) in reverse found {
    :name(name) = token else continue
    meant = look_up(entries, entry, name) catch _ { continue }
    afterward = some(look_up(entries + [added], entry, name)) catch _ { none }
    if afterward != meant {
      formula = "{formula[..start]}{entries[meant].section.name} {formula[start..]}"
    }
  }

  formula
}

// Removes an entry, and keeps its note.
pub fn without_entry(text: Str, entry: Entry) -> Text {
  var lines = editable_lines(text)
  removed = lines.remove(entry.line - 1)
  if removed.cut('#').1 is some(note) and not note.is_blank() {
    lines.insert(entry.line - 1, "# {entry.name}: {note.trim()}")
  }

  lines.join("\n")
}

// Adds a note on a line of its own, under an entry.
pub fn with_note_under(text: Str, entry: Entry, note: Str) -> Text {
  var lines = editable_lines(text)
  lines.insert(entry.line, "# {note}")
  lines.join("\n")
}

fn editable_lines(text: Str) -> List<Text> { lines_of(text).map(line => "{line}") }
