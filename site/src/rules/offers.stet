// The lines and parts that the page offers to add to a sheet, and the values that they start at.
import ./batch { Batch }
import ./edits { with_entry }
import ./measures { Measure, Section }
import ./settings { Setting }
import ./sheet { Sheet }
import ./units { percent }

// Gives a pot a plain foot or lid, which follows the sizes that are already there.
pub fn with_part(text: Str, section: Section) -> Text {
  written = Sheet.read(text)
  var changed: Text = text
  for measure in Measure.all.filter(it => it.section == section and it.is_required()) {
    changed = with_entry(changed, section, measure.title, first_value(written, measure))
  }

  changed
}

// Without a gallery, a lid sits on top of the rim, and only a close flange holds it there.
fn first_value(written: Sheet, measure: Measure) -> Text {
  if written.entry_for(:seat) is not none { return measure.example }
  match measure {
    :lid_width => "rim opening + 3 * body wall"
    :flange if written.entry_for(:ledge) is none => "rim opening - 2 * body wall"
    :flange => "rim opening - 2 * (rim ledge + body wall)"
    else => measure.example
  }
}

// A share that's written down overrides the clay's own, so it starts as that.
fn first_setting(written: Sheet, setting: Setting) -> Text {
  clay = Batch(written.clay, heading: 1).clay catch _ { return setting.example }
  match setting {
    :shrinkage => percent(clay.shrinkage)
    :leather_hard => percent(clay.drying())
    else => setting.example
  }
}

// The lines that a section could still be given, each as a name and a value to start from.
pub fn additions(written: Sheet, section: Section) -> List<(Text, Text)> {
  possible: List<(Text, Text)> = if section is :clay {
    Setting.all.map(setting => ("{setting.title}", first_setting(written, setting)))
  } else {
    Measure.all
      .filter(it => it.section == section)
      .map(it => ("{it.title}", first_value(written, it)))
  }

  given = written.entries_in(section).map(entry => entry.name)
  possible.filter(((name, _)) => not given.has(name))
}
