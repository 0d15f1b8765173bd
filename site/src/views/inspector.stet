// The tray under the sheet, which adjusts and explains the current line.
import icons { Icon }
import ../commands
import ../desk
import ../rules/dial { Dial }
import ../rules/offers { additions }
import ../rules/measures { Section, meaning }
import ../rules/sheet { Entry }
import ./problems { ProblemList }

pub view Inspector() {
  live entry = desk.sheet.entry_at(desk.current_line)
  live section = @entry?.section else desk.sheet.section_at(desk.current_line)

  <div class="tray">
    // The slider stays while there's a problem, so that a drag which goes too far can come back.
    if @entry is some(entry) {
      <div class="adjust">
        <h2>{entry.full_name()}</h2>
        if Dial.of(entry) is some(found) {
          <Slider key={(entry.line, found.unit)} entry={entry} dial={found}/>
        }
      </div>
    }
    if desk.is_stale {
      <ProblemList/>
    } else {
      <p>
        if @entry is some(entry) {
          {explanation(entry)} <Sources line={entry.line}/>
        } else {
          <Welcome/>
        }
      </p>
      if @section is some(section) { <Additions section={section}/> } else { <MissingParts/> }
    }
  </div>
}

view Welcome() {
  <b>"Write the sizes that you want out of the kiln. "</b>
  "One can follow another, as in " <code>"rim opening - 2 mm"</code>
  ". Pick a line, or a label on the drawing, to adjust it with a slider."
}

fn explanation(entry: Entry) -> Text {
  if entry.measure() is some(measure) { return meaning(measure) }
  if entry.setting() is some(setting) { return setting.meaning }
  "This is a name of your own. It changes the drawing only if another line uses it."
}

view Sources(line: Int) {
  sources = desk.calculation.sources(line).filter_map(source => desk.sheet.entry_at(source))

  if sources.is_empty() { return }

  " It follows "
  for at, source in sources key at {
    if at > 0 { " and " }
    <button class="link" on.click={desk.reveal_line(source.line)}>{source.full_name()}</button>
  }
  "."
}

view MissingParts() {
  <div class="additions">
    for section in Section.all if section.is_optional() and not desk.sheet.headings.has(section) {
      <button class="small" on.click={commands.add_part(section)}>
        "Give it a {section.name}"
      </button>
    }
  </div>
}

// Where a slider was centered when it began to move, and the value that it last wrote.
type Hold { center: Int, value: Text }

view Slider(entry: Entry, dial: Dial) {
  // The slider is centered on the line's number, except that its ends stay put while it's in use.
  var hold: Hold? = none
  live center = if @hold is some(hold) and hold.value == entry.value {
    hold.center
  } else {
    dial.notches
  }

  live reach = max(@center / 2, 10)

  // Otherwise Redo would bring the old ends back with the value.
  task let_go {
    restart on entry.value

    if @hold?.value != entry.value { @hold = none }
  }

  fn turn_to(notches: Int) { commands.adjust(entry.line, dial.turned_to(notches)) }

  <button
    class="small icon"
    aria-label="Decrease"
    disabled={dial.below() is none}
    on.click={turn_to(dial.below() else return)}
  >
    <Icon name={icons.minus}/>
  </button>
  <input
    type="range"
    aria-label="Adjust {entry.full_name()}"
    aria-valuetext={dial.reading(dial.notches)}
    min={max(@center - @reach, 0)}
    max={@center + @reach}
    value={dial.notches}
    on.input={
      @hold = Hold { center: @hold?.center else dial.notches, value: dial.turned_to(value) }
      turn_to(value)
    }
    on.blur={@hold = none}
  />
  <button class="small icon" aria-label="Increase" on.click={turn_to(dial.above())}>
    <Icon name={icons.plus}/>
  </button>
}

view Additions(section: Section) {
  live offered = additions(desk.sheet, section)

  if not @offered.is_empty() {
    <div class="additions">
      <span class="muted">"Add to the {section.name}:"</span>
      for (name, example) in @offered key name {
        <button
          class="small"
          aria-label="Add {name}"
          on.click={commands.add_entry(section, name, example)}
        >
          {name}
        </button>
      }
    </div>
  }
}
