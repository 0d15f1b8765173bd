import ./calculation { Calculation }
import ./measures { Measure }

test "a new value keeps the line's name and note" {
  expect with_value("[body]\n  Wall = 5 mm  # even = good\n", 2, "6 mm")
    == "[body]\n  Wall = 6 mm  # even = good\n"
}

test "an entry goes at the end of its section, which is added if need be" {
  expect with_entry("[rim]\nopening = 8 cm\n\n[lid]", :rim, "neck", "1 cm")
    == "[rim]\nopening = 8 cm\nneck = 1 cm\n\n[lid]"
  expect with_entry("[rim]\n", :lid, "dome", "1 cm") == "[rim]\n\n[lid]\ndome = 1 cm\n"
}

// Each measurement, with the measurements that it follows.
fn ties(text: Str) -> List<(Text, List<Text>)> {
  written = Sheet.read(text)
  calculation = Calculation(written.measurements)
  written.measurements.map(entry => {
    sources = calculation.sources(entry.line).filter_map(line => written.entry_at(line))
    (entry.full_name(), sources.map(source => source.full_name()))
  })
}

test "whatever is added, each line goes on following what it did" (added: Measure) {
  sections = Section.all.filter(it => it is not :clay)
  name = each("{added.title}", "{added.section.name} {added.title}")
  for home in sections.filter(it => it != added.section) {
    for user in sections {
      text =
        "[{home.name}]\n{name} = 9 mm\n[{user.name}]\nspare = 2×({name}) − {name.upper_ascii()}"
      expect ties(text)[1].1 == ["{home.name} {name}"]

      after = ties(with_entry(text, added.section, added.title, "1 cm"))
      for tie in ties(text) { expect after.has(tie) }
    }
  }
}
