fn faults(text: Str) -> List<(Int, Fault)> {
  Sheet.read(text).problems.map(problem => (problem.line, problem.fault))
}

test "a sheet has a title, notes and entries" {
  sheet = Sheet.read("""
    # Café jar
    # For the counter,
    # by Friday.
    [clay]
    name = Harbor Buff

    [ Body ]  # Collar it in.
      Belly  Height=4 cm # keep it low
    """)

  expect sheet.title() == "Café jar" and sheet.introduction() == "For the counter, by Friday."
  expect sheet.notes_in(:body) == ["Collar it in.", "Belly  Height: keep it low"]
  expect sheet.clay == [Entry { line: 5, section: :clay, name: "name", value: "Harbor Buff" }]
  expect sheet.measurements
    == [Entry { line: 8, section: :body, name: "belly height", value: "4 cm" }]
  expect sheet.entry_for(:belly_height)?.line == 8
  expect sheet.problems.is_empty()
}

test "a line that can't be read is marked" {
  expect faults("wall = 5 mm\n[body]\nwall 5 mm\n2 = 3")
    == [(1, :unreadable), (3, :unreadable), (4, :unreadable)]
}

test "a misspelled heading is marked, and the lines under it aren't" {
  expect faults("[body]\nheight = 9 cm\n[fot]\nheight = 5 mm") == [(3, :unreadable)]
}

test "a name is used once in each section" {
  expect faults("[body]\nheight = 9 cm\n[foot]\nheight = 5 mm\n[body]\nHeight = 1 cm")
    == [(6, :repeated)]
}

test "a clay's setting that's said twice is marked, and only its first line is kept" (
  setting: Setting,
) {
  text = "[clay]\n{setting.title} = 1\n[body]\n[clay]\n{setting.title} = 2"
  expect faults(text) == [(5, :repeated)]
  expect Sheet.read(text).clay.map(entry => (entry.line, entry.setting())) == [(2, some(setting))]
}

test "any text can be read" (text: Text) {
  expect not Sheet.read("[body]\n{text}=\n[{text}").title().is_empty()
}

test "a line is in the section of the heading above it, in any order of headings" (
  sections: List<Section>,
) {
  sheet = Sheet.read("# Title\n" + sections.map(section => "[{section.name}]\n\n").join(""))
  expect sheet.section_at(1) is none
  for at, section in sections {
    expect sheet.section_at(2 * at + 2) == section and sheet.section_at(2 * at + 3) == section
  }
}
