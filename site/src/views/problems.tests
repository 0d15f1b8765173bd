import test_tabs
import ../reading { open_sheet, problems, retype, tumbler, with_gallery }

with test_tabs

test "a wall that's just too thin doesn't read as thick enough" {
  tab = open_sheet(tumbler.replace("5 mm", "0.99 mm"))
  expect problems(tab) == ["Line 6", "This comes to 0.99 mm. Clay under 1 mm thick won’t stand."]
  tab.click("inches")
  expect problems(tab)
    == ["Line 6", "This comes to 0.039 in. Clay under 0.0394 in thick won’t stand."]
}

test "a message is in inches while the figures are" {
  tab = open_sheet(with_gallery("3.5 in").replace("8 cm", "3 in"))
  tab.click("inches")
  expect problems(tab) == [
    "Line 12",
    "A lid of 3 1/2 in won’t go into an opening of 3 in. It needs 0.0394 in of play.",
  ]
}

test "a lid is told how much play or overlap it needs" {
  tab = open_sheet(with_gallery("79.01 mm\nflange = 70 mm"))
  expect problems(tab) == [
    "Line 12",
    "This lid has 0.99 mm of play in an opening of 8.0 cm. It needs 1 mm.",
    "Line 13",
    "This flange has 0 mm of play in a gap of 7.0 cm. It needs 1 mm.",
  ]

  retype(tab, "79.01 mm\nflange = 70 mm", "75.9 mm")
  expect problems(tab) == [
    "Line 12",
    "With 4.1 mm of play, the lid can slide until one edge rests on only 0.9 mm. It needs 1 mm of overlap. Widen it, or the rim’s ledge.",
  ]
}
