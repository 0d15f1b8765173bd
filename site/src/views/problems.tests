import test_tabs
import ../reading { open_sheet, problems, tumbler, with_gallery }

with test_tabs

test "a wall that's just too thin doesn't read as thick enough" {
  tab = open_sheet(tumbler.replace("5 mm", "0.99 mm"))
  expect problems(tab) == ["Line 6", "This comes to 0.99 mm. Clay under 1 mm thick won’t stand."]
  tab.click("inches")
  expect problems(tab)
    == ["Line 6", "This comes to 0.039 in. Clay under 0.0394 in thick won’t stand."]
}

test "a message is in inches while the figures are" {
  tab = open_sheet(with_gallery("3.5 in").replace("8 cm", "3 in"))
  tab.click("inches")
  expect problems(tab) == [
    "Line 12",
    "A lid of 3 1/2 in won’t go into an opening of 3 in. It needs 0.0394 in of play.",
  ]
}
