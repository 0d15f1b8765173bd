import test_tabs
import ../testing/page { only_text, open_sheet, problems, retype }
import ../testing/sheets { titled_cup, tumbler, with_gallery }

with test_tabs

test "a wall that's just too thin doesn't read as thick enough" {
  tab = open_sheet(tumbler.replace("5 mm", "0.99 mm"))
  expect problems(tab) == ["Line 6", "This comes to 0.99 mm. Clay under 1 mm thick won’t stand."]
  tab.click("inches")
  expect problems(tab)
    == ["Line 6", "This comes to 0.039 in. Clay under 0.0394 in thick won’t stand."]
}

test "a message is in inches while the figures are" {
  tab = open_sheet(with_gallery("3.5 in").replace("8 cm", "3 in"))
  tab.click("inches")
  expect problems(tab) == [
    "Line 12",
    "A lid of 3 1/2 in won’t go into an opening of 3 in. It needs 0.0394 in of play.",
  ]
}

test "a lid is told how much play or overlap it needs" {
  tab = open_sheet(with_gallery("79.01 mm\nflange = 70 mm"))
  expect problems(tab) == [
    "Line 12",
    "This lid has 0.99 mm of play in an opening of 8.0 cm. It needs 1 mm.",
    "Line 13",
    "This flange has 0 mm of play in a gap of 7.0 cm. It needs 1 mm.",
  ]

  retype(tab, "79.01 mm\nflange = 70 mm", "75.9 mm")
  expect problems(tab) == [
    "Line 12",
    "With 4.1 mm of play, the lid can slide until one edge rests on only 0.9 mm. It needs 1 mm of overlap. Widen it, or the rim’s ledge.",
  ]
}

test "trimming can add up to 200% to a ball, and no more" {
  tab = open_sheet(titled_cup.replace("[body]", "trimming = 200%\n[body]"))
  expect problems(tab).is_empty() and only_text(tab, ".balls .wet") == "about 1670 g"
  retype(tab, "200%", "200.1%")
  expect problems(tab) == ["Line 4", "Trimming can add from 0% to 200%."]
}

test "a lid that nothing holds is marked if it can slide until it drops in" {
  expect problems(open_sheet("{titled_cup}[lid]\nwidth = 85 mm"))
    == ["Line 15", "With 5 mm of play, the lid can slide until one edge drops in. Widen it."]
}

test "a lid that would fall through its gallery is told how much overlap it needs" {
  tab = open_sheet("{titled_cup}[rim]\nledge = 5 mm\nseat = 7 mm\n[lid]\nwidth = 68 mm")
  expect problems(tab) == [
    "Line 18",
    "A lid of 6.8 cm would fall through a gap of 7.0 cm, and needs 1 mm of overlap. Widen it, or the rim’s ledge.",
  ]
}

test "a flange that would stand on the floor is marked" {
  tab = open_sheet("{titled_cup.replace("10 cm", "23 mm")}[lid]\nwidth = 90 mm\nflange = 79 mm")
  expect problems(tab) == ["Line 16", "This flange would stand on the floor."]
}
