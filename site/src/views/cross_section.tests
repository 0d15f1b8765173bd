import math { pi }
import test_tabs { css, open_tab, role }
import ../testing/page { drawn_size, drawn_volume, footprint, only_text, open_sheet, retype }
import ../testing/sheets { cup, test_jar }

with test_tabs

test "Throwing draws the wet cup flat underneath, and as wide there as its base" {
  tab = open_sheet(cup)
  expect drawn_size(tab, ".body .wet") == "10.2 × 11.4"
  expect footprint(tab, ".body .wet") == (2, "10.2")
  expect footprint(tab, ".body .fired") == (4, "7.0")
}

test "Trimming draws the fired cup in its leather-hard outline, and shades both sides of the ring" {
  tab = open_sheet(cup)
  expect tab.count(css(".offcut")) == 0
  tab.click("Trimming")
  expect only_text(tab, ".summary")
    == "Leather hard, it has lost an estimated 4.8% and is 10.8 cm tall. Cut away the shaded clay."
  expect tab.texts(css(".key text")) == ["Leather hard, trimmed", "Fired", "Clay to cut away"]

  expect drawn_size(tab, ".body .fired") == "9.0 × 10.0"
  expect drawn_size(tab, ".body .leather") == "9.7 × 10.8"
  expect footprint(tab, ".body .leather") == (4, "7.6")
  expect drawn_size(tab, ".offcuts :first-child") == "6.3 × 0.9"
  expect drawn_size(tab, ".offcuts :last-child") == "9.7 × 0.9"

  outside_ring = pi * (4.5 * 4.5 - 3.5 * 3.5) * 0.8 * (0.952 / 0.88).powi(3)
  expect (drawn_volume(tab, ".offcuts :last-child") - outside_ring).abs() < 0.05

  retype(tab, "width = 7 cm", "width = base")
  expect drawn_size(tab, ".offcuts .offcut") == "8.4 × 0.9"
}

test "the carafe has no foot to cut" {
  tab = open_tab("/")
  tab.click(role(:tab, "Table carafe"))
  expect tab.texts(css(".callout-floor text")) == ["Floor", "7.7 mm", "fires to 7 mm"]
  expect (drawn_volume(tab, ".body .wet") * 0.905.powi(3) - drawn_volume(tab, ".body .fired")).abs()
    < 0.1

  tab.click("Trimming")
  expect only_text(tab, ".callout-opening .leather") == "4.9 cm"
  expect tab.count(css(".offcut")) == 0
  expect only_text(tab, ".summary").ends_with("There’s no foot to cut.")
  expect tab.texts(css(".key text")) == ["Leather hard, trimmed", "Fired", "No foot to cut"]
}

test "Trimming draws a lid at its leather-hard size" {
  tab = open_sheet(test_jar)
  tab.click("Trimming")

  // It has lost 8% of 12 cm.
  expect drawn_size(tab, ".lid .leather") == "11.0 × 0.5"
  expect drawn_size(tab, ".lid .fired") == "9.6 × 0.4"
}
