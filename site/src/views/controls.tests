import test_tabs { css, open_tab }
import ../testing/figures { number_in }
import ../testing/page { drawn_size, drawn_volume, margin, only_text, open_sheet, retype }
import ../testing/sheets { test_jar, titled_cup }

with test_tabs

test "another clay changes the wet figures, and no fired one" {
  tab = open_sheet(test_jar)
  fired = tab.texts(css(".margin .fired, .callout .fired, .capacity"))
  tab.click("Moon Porcelain")

  // These are 11.2, 10.8, 0.4, 0.4, 9.6, 8 and 8.8 cm, divided by 0.83.
  expect tab.texts(css(".callout .wet"))
    == ["13.5 cm", "13.0 cm", "4.8 mm", "4.8 mm", "11.6 cm", "9.6 cm", "10.6 cm"]
  expect tab.texts(css(".margin .fired, .callout .fired, .capacity")) == fired
  expect drawn_size(tab, ".body .fired") == "8.8 × 11.2"
    and drawn_size(tab, ".body .wet") == "10.6 × 13.5"
  expect tab.attribute("Moon Porcelain", "aria-pressed") == "true"
}

test "a little more capacity redraws the jar and its lid, at the same scale" {
  tab = open_tab("/")
  lid = number_in(only_text(tab, ".callout-lid_width .wet"))
  scale = tab.attribute(css(".scale-bar rect"), "width")
  tab.click("A little more")
  tab.click("A little more")

  expect tab.value("Making sheet").contains("height = to hold 750 ml\n")
  expect only_text(tab, ".capacity .amount") == "750 ml"
  expect (drawn_volume(tab, ".contents") - 750.0).abs() < 0.5
  expect number_in(only_text(tab, ".callout-lid_width .wet")) > lid
  expect tab.attribute(css(".scale-bar rect"), "width") == scale
}

test "a sheet with a fixed height can be asked for less" {
  tab = open_sheet(test_jar)
  tab.click("A little less")
  expect tab.is_visible("The height on line 6 now follows the capacity.")

  // Half a liter is 9.95 cm deep, above a floor of 4 mm.
  expect margin(tab, 6) == ["10.3 cm", "12.9 cm"]
}

test "a half-written request isn't overwritten, but one that's out of reach can be stepped back" {
  tab = open_sheet(test_jar.replace("11.2 cm", "to hold 9"))
  expect tab.is_disabled("A little more")
  retype(tab, "to hold 9", "to hold 11 l")
  expect margin(tab, 6) == ["out of reach"]
  tab.click("A little less")
  expect only_text(tab, ".capacity .amount") == "10 liters"
}

test "a clay's button is pressed just when the figures are that clay's" {
  (shrinkage, pressed) = each(("17%", 1), ("12%", 0))
  tab = open_sheet(test_jar.replace("20%", "{shrinkage}\nname = Moon Porcelain"))
  expect tab.count(css(".controls [aria-pressed=true]")) == pressed
  expect tab.count(css(".in-use")) == pressed
}

test "the slider stays with its measurement as a clay's note comes and goes" {
  tab = open_sheet(test_jar)
  tab.click(css(".callout-wall .wet"))
  for button in ["Peat Black", "Undo"] {
    tab.click(button)
    expect tab.is_visible("Adjust body wall")
  }
}

test "a stock clay that's been measured is still in use, and no line inherits the slider" {
  tab = open_sheet(test_jar.replace("shrinkage = 20%", "name = Harbor Buff\nleather hard = 6%"))
  for _ in 0..9 { tab.press("up") }
  expect tab.is_visible("Adjust clay leather hard")
  expect only_text(tab, ".in-use button") == "Harbor Buff"

  tab.click("Peat Black")
  expect tab.count(css(".adjust")) == 0
}

test "# starts a note in a clay's name, and a clay button leaves that note on its line" {
  tab = open_sheet(titled_cup.replace("Harbor Buff", "Standard #182\nshrinkage = 12%"))
  expect only_text(tab, ".summary").starts_with("Throw it 11.4 cm tall in Standard.")

  tab.click("Peat Black")
  clay = "Peat Black  #182\nshrinkage = 14%\n# Was Standard, shrinkage 12%."
  expect tab.value("Making sheet") == titled_cup.replace("Harbor Buff", clay)
  expect only_text(tab, ".summary").starts_with("Throw it 11.6 cm tall in Peat Black.")
}
