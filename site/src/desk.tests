import json
import test_tabs { BrowserTab, css, open_tab, role, wait }
import ./testing/page {
  choose_from_more, drawn_size, margin, only_text, open_more_menu, open_sheet, retype,
}
import ./testing/sheets { cup, test_jar, tumbler, with_gallery }

with test_tabs

test "each sheet keeps its own text and drawing, through a reload" {
  tab = open_sheet(test_jar)
  retype(tab, "wall = 4 mm", "wall = 0 mm")
  tab.click(role(:tab, "Noodle bowl"))
  tab.reload()
  expect only_text(tab, "h1") == "Noodle bowl" and only_text(tab, ".capacity .amount") == "1100 ml"

  tab.click(role(:tab, "Test jar"))
  expect margin(tab, 8) == ["impossible wall"] and drawn_size(tab, ".body .fired") == "8.8 × 11.2"
}

test "a sheet that was saved with a lid that has no play opens, and can be mended" {
  text = with_gallery("80 mm")
  tab = open_tab("/")
  tab.store(:local, "shelf", json.encode(Shelf {
    sheets: [Saved { id: 0, text, good_text: text }],
    next_id: 1,
  }))

  tab.reload()
  expect tab.value("Making sheet") == text and margin(tab, 12) == ["won’t fit"]
  expect tab.count(css(".cross-section")) == 0
  retype(tab, "80 mm", "79 mm")
  expect drawn_size(tab, ".lid .fired") == "7.9 × 0.5"
}

test "a duplicate is changed without changing its original" {
  tab = open_sheet(test_jar)
  choose_from_more(tab, "Duplicate this sheet")
  retype(tab, "Test jar", "Second jar")
  tab.click("New")
  tab.click(role(:menuitem, "Plain beaker"))
  expect tab.texts(role(:tab))
    == ["Test jar", "Noodle bowl", "Tea caddy", "Table carafe", "Second jar", "Plain beaker"]
}

test "a deleted sheet can be brought back, and the last one can't be deleted" {
  tab = open_sheet(test_jar)
  choose_from_more(tab, "Delete this sheet")
  expect only_text(tab, "h1") == "Noodle bowl"
  tab.click("Bring it back")
  expect tab.value("Making sheet") == test_jar and tab.texts(role(:tab))[0] == "Test jar"

  for _ in 0..3 { choose_from_more(tab, "Delete this sheet") }
  open_more_menu(tab)
  expect tab.count(role(:tab)) == 1 and tab.is_disabled("Delete this sheet")
}

test "two tabs share their sheets, and neither loses the other's work" {
  set_time_limit(120s)
  first = open_sheet(test_jar)
  second = open_tab("/")
  retype(second, "11.2 cm", "12 cm")
  expect margin(first, 6) == ["12.0 cm", "15.0 cm"]

  second.click(role(:tab, "Tea caddy"))
  retype(second, "Tea caddy", "Salt pot")
  retype(first, "Test jar", "Jam jar")
  second.reload()
  expect second.texts(role(:tab)) == ["Jam jar", "Noodle bowl", "Salt pot", "Table carafe"]
}

test "work goes on when the browser has no room to save it" {
  set_time_limit(120s)
  tab = open_tab("/")
  tab.set_storage_full(true)
  tab.type("Making sheet", test_jar)
  tab.click(role(:tab, "Noodle bowl"))
  tab.click(role(:tab, "Test jar"))
  expect tab.value("Making sheet") == test_jar
}

test "a burst of typing is one step to undo, and so is each button" {
  tab = open_sheet(test_jar)
  wait(2s)
  for key in ["+", "2", "m", "m"] { tab.press(key) }
  tab.click("Peat Black")
  tab.click("Peat Black")

  tab.click("Undo")
  expect tab.value("Making sheet") == "{test_jar}+2mm"
  tab.press_in("Making sheet", "ctrl+z")
  expect tab.value("Making sheet") == test_jar and margin(tab, 12) == ["9.6 cm", "12.0 cm"]
  tab.click("Redo")
  expect margin(tab, 12) == ["9.8 cm", "12.3 cm"]
}

test "an undo leaves the caret where the change was" {
  tab = open_sheet(test_jar)
  wait(2s)
  retype(tab, "pots = 10", "pots = 25")
  tab.press("ctrl+z")
  tab.press("0")
  expect tab.value("Making sheet") == test_jar.replace("pots = 10", "pots = 100")
}

test "one sheet's changes can't be undone into another" {
  tab = open_sheet(test_jar)
  expect tab.is_enabled("Undo")
  tab.click(role(:tab, "Tea caddy"))
  tab.press("ctrl+z")
  expect tab.is_disabled("Undo") and only_text(tab, "h1") == "Tea caddy"
}

test "figures can be shown in inches, which leaves the sheet as it's written" {
  tab = open_sheet(test_jar)
  tab.click("inches")
  tab.reload()
  expect margin(tab, 10) == ["3 5/32 in", "3 15/16 in"] and tab.value("Making sheet") == test_jar
  expect only_text(tab, ".capacity .amount") == "18.4 fl oz" and tab.is_visible("about 1 lb 7 oz")
  expect drawn_size(tab, ".body .wet") == "4.3 × 5.5"
  tab.click("A little more")
  expect only_text(tab, ".capacity .amount") == "19 fl oz"
}

test "a clay of one's own can be got back after a look at another sheet" {
  own = test_jar.replace("20%", "13.7%\nname = Ditch Blue")
  tab = open_sheet(own)
  tab.click("Peat Black")
  tab.click(role(:tab, "Tea caddy"))
  tab.click(role(:tab, "Test jar"))
  expect tab.is_enabled("Undo")
  tab.click("Undo")
  expect tab.value("Making sheet") == own
}

test "a clay of one's own is left in a note, which outlasts a reload" {
  own = tumbler.replace("Harbor Buff", "Yard clay\nshrinkage = 13.5%")
  note = "# Was Yard clay, shrinkage 13.5%."
  tab = open_sheet(own)
  tab.click("Moon Porcelain")
  expect only_text(tab, ".callout-height .wet") == "12.0 cm"
  expect tab.value("Making sheet")
    == tumbler.replace("Harbor Buff", "Moon Porcelain\nshrinkage = 17%\n{note}")
  tab.click("Undo")
  expect tab.value("Making sheet") == own

  tab.click("Redo")
  tab.click("Peat Black")
  tab.reload()
  expect tab.value("Making sheet")
    == tumbler.replace("Harbor Buff", "Peat Black\nshrinkage = 14%\n{note}")
}

type Departure = look_at_another | start_another | duplicate_it | delete_it

fn leave_and_come_back(tab: BrowserTab, departure: Departure) {
  match departure {
    :look_at_another => tab.click(role(:tab, "Tea caddy"))
    :start_another => for target in ["New", role(:menuitem, "Plain beaker")] { tab.click(target) }
    :duplicate_it => choose_from_more(tab, "Duplicate this sheet")
    :delete_it => {
      choose_from_more(tab, "Delete this sheet")
      tab.click("Bring it back")
    }
  }

  tab.click(css("[role=tab]:first-child"))
}

test "however a sheet is left, each of its versions can be got back" {
  set_time_limit(120s)
  departure = each(Departure.look_at_another, :start_another, :duplicate_it, :delete_it)
  tab = open_sheet(test_jar)
  wait(2s)
  retype(tab, "wall = 4 mm", "wall = 4\n# A note that's only in this version.")
  var versions: List<Text> = [tab.value("Making sheet")]
  for button in ["Back to the last good sheet", "Peat Black", "A little more"] {
    tab.click(button)
    versions.push(tab.value("Making sheet"))
  }

  tab.click("Undo")
  leave_and_come_back(tab, departure)
  expect tab.is_enabled("Redo")
  tab.click("Redo")
  for version in reverse versions {
    expect tab.value("Making sheet") == version
    tab.click("Undo")
  }
}

test "Undo never erases what another tab has written, whether or not its sheet is open here" {
  set_time_limit(120s)
  first = open_sheet(test_jar)
  second = open_tab("/")
  first.click(role(:tab, each("Test jar", "Tea caddy")))
  retype(second, "11.2 cm", "12 cm")
  first.click(role(:tab, "Test jar"))
  expect margin(first, 6) == ["12.0 cm", "15.0 cm"] and first.is_disabled("Undo")
}

test "the stage is remembered, works on the last good drawing, and isn't a step to undo" {
  tab = open_sheet(cup)
  expect tab.attribute("Throwing", "aria-pressed") == "true"
  thrown = tab.texts(css(".callout text"))
  tab.click("Trimming")
  trimmed = tab.texts(css(".callout text"))
  expect trimmed != thrown and tab.value("Making sheet") == cup

  retype(tab, "wall = 5 mm", "wall = 0.5 mm")
  tab.reload()
  expect margin(tab, 6) == ["impossible wall"] and tab.is_visible("Last good drawing")
  expect tab.texts(css(".callout text")) == trimmed
  tab.click("Throwing")
  expect tab.texts(css(".callout text")) == thrown and tab.is_disabled("Undo")

  retype(tab, "wall = 0.5 mm", "wall = 5 mm")
  tab.click("Trimming")
  tab.click("Undo")
  expect tab.value("Making sheet") == cup.replace("wall = 5 mm", "wall = 0.5 mm")
  expect tab.attribute("Trimming", "aria-pressed") == "true"
}

test "two tabs share the stage, and neither loses its Undo to it" {
  set_time_limit(120s)
  first = open_sheet(cup)
  open_tab("/").click("Trimming")
  expect first.attribute("Trimming", "aria-pressed") == "true" and first.is_enabled("Undo")
}
