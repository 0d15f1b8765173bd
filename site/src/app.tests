import test_tabs { css, open_tab }
import ./testing/page { drawn_size, drawn_volume, margin, only_text, open_sheet, problems, retype }
import ./testing/sheets { cup, test_jar, titled_cup, tumbler, with_gallery }

with test_tabs

test "the page opens on a jar that holds what its sheet asks for" {
  tab = open_tab("/")
  expect only_text(tab, ".capacity .amount") == "650 ml"
  expect (drawn_volume(tab, ".contents") - 650.0).abs() < 0.5
  expect tab.texts(css(".callout .title")) == [
    "Height", "Depth", "Wall", "Floor to leave", "Lid", "Opening", "Inside the ledge", "Belly",
    "Base",
  ]
}

test "the first sheet in README.md gives the figures that are listed there" {
  tab = open_sheet("""
    # Lidded jar

    [clay]
    name = Harbor Buff

    [body]
    height = to hold 650 ml
    belly = 105% of height
    base = 66% of belly
    wall = 5 mm  # Keep it even.

    [rim]
    opening = 70% of belly
    ledge = 5 mm
    seat = 7 mm

    [lid]
    width = rim opening - 1.5 mm
    """)

  expect tab.texts(css(".capacity .amount, .balls text:not(.heading)"))
    == ["650 ml", "about 710 g", "and 90 g for the lid"]
  labels = ":is(.callout-height, .callout-wall, .callout-lid_width, .callout-opening)"
  expect tab.texts(css("{labels} .wet")) == ["12.3 cm", "5.7 mm", "8.9 cm", "9.0 cm"]
  expect tab.texts(css("{labels} .fired"))
    == ["10.8 cm", "5 mm", "7.8 cm", "8.0 cm"].map(size => "fires to {size}")
  tab.click("Trimming")
  expect tab.texts(css("{labels} .leather")) == ["11.7 cm", "5.4 mm", "8.4 cm", "8.6 cm"]
}

test "every figure for a cylinder agrees with the arithmetic" {
  tab = open_sheet(test_jar)
  expect only_text(tab, "h1") == "Test jar"
  expect only_text(tab, ".summary")
    == "Throw it 14.0 cm tall in your clay. It shrinks 20%, and leaves the kiln at 11.2 cm."
  expect tab.texts(css(".callout text")) == [
    "Height", "14.0 cm", "fires to 11.2 cm",
    "Depth", "13.5 cm", "fires to 10.8 cm",
    "Wall", "5 mm", "fires to 4 mm",
    "Floor", "5 mm", "fires to 4 mm",
    "Lid", "12.0 cm", "fires to 9.6 cm",
    "Opening", "10.0 cm", "fires to 8.0 cm",
    "Base", "11.0 cm", "fires to 8.8 cm",
  ]
  expect margin(tab, 7) == ["8.8 cm", "11.0 cm"]

  // It holds π × 4² × 10.8 ml. Wet, its body has 270.2 ml of clay and its lid has 56.5 ml, which
  // weigh 1.9 g each, and a quarter more is added for trimming.
  expect only_text(tab, ".capacity .amount") == "543 ml"
  expect tab.texts(css(".balls text"))[1..] == ["about 650 g", "and 140 g for the lid"]
  expect margin(tab, 4) == ["7.9 kg of clay"]
}

test "the drawing is true to its scale bar" {
  tab = open_sheet(test_jar)
  expect drawn_size(tab, ".body .fired") == "8.8 × 11.2"
  expect drawn_size(tab, ".body .wet") == "11.0 × 14.0"
  expect drawn_size(tab, ".contents") == "8.0 × 10.8"
  expect drawn_size(tab, ".lid .fired") == "9.6 × 0.4"
  expect drawn_size(tab, ".lid .wet") == "12.0 × 0.5"
}

test "the sheet's second column follows the stage, and its heading says which" {
  tab = open_sheet(cup)
  expect margin(tab, 10) == ["7.0 cm", "8.0 cm"]
  expect only_text(tab, ".column-heads :last-child") == "Wet"
  tab.click("Trimming")
  expect margin(tab, 10) == ["7.0 cm", "7.6 cm"]
  expect only_text(tab, ".column-heads :last-child") == "Leather hard"
}

test "a negative size of one's own has its half rounded away from zero" {
  text = titled_cup.replace("name = Harbor Buff", "shrinkage = 20%")
  tab = open_sheet(text.replace("10 cm", "10 cm + cut\ncut = -0.2 mm"))
  expect problems(tab).is_empty() and margin(tab, 6) == ["-0.2 mm", "-0.3 mm"]
}

test "the lid follows the opening" {
  tab = open_sheet(test_jar)
  retype(tab, "opening = 8 cm", "opening = 10 cm")
  expect margin(tab, 12) == ["11.6 cm", "14.5 cm"]
  expect drawn_size(tab, ".lid .fired") == "11.6 × 0.4"
}

test "an impossible wall is marked at its line, and the last good drawing stays" {
  tab = open_sheet(test_jar)
  retype(
    tab,
    "11.2 cm\nbase = rim opening + 2 * wall\nwall = 4 mm",
    "20 cm\nbase = 9 cm\nwall = 0 mm",
  )
  expect tab.count(css("li.problem")) == 1 and margin(tab, 8) == ["impossible wall"]
  expect tab.is_visible("This comes to 0 mm. Clay under 1 mm thick won’t stand.")
  expect tab.is_visible("Last good drawing") and drawn_size(tab, ".body .fired") == "8.8 × 11.2"

  retype(tab, "wall = 0 mm", "wall = 5 mm")
  expect tab.count(css("li.problem")) == 0 and not tab.is_visible("Last good drawing")
  expect drawn_size(tab, ".body .fired") == "9.0 × 20.0"
}

test "a circle is marked at each of its lines, and there's a way back" {
  tab = open_sheet(test_jar)
  retype(tab, "opening = 8 cm", "opening = lid width")
  expect tab.count(css("li.problem")) == 2
  expect margin(tab, 10) == ["circular"] and margin(tab, 12) == ["circular"]
  expect only_text(tab, ".capacity .amount") == "543 ml"

  tab.click("Line 10")
  expect tab.is_focused("Making sheet") and tab.count(css("#line-10.current")) == 1
  tab.click("Back to the last good sheet")
  expect tab.value("Making sheet") == test_jar
}

test "a lid that could slide off its ledge is marked, and the jar stays" {
  tab = open_tab("/")
  lid = drawn_size(tab, ".lid .fired")
  retype(tab, "play = 1.5 mm", "play = 9.9 mm")
  expect tab.count(css("li.problem")) == 1 and margin(tab, 28) == ["won’t fit"]
  expect tab.is_visible(
    "With 9.9 mm of play, the lid can slide until one edge drops in. It needs 1 mm of overlap. Widen it, or the rim’s ledge."
  )
  expect drawn_size(tab, ".lid .fired") == lid
}

test "a lid that would jam in its gallery or tip into it is marked, and the drawing stays" {
  tab = open_sheet(with_gallery("79 mm"))
  expect problems(tab).is_empty() and drawn_size(tab, ".lid .fired") == "7.9 × 0.5"
  retype(tab, "79 mm", "76 mm")
  expect problems(tab).is_empty()

  for (from, to) in [("76 mm", "80 mm"), ("80 mm", "79.01 mm"), ("79.01 mm", "75.9 mm")] {
    retype(tab, from, to)
    expect tab.count(css("li.problem")) == 1 and margin(tab, 12) == ["won’t fit"]
    expect drawn_size(tab, ".lid .fired") == "7.6 × 0.5"
    expect only_text(tab, ".balls .wet") == "about 590 g"
  }
}

test "a flange that would jam, or let its lid tip in, is marked" {
  tab = open_sheet("{tumbler}[lid]\nwidth = 90 mm\nflange = 79 mm")
  expect problems(tab).is_empty()
  retype(tab, "79 mm", "79.5 mm")
  expect tab.count(css("li.problem")) == 1 and margin(tab, 11) == ["won’t fit"]

  retype(tab, "90 mm\nflange = 79.5 mm", "84 mm\nflange = 78 mm")
  expect problems(tab).is_empty()
  retype(tab, "84 mm", "83.9 mm")
  expect tab.count(css("li.problem")) == 1 and margin(tab, 11) == ["won’t fit"]

  retype(tab, "83.9 mm\nflange = 78 mm", "90 mm")
  expect problems(tab).is_empty()
  retype(tab, "90 mm", "85.1 mm")
  expect problems(tab).is_empty()
}

test "a misspelled name is pointed out" {
  expect margin(open_sheet("{test_jar}\nnob = 2 cm"), 13) == ["not used by anything"]
}

test "a phone shows the whole drawing above the sheet" {
  tab = open_tab("/")
  tab.resize(390, 800)
  drawing = tab.bounding_box(css(".cross-section"))
  expect drawing.y + drawing.height <= tab.bounding_box(css(".workbench")).y
  expect not tab.bounding_box(css(".balls")).overlaps(tab.bounding_box(css(".lid .wet")))
  expect not tab.overflows_horizontally(css("html"))
}

test "the margin's rows stay level with the sheet's lines" {
  tab = open_sheet(test_jar + "\n".repeat(100))
  (field, last) = (tab.bounding_box("Making sheet"), tab.bounding_box(css("#line-112")))
  expect 0.0 <= field.y + field.height - (last.y + last.height) <= 8.0
}

test "a printout has the drawing and the notes, but not the editor" {
  tab = open_tab("/")
  expect tab.is_visible("Making sheet")
  tab.set_printing(true)
  expect tab.is_visible(css(".cross-section")) and tab.is_visible("Trim when leather hard.")
  expect not tab.is_visible("Making sheet")
}

test "the guide lists every line that the drawing uses" {
  tab = open_tab("/")
  tab.click("How to write a sheet")
  expect tab.count(css("dialog dt")) == 25
  expect tab.is_visible(css("dialog dt", text: "leather hard"))
  expect tab.has_text(css("dialog"), "Trimming shows it leather hard")
  expect tab.has_text(css("dialog"), "press “Fit the pot” or Enter")
  expect tab.has_text(css("dialog"), "A fluid ounce is the US one.")
  expect tab.has_text(css("dialog"), "Whatever follows # is a working note, even in a clay’s name.")
  tab.click("Close")
  expect tab.count(css("dialog dt")) == 0
}

test "clicking and typing at random breaks nothing" {
  set_time_limit(120s)
  open_tab("/").run_random_steps(60)
}
