import random
import test_tabs { BrowserTab, css, open_tab, role }
import ../rules/samples { Sample }
import ../testing/figures { number_in }
import ../testing/page { drawn_size, only_text, open_sheet, problems, retype }
import ../testing/sheets { changed_lines, cup }

with test_tabs

const field = role(:field, "Ball")
const unreadable = "That weight can’t be read. Give one above zero, with a unit, as in 600 g."
const no_pot = "No pot has that ball, with the other sizes on this sheet."

fn fit_to(tab: BrowserTab, typed: Str) {
  tab.type(field, typed)
  tab.click("Fit the pot")
}

fn ball(tab: BrowserTab) -> Text { only_text(tab, ".balls .wet") }

fn label(tab: BrowserTab, topic: Str) -> List<Text> { tab.texts(css(".callout-{topic} text"))[1..] }

test "the cup is fitted to a ball in grams or kilograms, which outlasts a reload" {
  tab = open_sheet(cup)
  expect ball(tab) == "about 700 g"
  for typed in ["600 g", "609 g"] {
    fit_to(tab, typed)
    expect ball(tab) == "about 600 g" and label(tab, "height") == ["9.1 cm", "fires to 8.0 cm"]
    expect label(tab, "opening")[1] == "fires to 8.0 cm"
  }

  expect drawn_size(tab, ".body .fired") == "9.0 × 8.0" and tab.is_visible("Adjust body height")
  fit_to(tab, "1.2 kg")
  for _ in 0..2 {
    expect ball(tab) == "about 1200 g" and label(tab, "height") == ["23.7 cm", "fires to 20.9 cm"]
    tab.reload()
  }
}

test "pounds and ounces are taken while centimeters are shown" {
  tab = open_sheet(cup)
  for (typed, grams, height) in [
    ("1 lb", 450, "4.8"), ("1 lb 4 oz", 560, "7.1"), ("16 oz", 450, "4.8"),
  ] {
    fit_to(tab, typed)
    expect ball(tab) == "about {grams} g" and label(tab, "height")[1] == "fires to {height} cm"
  }

  fit_to(tab, "1 lb 4 oz")
  tab.click("inches")
  expect ball(tab) == "about 1 lb 4 oz"
}

test "Enter fits the pot in Trimming, and keeps the note and the stage" {
  tab = open_sheet("{cup.replace("10 cm", "10 cm  # Stack two high.")}[clay]\ntrimming = 0%")
  tab.click("Trimming")
  tab.type(field, "600 g")
  tab.press_in(field, "enter")
  expect ball(tab) == "about 600 g" and label(tab, "height")[1] == "fires to 11.2 cm"
  expect tab.value("Making sheet").contains("\nheight = 11.223 cm  # Stack two high.\n")
  expect tab.attribute("Trimming", "aria-pressed") == "true"
}

test "the jar's lid follows a fit, and the capacity buttons still work" {
  tab = open_tab("/")
  fit_to(tab, "1 kg")
  expect tab.texts(css(".balls text"))[1..] == ["about 1000 g", "and 150 g for the lid"]
  expect label(tab, "opening")[0] == "10.4 cm" and label(tab, "lid_width")[0] == "10.2 cm"
  expect 980.0 <= number_in(only_text(tab, ".capacity .amount")) <= 985.0
  expect changed_lines(Sample.jar.text, tab.value("Making sheet")) is [line]
    and line.starts_with("height = 12.")

  tab.click("A little more")
  expect problems(tab).is_empty() and only_text(tab, ".capacity .amount") == "1050 ml"
  expect ball(tab) == "about 1050 g"
}

test "the bowl's opening gives way, and one Undo takes that back, even if it's fitted twice" {
  tab = open_tab("/")
  tab.click("Noodle bowl")
  fit_to(tab, "800 g")
  expect changed_lines(Sample.bowl.text, tab.value("Making sheet")) is [line]
    and line.starts_with("opening = 14.")
  expect label(tab, "opening") == ["17.3 cm", "fires to 14.9 cm"]
    and label(tab, "height")[0] == "8.7 cm"

  tab.click("Fit the pot")
  tab.click("Undo")
  expect tab.value("Making sheet") == Sample.bowl.text
  expect only_text(tab, ".capacity .amount") == "1100 ml"
}

test "a weight that's refused says why, and changes nothing" {
  tab = open_sheet(cup)
  tab.reload()
  refused = [
    ("600", unreadable), ("600 ml", unreadable), ("0 g", unreadable), ("-1 kg", unreadable),
    ("", unreadable), ("200 g", no_pot), ("20 kg", no_pot), ("0.5 g", no_pot),
    ("99999999999999999999 kg", no_pot),
  ]
  for (typed, message) in refused {
    fit_to(tab, typed)
    expect only_text(tab, "#ball-refusal") == message
    expect tab.value("Making sheet") == cup and drawn_size(tab, ".body .fired") == "9.0 × 10.0"
    expect tab.is_disabled("Undo")
  }
}

test "the message about a refused weight stays until the field or the sheet changes" {
  tab = open_sheet(cup)
  fit_to(tab, "200 g")
  for button in ["Trimming", "inches"] { tab.click(button) }
  expect tab.is_visible(no_pot)
  tab.type(field, "20 g")
  expect not tab.is_visible(no_pot)

  tab.click("Fit the pot")
  retype(tab, "10 cm", "11 cm")
  tab.click("Undo")
  expect not tab.is_visible(no_pot)

  for button in ["Peat Black", "Undo", "Noodle bowl"] {
    fit_to(tab, "1 g")
    expect tab.is_visible(no_pot)
    tab.click(button)
    expect not tab.is_visible(no_pot)
  }
}

test "while a line is marked, “Fit the pot” is off and Enter in Ball does nothing" {
  tab = open_sheet(cup)
  retype(tab, "wall = 5 mm", "wall = 0.5 mm")
  marked = tab.value("Making sheet")
  tab.type(field, "600 g")
  tab.press_in(field, "enter")
  expect tab.is_disabled("Fit the pot") and not tab.is_visible(no_pot)
  expect tab.value("Making sheet") == marked and ball(tab) == "about 700 g"
}

test "in Ball, the Undo key takes back a fit, but not while a weight is being typed" {
  tab = open_tab("/")
  tab.type(field, "1 kg")
  tab.press_in(field, "enter")
  tab.press_in(field, "ctrl+z")
  expect tab.value("Making sheet") == Sample.jar.text

  tab.click("Redo")
  tab.type(field, "2")
  tab.press_in(field, "ctrl+z")
  expect ball(tab) == "about 1000 g"
}

test "the Undo and Redo keys work on a fit, and the field keeps its weight until a reload" {
  tab = open_tab("/")
  tab.type(field, "1 kg")
  tab.press_in(field, "enter")
  tab.press("ctrl+z")
  expect ball(tab) == "about 780 g"
  tab.press("ctrl+y")
  expect ball(tab) == "about 1000 g"

  tab.click(role(:tab, "Tea caddy"))
  expect tab.value(field) == "1 kg"
  tab.reload()
  expect tab.value(field) == ""
}

// These are typed and not pasted, so that the browser keeps its own Undo for them.
fn press_each(tab: BrowserTab, text: Str) {
  for letter in text.chars {
    tab.press(if letter == ' ' { "space" } else { "{letter}" })
  }
}

fn thicken_the_wall(tab: BrowserTab) {
  tab.press_in("Making sheet", "ctrl+home")
  for _ in 0..12 { tab.press("down") }
  for _ in "wall = ".chars { tab.press("right") }
  tab.press("shift+right")
  tab.press("6")
}

test "the Undo key empties Ball, and leaves the sheet's typing alone" {
  set_time_limit(120s)
  tab = open_tab("/")
  thicken_the_wall(tab)
  tab.press("ctrl+end")
  press_each(tab, "# Wax the gallery.")
  written = "{Sample.jar.text.replace("wall = 5 mm", "wall = 6 mm")}# Wax the gallery."
  expect tab.value("Making sheet") == written

  tab.click(field)
  press_each(tab, "600 g")
  for _ in 0..10 { tab.press("ctrl+z") }
  expect tab.value("Making sheet") == written
  expect tab.value(field) == "" and tab.is_focused(field)

  if each(true, false) {
    tab.reload()
  } else {
    press_each(tab, "1 kg")
    tab.press("enter")
    expect ball(tab) == "about 1000 g"
    tab.press("ctrl+z")
  }

  expect tab.value("Making sheet") == written
}

type Errand = write_a_note | press_a_button | look_at_another_sheet | turn_the_tablet

fn run_errand(tab: BrowserTab, errand: Errand) {
  match errand {
    :write_a_note => {
      tab.press_in("Making sheet", "ctrl+end")
      press_each(tab, "# Wax")
    }
    :press_a_button => for button in ["Peat Black", "Moon Porcelain", "Undo"] { tab.click(button) }
    :look_at_another_sheet => for title in ["Tea caddy", "Lidded jar"] { tab.click(title) }
    :turn_the_tablet => for width in [800, 1280] { tab.resize(width, 800) }
  }
}

test "until a weight is tried, no key in its field changes the sheet or moves the focus" {
  set_time_limit(120s)
  var dice = random.new(each(0, 1, 2))
  tab = open_tab("/")
  run_errand(tab, :write_a_note)
  tab.press_in(field, "6")

  var errands: List<Errand> = Errand.all
  dice.shuffle(edit errands)
  for errand in errands {
    run_errand(tab, errand)
    written = tab.value("Making sheet")
    tab.click(field)
    var keys: List<Text> = [
      "ctrl+z", "ctrl+z", "meta+z", "ctrl+shift+z", "ctrl+y", "0", "backspace",
    ]
    dice.shuffle(edit keys)
    for key in keys {
      for _ in 0..=dice.below(3) {
        tab.press(key)
        expect tab.value("Making sheet") == written and tab.is_focused(field)
      }
    }
  }
}

test "on a phone, Ball's field, button and message can be reached, and aren't cut off" {
  tab = open_tab("/")
  tab.resize(390, 800)
  fit_to(tab, "600")
  sheet_top = tab.bounding_box(css(".workbench")).y
  for part in ["input", "button", "p"] {
    box = tab.bounding_box(css(".ball-form {part}"))
    expect box.x >= 0.0 and box.x + box.width <= 390.0 and box.y + box.height <= sheet_top
    expect not tab.overflows_horizontally(css(".ball-form {part}"))
  }

  fit_to(tab, "10 lb 12.5 oz")
  expect ball(tab) == "about 4.89 kg" and not tab.overflows_horizontally(field)
}
