import test_tabs { BrowserTab, css, open_blank_tab, open_tab, role, wait }
import ../rules/samples { Sample }
import ../testing/figures { number_in }
import ../testing/page { drawn_size, margin, only_text, open_sheet, retype }
import ../testing/sheets { cup, test_jar, titled_cup }

with test_tabs

test "a label on the drawing leads to its line, which can be adjusted" {
  tab = open_sheet(test_jar)
  tab.click(css(".callout-lid_width .wet"))
  expect tab.count(css("#line-12.current")) == 1 and tab.count(css("#line-10.source")) == 1

  tab.click("Increase")
  expect tab.value("Making sheet").ends_with("width = rim opening + 16.5 mm")
  tab.type("Adjust lid width", "40")
  expect margin(tab, 12) == ["10.0 cm", "12.5 cm"]
}

test "a slider that's dragged too far can be dragged back" {
  tab = open_sheet(test_jar)
  tab.click(css(".callout-wall .wet"))
  track = tab.bounding_box("Adjust body wall")
  tab.point_at("Adjust body wall", track.width * 0.45, track.height / 2.0)
  tab.pointer_down()
  tab.point_at("Adjust body wall", 1.0, track.height / 2.0)
  expect margin(tab, 8) == ["impossible wall"]

  tab.point_at("Adjust body wall", track.width - 1.0, track.height / 2.0)
  tab.pointer_up()
  expect margin(tab, 8) == ["9 mm", "11.3 mm"]
}

const slider = "Adjust body height"

// The slider's lower end, its thumb and its upper end, in notches.
fn slider_marks(tab: BrowserTab) -> List<Int> {
  marks: List<Text?> = [
    tab.attribute(slider, "min"),
    tab.value(slider),
    tab.attribute(slider, "max"),
  ]
  marks.filter_map(mark => (try mark).to_int())
}

fn pick_cups_height_on_a_phone() -> BrowserTab {
  tab = open_blank_tab()
  tab.add_touch_screen()
  tab.resize(390, 800)
  tab.visit("/")
  retype(tab, tab.value("Making sheet"), cup)
  tab.tap(css(".callout-height .wet"))
  tab
}

// It starts from the middle of the track.
fn drag_by_finger(tab: BrowserTab, pixels: F64) {
  track = tab.bounding_box(slider)
  tab.finger_down(slider, track.width / 2.0, track.height / 2.0)
  tab.finger_move(slider, track.width / 2.0 + pixels, track.height / 2.0)
  tab.finger_up()
}

test "after a drag with a finger, a fit centers the slider on the new height" {
  tab = pick_cups_height_on_a_phone()
  drag_by_finger(tab, 30.0)
  expect slider_marks(tab) is [50, thumb, 150] and thumb > 100

  tab.type(role(:field, "Ball"), "1.2 kg")
  tab.tap("Fit the pot")
  expect slider_marks(tab) == [105, 209, 313]
}

type Grip = finger | mouse | arrow_keys
type Change = undo | undo_and_redo | undo_key | increase | decrease | typing

fn slide(tab: BrowserTab, grip: Grip) {
  match grip {
    :finger => drag_by_finger(tab, 30.0)
    :mouse => {
      track = tab.bounding_box(slider)
      tab.point_at(slider, track.width / 2.0, track.height / 2.0)
      tab.pointer_down()
      tab.point_at(slider, track.width / 2.0 + 30.0, track.height / 2.0)
      tab.pointer_up()
    }
    :arrow_keys => for _ in 0..3 { tab.press_in(slider, "right") }
  }
}

fn make(tab: BrowserTab, change: Change) {
  match change {
    :undo => tab.tap("Undo")
    :undo_and_redo => for button in ["Undo", "Redo"] { tab.tap(button) }
    :undo_key => tab.press("ctrl+z")
    :increase => tab.tap("Increase")
    :decrease => tab.tap("Decrease")
    :typing => {
      tab.press_in("Making sheet", "ctrl+home")
      for key in ["down", "down", "down", "end", "left", "left", "left", "1"] { tab.press(key) }
    }
  }
}

test "the slider's ends stay put as it's moved, and any other change centers it" {
  set_time_limit(120s)
  grip = each(Grip.finger, :mouse, :arrow_keys)
  tab = pick_cups_height_on_a_phone()
  for change in Change.all {
    wait(2s)
    before = slider_marks(tab)
    slide(tab, grip)
    expect slider_marks(tab) is [low, thumb, high]
      and (low, high) == (before[0], before[2])
      and thumb > before[1]

    make(tab, change)
    height = number_in(tab.value("Making sheet").lines()[3])
    middle = (height * 10.0).round().to_int_clamped()
    expect slider_marks(tab) == [middle - middle / 2, middle, middle + middle / 2]
  }
}

test "the slider follows the caret, and a number that's typed" {
  tab = open_sheet(test_jar)
  retype(tab, "16 mm", "90 mm")
  expect tab.value("Adjust lid width") == "180"
  tab.press("up")
  tab.press("up")
  expect tab.value("Adjust rim opening") == "80"
    and tab.is_visible("Across the inside of the mouth.")
}

test "a section offers the measurements that it doesn't have yet" {
  tab = open_sheet(test_jar)
  expect tab.texts(css(".additions button")) == ["thickness", "dome", "knob", "flange"]
  tab.click("Add dome")
  expect drawn_size(tab, ".lid .fired") == "9.6 × 1.4"
  expect tab.texts(css(".additions button")) == ["thickness", "knob", "flange"]
}

test "a line leads to the measurements that it follows" {
  tab = open_sheet(test_jar)
  tab.click("rim opening")
  expect tab.count(css("#line-10.current")) == 1
}

test "a pot that has no lid is offered one" {
  tab = open_tab("/")
  tab.click("Table carafe")
  tab.click("Give it a lid")

  // The opening is 46 mm, and three walls are 16.5 mm. Brickfield Red shrinks by 9.5%.
  expect only_text(tab, ".callout-lid_width .wet") == "6.9 cm"
}

test "a click picks a line, in the margin or in the text" {
  tab = open_sheet(test_jar)
  tab.click(css("#line-8 .wet"))
  expect tab.is_visible("Adjust body wall")

  tab.point_at("Making sheet", 100.0, 115.0)
  tab.pointer_down()
  tab.pointer_up()
  expect tab.is_visible("Adjust body height")
}

test "adding a shrinkage line leaves the wet figures as they were" {
  tab = open_sheet(test_jar.replace("shrinkage = 20%", "name = Moon Porcelain"))
  tab.click(css("#line-3 .remark"))
  tab.click("Add shrinkage")
  expect tab.value("Making sheet").contains("shrinkage = 17%")
  expect only_text(tab, ".callout-height .wet") == "13.5 cm"
}

test "the carafe can be given a foot, though its neck follows “height”" {
  tab = open_tab("/")
  tab.click("Table carafe")
  tab.click("Give it a foot")
  expect tab.texts(css(".problems li")) == []
  expect tab.value("Making sheet").contains("neck = 18% of body height\n")
  tab.click("Trimming")
  expect tab.count(css(".callout-foot_width")) == 1
}

test "a section that's taken up again has its own heading and additions" {
  tab = open_sheet("{test_jar}\n[rim]\n")
  expect tab.texts(css(".additions button")) == ["thickness", "neck", "ledge", "seat"]
  expect tab.count(css("#line-13.heading")) == 1
}

test "from between two notches, each of the slider's buttons goes to the first on its side" {
  tab = open_sheet(test_jar.replace("4 mm", "5/32 in"))
  tab.click(css(".callout-wall .wet"))
  (button, walls) = each(("Increase", ["3/16 in", "1/4 in"]), ("Decrease", ["1/8 in", "1/16 in"]))
  for wall in walls {
    tab.click(button)
    expect tab.value("Making sheet") == test_jar.replace("4 mm", wall)
  }
}

test "a label leads to the nearest related line that the sheet has" {
  set_time_limit(120s)
  (stage, label, with_ring, with_floor) = each(
    ("Throwing", "depth", "body height", "body height"),
    ("Throwing", "floor_to_leave", "foot height", "body floor"),
    ("Trimming", "inside_ring", "foot ring", "foot width"),
    ("Trimming", "depth_to_cut", "foot height", "foot height"),
    ("Trimming", "floor", "body wall", "body floor"),
  )
  tab = open_sheet(cup)
  tab.click(stage)
  tab.click(css(".callout-{label} .title"))
  expect tab.is_visible("Adjust {with_ring}")

  retype(tab, "ring = 6 mm", "[body]\nfloor = 6 mm")
  tab.click(css(".callout-{label} .title"))
  expect tab.is_visible("Adjust {with_floor}") and tab.count(css(".callout-{label}.current")) == 1
}

test "the number of pots goes up by a whole pot, and the clay for the order follows" {
  tab = open_tab("/")
  tab.click(css("#line-6 .remark"))
  tab.click("Increase")
  expect tab.value("Making sheet") == Sample.jar.text.replace("pots = 24", "pots = 25")
  expect margin(tab, 6) == ["22.5 kg of clay"]
}

test "a clay's name has no slider, even with a number in it" {
  tab = open_sheet(titled_cup.replace("Harbor Buff", "Body 182\nshrinkage = 12%"))
  tab.click(css("#line-3 .remark"))
  expect tab.texts(css(".adjust > *")) == ["Clay name"]
}
