import math { pi }
import test_tabs { BrowserTab, css, open_tab, role }
import ../testing/figures { lengths_in, number_in }
import ../testing/page {
  drawn_size, drawn_volume, only_text, open_sheet, problems, retype, scale_of,
}
import ../testing/sheets { cup, test_jar, with_gallery }

with test_tabs

// How far apart a callout's two jaws are drawn, going by the scale bar.
fn jaw_gap(tab: BrowserTab, name: Str) -> Text {
  [left, right] = ["x1", "x2"].map(
    end => number_in(tab.attribute(css(".callout-{name} .span"), end) else "")
  ) else panic("a span has two ends")
  "{((right - left) * scale_of(tab)).to_fixed(1)} cm"
}

// How far above the ground a callout's jaws are drawn, in centimeters.
fn jaw_height(tab: BrowserTab, name: Str) -> Text {
  ground = number_in((tab.attribute(css(".ground"), "d") else "").words().list()[2])
  jaws = number_in(tab.attribute(css(".callout-{name} .span"), "y1") else "")
  ((ground - jaws) * scale_of(tab)).to_fixed(2)
}

test "each caliper setting says, and spans, its wet width" {
  tab = open_sheet("""
    [clay]
    shrinkage = 20%
    [body]
    height = 12 cm
    base = 7.2 cm
    belly = 12 cm
    wall = 4 mm
    floor = 8 mm
    [foot]
    width = 6.4 cm
    height = 6 mm
    [rim]
    opening = 8.8 cm
    ledge = 6 mm
    seat = 1 cm
    [lid]
    width = 8.4 cm
    flange = 6.8 cm
    """)

  expected = [
    ("lid_width", "10.5 cm"), ("flange", "8.5 cm"), ("opening", "11.0 cm"), ("ledge", "9.5 cm"),
    ("belly", "15.0 cm"), ("base", "9.0 cm"),
  ]
  for (name, width) in expected {
    expect only_text(tab, ".callout-{name} .wet") == width and jaw_gap(tab, name) == width
  }

  expect ["base", "belly", "ledge", "opening"].map(name => jaw_height(tab, name))
    == ["0.75", "7.25", "13.75", "15.00"]
  expect only_text(tab, ".callout-floor_to_leave .wet") == "17.5 mm"
  expect drawn_size(tab, ".contents") == "11.2 × 9.6" and tab.is_visible("up to the gallery")
}

test "every sample's capacity is the volume of the inside that's drawn" {
  tab = open_tab("/")
  for title in tab.texts(role(:tab)) {
    tab.click(role(:tab, title))
    expect (drawn_volume(tab, ".contents") - number_in(only_text(tab, ".capacity .amount"))).abs()
      < 0.6
  }
}

test "the jar's ball is the wet clay that's drawn, and a quarter more" {
  tab = open_tab("/")

  // The foot is 5 mm tall. Its ring is 4 mm narrower than the base, and 5 mm thick.
  base = number_in(only_text(tab, ".callout-base .fired"))
  cut = pi / 4.0 * (base.powi(2) - (base - 0.4).powi(2) + (base - 1.4).powi(2)) * 0.5
  thrown = drawn_volume(tab, ".body .wet")
  expect (thrown * 0.88.powi(3) - drawn_volume(tab, ".body .fired") - cut).abs() < 0.5

  grams = thrown * 1.9 * 1.25
  expect only_text(tab, ".balls .wet") == "about {((grams / 10.0).ceil() * 10.0).to_fixed(0)} g"
}

test "a plate's capacity is written clear of it" {
  tab = open_sheet(test_jar.replace("11.2 cm", "12 mm"))
  expect not tab.bounding_box(css(".capacity")).overlaps(tab.bounding_box(css(".body .wet")))
}

test "the tea caddy's flange reads less than its opening, in inches" {
  tab = open_tab("/")
  tab.click(role(:tab, "Tea caddy"))
  for capacity in 450..=650 by 50 {
    tab.click("A little more")
    expect problems(tab).is_empty() and only_text(tab, ".capacity .amount") == "{capacity} ml"
  }

  tab.click("inches")
  expect ["opening", "flange", "height"].map(name => only_text(tab, ".callout-{name} .wet"))
    == ["3 3/32 in", "3 1/32 in", "5 7/8 in"]
}

// A size as it reads in each of the places that show it, which have to agree.
fn reads(tab: BrowserTab, places: [Text]) -> F64 {
  figures = places.flat_map(place => lengths_in(only_text(tab, place)))
  if figures.min() != figures.max() { panic("{places.join(", ")} don't agree") }
  figures[0]
}

// The opening, the lid, the inside of the ledge and the flange, which each go inside the last.
fn nested_sizes(tab: BrowserTab, state: Str) -> List<F64> {
  var places: List<List<Text>> = [
    [".callout-opening .{state}", "#line-8 .{state}"],
    [".callout-lid_width .{state}", "#line-12 .{state}"],
    [".callout-ledge .{state}"],
    [".callout-flange .{state}", "#line-13 .{state}"],
  ]
  if state == "wet" {
    places[0].push(".step-rim div:nth-child(1) dd")
    places[0].push("tr:has(.in-use) td:nth-child(4)")
    places[1].push(".step-lid div:nth-child(1) dd")
    places[3].push(".step-lid div:nth-child(2) dd")
  }

  if state == "leather" {
    places[0].push(".trim-rim div:nth-child(1) dd")
    places[1].push(".trim-lid div:nth-child(1) dd")
    places[2].push(".trim-rim div:nth-child(2) dd")
    places[3].push(".trim-lid div:nth-child(2) dd")
  }

  places.map(it => reads(tab, it))
}

test "the closest lid and flange read smaller than their openings, wherever they appear" {
  set_time_limit(120s)
  tab = open_sheet(with_gallery("opening - 1 mm\nflange = opening - 11 mm"))
  tab.click(each("cm", "inches"))
  (stage, unfired) = each(("Throwing", "wet"), ("Trimming", "leather"))
  tab.click(stage)

  // The steps add up to a sixteenth of an inch.
  for _ in 0..8 {
    retype(tab, "8 cm", "8 cm + 0.2 mm")
    for state in [unfired, "fired"] {
      sizes = nested_sizes(tab, state)
      expect sizes[0] > sizes[1] > sizes[2] > sizes[3]
    }
  }
}

test "only a lid's fit is shown to a thirty-second" {
  // Each of these sizes falls between two sixteenths.
  text = with_gallery("88 mm").replace("8 cm", "89.5 mm").replace("5 mm\nseat", "4.5 mm\nseat")
  tab = open_sheet(text)
  tab.click("inches")
  widths = css(":is(.callout-lid_width, .callout-opening, .callout-ledge, .callout-base) .fired")
  expect tab.texts(widths).join(", ").replace("fires to ", "")
    == "3 15/32 in, 3 17/32 in, 3 5/32 in, 3 9/16 in"

  retype(tab, "[lid]\nwidth = 88 mm", "")
  expect tab.texts(widths).join(", ").replace("fires to ", "") == "3 1/2 in, 3 3/16 in, 3 9/16 in"
}

fn label_texts(tab: BrowserTab) -> List<Text> {
  tab.texts(css(".callout text:not(.fired)")).chunks(2).list().map(it => it.join(" ")).sorted()
}

test "a phone has every label, and none overlaps another or is cut off" {
  set_time_limit(120s)
  tab = open_tab("/")

  // With a flange, the jar has every label that there is.
  retype(tab, "knob = 22 mm", each("knob = 22 mm", "knob = 22 mm\nflange = 6 cm"))
  tab.click(each("cm", "inches"))
  tab.click(each("Throwing", "Trimming"))
  on_wide_screen = label_texts(tab)
  tab.resize(390, 800)
  expect tab.count(css(".callout .fired")) == 0 and label_texts(tab) == on_wide_screen

  drawing = tab.bounding_box(css(".cross-section"))
  others = [".cross-section > .heading", ".balls", ".key", ".scale-bar", ".body", ".lid"]
  var taken = others.map(it => tab.bounding_box(css(it)))
  for nth in 1..=on_wide_screen.size {
    label = tab.bounding_box(css(":nth-child({nth} of .callout) .caption"))
    expect not taken.any(other => other.overlaps(label))
    expect drawing.x <= label.x and label.x + label.width <= drawing.x + drawing.width
    expect drawing.y <= label.y and label.y + label.height <= drawing.y + drawing.height
    taken.push(label)
  }
}

test "Throwing gives the depth and the floor to leave, and no foot" {
  tab = open_tab("/")
  expect tab.texts(css(".callout-floor_to_leave text")) == ["Floor to leave", "11.4 mm"]

  tab.type("Making sheet", cup)
  expect label_texts(tab) == [
    "Base 10.2 cm",
    "Depth 9.9 cm",
    "Floor to leave 14.8 mm",
    "Height 11.4 cm",
    "Opening 9.1 cm",
    "Wall 5.7 mm",
  ]

  retype(tab, "8 mm", "3 cm")
  expect problems(tab).is_empty()
  expect tab.texts(css(":is(.callout-depth, .callout-floor_to_leave) .wet")) == ["7.4 cm", "4.0 cm"]
}

test "Trimming's labels are leather hard, and the capacity and the ball stay" {
  tab = open_sheet(cup)
  for stage in ["Throwing", "Trimming"] {
    tab.click(stage)
    expect tab.texts(css(".capacity .amount, .balls .wet")) == ["437 ml", "about 700 g"]
  }

  expect label_texts(tab) == [
    "Depth to cut 8.7 mm", "Floor 5.4 mm", "Foot 7.6 cm", "Height 10.8 cm",
    "Inside the ring 6.3 cm", "Opening 8.7 cm", "Wall 5.4 mm",
  ]
  expect tab.count(css(".callout .wet")) == 0
  expect ["foot_width", "inside_ring", "opening"].map(name => jaw_gap(tab, name))
    == ["7.6 cm", "6.3 cm", "8.7 cm"]
}

test "a pot with no foot has the labels that apply at trimming" {
  tab = open_tab("/")
  tab.click(role(:tab, "Tea caddy"))
  tab.click("Trimming")
  expect tab.texts(css(".callout .title"))
    == ["Height", "Wall", "Floor", "Lid", "Flange", "Opening"]
}

test "a leather hard line replaces the estimate, and changes nothing that's thrown" {
  tab = open_sheet(cup)
  thrown = tab.texts(css(".cross-section text"))
  (share, foot) = each(("0%", "8.0 cm"), ("6%", "7.5 cm"), ("12%", "7.0 cm"))
  retype(tab, "[body]", "leather hard = {share}\n[body]")
  expect problems(tab).is_empty() and tab.texts(css(".cross-section text")) == thrown

  tab.click("Trimming")
  expect only_text(tab, ".callout-foot_width .leather") == foot
  expect only_text(tab, ".summary").contains("has lost {share} and")
  expect not tab.has_text(css("body"), "estimate")
}

test "a clay button takes the old clay's leather hard away, and one Undo brings it back" {
  tab = open_sheet(cup.replace("Harbor Buff", "Yard clay\nshrinkage = 13.5%"))
  tab.click("Trimming")
  expect tab.has_text(css("body"), "an estimated 5.4%")
  expect only_text(tab, ".callout-foot_width .leather") == "7.7 cm"
  retype(tab, "13.5%", "13.5%\nleather hard = 8%")
  expect only_text(tab, ".callout-foot_width .leather") == "7.4 cm"

  measured = tab.value("Making sheet")
  note = "# Was Yard clay, shrinkage 13.5%, leather hard 8%."
  tab.click("Gritstone Raku")
  expect tab.value("Making sheet")
    == cup.replace("Harbor Buff", "Gritstone Raku\nshrinkage = 7%\n{note}")
  expect problems(tab).is_empty() and only_text(tab, ".callout-foot_width .leather") == "7.3 cm"
  tab.click("Undo")
  expect tab.value("Making sheet") == measured
}

test "in Trimming, a lid and its opening are labeled to a thirty-second of an inch" {
  tab = open_sheet("{cup}[rim]\nledge = 5 mm\nseat = 7 mm\n[lid]\nwidth = 79 mm")
  expect only_text(tab, ".callout-depth .wet") == "9.9 cm"
  tab.click("Trimming")
  fit = css(":is(.callout-lid_width, .callout-opening, .callout-ledge) .leather")
  expect tab.texts(fit) == ["8.5 cm", "8.7 cm", "7.6 cm"]
  tab.click("inches")
  expect tab.texts(fit) == ["3 3/8 in", "3 13/32 in", "2 31/32 in"]
}

// The cup's wet height, on the drawing, in the margin, in the sentence, in the list and in the
// table.
fn wet_heights(tab: BrowserTab) -> List<Text> {
  [
    ".callout-height .wet",
    "#line-4 .wet",
    ".summary .wet",
    ".step-body div:first-child dd",
    "tr:has(.in-use) td:nth-child(3)",
  ].map(place => only_text(tab, place).replace(" tall", ""))
}

test "a wet height that's just under halfway to the next step reads as the lower one" {
  tab = open_sheet(cup.replace("Harbor Buff", "Brickfield Red"))
  expect wet_heights(tab) == List.filled(5, "11.0 cm")

  // It's 12.4062 in, and halfway to the next sixteenth is 12.40625 in.
  retype(tab, "Brickfield Red\n[body]\nheight = 10 cm", "Peat Black\n[body]\nheight = 27.1 cm")
  tab.click("inches")
  expect wet_heights(tab) == List.filled(5, "12 3/8 in")
}

test "a wall, a floor to leave and a depth to cut are rounded down from just under halfway" {
  tab = open_sheet(cup.replace("wall = 5 mm", "wall = 4 mm"))
  expect tab.texts(css(".callout-wall .wet, #line-6 .wet, .step-body div:last-child dd"))
    == List.filled(3, "4.5 mm")

  retype(tab, tab.value("Making sheet"), cup.replace("8 mm", "10 mm"))
  expect tab.texts(css(".callout-floor_to_leave .wet, .step-floor div:first-child dd"))
    == ["17 mm", "17 mm"]

  retype(tab, tab.value("Making sheet"), "{cup}[clay]\nleather hard = 6%")
  tab.click("Trimming")
  places = ".callout-depth_to_cut .leather, #line-11 .leather, .trim-foot div:nth-child(3) dd"
  expect tab.texts(css(places)) == List.filled(3, "8.5 mm")
}
