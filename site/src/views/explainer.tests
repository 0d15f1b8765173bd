import test_tabs { css, open_tab, role }
import ../testing/page { margin, only_text, open_sheet, problems, retype }
import ../testing/sheets { cup, dish, test_jar }

with test_tabs

test "each section lists its wet figures and its notes" {
  tab = open_sheet(test_jar.replace("[rim]", "# Compress the floor.\n[rim]"))
  expect tab.texts(css(".at-wheel h3")) == ["Clay", "Body", "Floor and depth", "Rim", "Lid"]
  expect tab.texts(css(".step-clay dd")) == ["650 g", "140 g", "7.9 kg", "25%"]
  expect tab.texts(css(".step-body :is(dt, dd, p)"))
    == ["height", "14.0 cm", "base", "11.0 cm", "wall", "5 mm", "Compress the floor."]
  expect tab.texts(css(".step-floor :is(dt, dd)")) == ["floor", "5 mm", "depth", "13.5 cm"]

  expect tab.texts(css(".at-trimming :is(h3, dd)"))
    == ["Body", "12.9 cm", "4.6 mm", "4.6 mm", "Rim", "9.2 cm", "Lid", "11.0 cm"]
  expect tab.is_visible(
    "All sizes are leather hard, when it has lost an estimated 8%. There’s no foot to cut."
  )
}

test "a printout from either stage has both lists and the drawing that's shown" {
  tab = open_sheet("{cup}# Burnish it.\n[body]\nfloor = 5 mm")
  (stage, outline) = each(("Throwing", "wet"), ("Trimming", "leather"))
  tab.click(stage)
  tab.set_printing(true)
  expect tab.is_visible(css(".body .{outline}")) and not tab.is_visible(stage)
  expect tab.is_visible(css(".at-wheel")) and tab.is_visible(css(".at-trimming"))

  // The wet floor isn't listed, since the foot would be cut right through one that thin.
  expect tab.texts(css(".at-wheel :is(h3, dt, dd, p)")) == [
    "Clay", "ball for the pot", "700 g", "allowed for trimming", "25%",
    "Body", "height", "11.4 cm", "base", "10.2 cm", "wall", "5.7 mm",
    "Floor and depth", "floor to leave", "14.8 mm", "depth", "9.9 cm",
    "Rim", "opening", "9.1 cm",
  ]
  expect tab.texts(css(".at-trimming :is(h3, dt, dd, p)")) == [
    "Foot", "foot", "7.6 cm", "inside the ring", "6.3 cm", "depth to cut", "8.7 mm",
    "ring", "6.5 mm", "Burnish it.",
    "Body", "height", "10.8 cm", "wall", "5.4 mm", "floor", "5.4 mm",
    "Rim", "opening", "8.7 cm",
  ]
}

test "a name of one's own can be “depth”, “depth to cut” or “leather hard”" {
  tab = open_sheet("{cup}depth to cut = 4 mm\n[body]\ndepth = 44 mm\nleather hard = 2 * depth")
  expect problems(tab).is_empty()
  expect tab.texts(css(".step-body dd"))[3..] == ["5.0 cm", "10.0 cm"]
  expect tab.texts(css(".step-floor dd")) == ["14.8 mm", "9.9 cm"]
  expect tab.texts(css(".trim-foot dd"))[2..] == ["8.7 mm", "6.5 mm", "4.3 mm"]
}

test "the table of clays says what each would take, and switches to one" {
  tab = open_sheet(test_jar)
  tab.click(each("Throwing", "Trimming"))

  // The 138.3 ml of fired clay is 172.0 ml wet, at 1.98 g each and with a quarter added.
  expect tab.texts(css("tr:has(.clay-raku) td"))[1..] == ["7%", "12.0 cm", "8.6 cm", "430 g"]
  tab.click("Use Gritstone Raku")
  expect only_text(tab, ".balls .wet") == "about 430 g"
  expect only_text(tab, ".in-use button") == "Gritstone Raku"
}

test "a second press of “Wet height” sorts the clays with the tallest first" {
  tab = open_tab("/")
  for _ in 0..2 { tab.click("Wet height") }
  expect tab.texts(css(".other-clays td:nth-child(3)"))
    == ["13.3 cm", "12.8 cm", "12.5 cm", "12.2 cm", "11.8 cm"]
  expect tab.texts(css(".clay-name button"))[0] == "Moon Porcelain"
}

test "a footed dish's ball is the same wherever it's shown" {
  tab = open_sheet("{dish}[foot]\nwidth = 12 cm\nheight = 1 cm\n[clay]\npots = 3")
  expect only_text(tab, ".balls .wet") == "about 2.02 kg"
  expect tab.texts(css(".step-clay dd")) == ["2.02 kg", "6.06 kg", "25%"]
  expect only_text(tab, "tr:has(.in-use) td:last-child") == "2.02 kg"
  expect only_text(tab, ".capacity .amount") == "992 ml"
}

test "in inches, a sample's order takes the balls that are listed, times its pots" {
  set_time_limit(120s)
  tab = open_tab("/")
  expect tab.texts(css(".step-clay dd"))[2] == "21.6 kg" and margin(tab, 6) == ["21.6 kg of clay"]

  tab.click("inches")
  for (title, line, total) in [
    ("Noodle bowl", 7, "38 lb"),
    ("Tea caddy", 6, "13 lb 2 oz"),
    ("Table carafe", 7, "26 lb 4 oz"),
    ("Lidded jar", 6, "49 lb 8 oz"),
  ] {
    tab.click(role(:tab, title))
    expect margin(tab, line) == ["{total} of clay"]
    expect only_text(tab, ".step-clay div:nth-last-child(2) dd") == total
  }

  retype(tab, "pots = 24", "pots = 1")
  expect tab.texts(css(".step-clay dd")) == ["1 lb 12 oz", "5 oz", "25%"]
  expect margin(tab, 6) == ["2 lb 1 oz of clay"]
}
