import test_tabs { css }
import ../reading { cylinder, only_text, open_sheet }
import ../rules/plan { dish }

with test_tabs

test "each section lists its wet figures and its notes" {
  tab = open_sheet(cylinder.replace("[rim]", "# Compress the floor.\n[rim]"))
  expect tab.texts(css(".steps h3")) == ["Clay", "Body", "Rim", "Lid"]
  expect tab.texts(css(".step-clay dd")) == ["650 g", "140 g", "7.9 kg", "25%"]
  expect tab.texts(css(".step-body :is(dt, dd, p)"))
    == ["height", "14.0 cm", "base", "11.0 cm", "wall", "5 mm", "Compress the floor."]
}

test "the table says what each clay would take, and switches to one" {
  tab = open_sheet(cylinder)

  // The 138.3 ml of fired clay is 172.0 ml wet, at 1.98 g each and with a quarter added.
  expect tab.texts(css("tr:has(.clay-raku) td"))[1..] == ["7%", "12.0 cm", "8.6 cm", "430 g"]
  tab.click("Use Gritstone Raku")
  expect only_text(tab, ".balls .wet") == "about 430 g"
  expect only_text(tab, ".in-use button") == "Gritstone Raku"
}

test "a footed dish's ball is the same wherever it's shown" {
  tab = open_sheet("{dish}[foot]\nwidth = 12 cm\nheight = 1 cm\n[clay]\npots = 3")
  expect only_text(tab, ".balls .wet") == "about 2.02 kg"
  expect tab.texts(css(".step-clay dd")) == ["2.02 kg", "6.06 kg", "25%"]
  expect only_text(tab, "tr:has(.in-use) td:last-child") == "2.02 kg"
  expect only_text(tab, ".capacity .amount") == "992 ml"
}
