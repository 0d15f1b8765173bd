import test_tabs { css, open_tab }
import ./reading { drawn_volume, only_text }

with test_tabs

test "the page opens on a jar that holds what its sheet asks for" {
  tab = open_tab("/")
  expect only_text(tab, ".capacity .amount") == "650 ml"
  expect (drawn_volume(tab, ".contents") - 650.0).abs() < 0.5
  expect tab.texts(css(".callout .title"))
    == ["Height", "Wall", "Floor", "Lid", "Opening", "Inside the ledge", "Belly", "Base", "Foot"]
}
