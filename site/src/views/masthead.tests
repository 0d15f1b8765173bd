import test_tabs { BrowserTab, css, open_tab, role }
import ../testing/page { choose_from_more }
import ../testing/sheets { cup }

with test_tabs

const row = css("[role=tablist]")

fn nth_tab(nth: Int) -> Text { css("[role=tab]:nth-child({nth})") }

// Whether all of a tab is within the row. Scrolling goes by whole pixels, and a tab's edge doesn't.
fn is_in_view(tab: BrowserTab, nth: Int) -> Bool {
  (shown, box) = (tab.bounding_box(row), tab.bounding_box(nth_tab(nth)))
  shown.x - 1.0 < box.x and box.x + box.width < shown.x + shown.width + 1.0
}

fn is_open_and_in_view(tab: BrowserTab, nth: Int) -> Bool {
  tab.attribute(nth_tab(nth), "aria-selected") == "true" and is_in_view(tab, nth)
}

fn with_four_copies() -> BrowserTab {
  tab = open_tab("/")
  tab.resize(1280, 720)
  for _ in 0..4 { choose_from_more(tab, "Duplicate this sheet") }
  tab
}

test "the eighth sheet's tab is in view once it's made, and after a reload" {
  set_time_limit(120s)
  tab = with_four_copies()
  expect is_open_and_in_view(tab, 8)
  tab.reload()
  expect is_open_and_in_view(tab, 8)
}

test "a mouse's wheel reaches the first sheet, and then the eighth again" {
  set_time_limit(120s)
  tab = with_four_copies()
  for (turn, nth) in [(-120.0, 1), (120.0, 8)] {
    expect not is_in_view(tab, nth)
    for _ in 0..6 { tab.scroll_by(row, 0.0, turn) }
    expect is_in_view(tab, nth)
    tab.click(nth_tab(nth))
    expect is_open_and_in_view(tab, nth)
  }
}

test "however a sheet becomes the open one, all of its tab is in view" {
  set_time_limit(120s)
  tab = open_tab("/")
  tab.resize(each(390, 1024), 720)
  choose_from_more(tab, "Duplicate this sheet")
  expect is_open_and_in_view(tab, 5)

  choose_from_more(tab, "Delete this sheet")
  expect is_open_and_in_view(tab, 1)
  tab.click("Bring it back")
  expect is_open_and_in_view(tab, 5)

  for button in ["New", role(:menuitem, "Plain beaker")] { tab.click(button) }
  expect is_open_and_in_view(tab, 6)
  tab.add_file("cup.txt", "text/plain", "# Espresso cup for the counter at the Ferry Café\n{cup}")
  tab.drop_files("Making sheet", ["cup.txt"])
  expect is_open_and_in_view(tab, 7)
  tab.reload()
  expect is_open_and_in_view(tab, 7)

  tab.focus(nth_tab(7))
  for nth in 1..=7 {
    tab.press("right")
    expect is_open_and_in_view(tab, nth)
  }

  expect not tab.overflows_horizontally(css("html"))
}
