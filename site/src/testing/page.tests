// Works the page, reads it back, and measures its drawing without any help from the page's code.
import math { pi }
import test_tabs { BrowserTab, css, open_tab }
import ./figures { number_in }

fn paste_over(tab: BrowserTab, text: Str) {
  tab.press_in("Making sheet", "ctrl+a")
  tab.paste("Making sheet", text)
}

pub fn open_sheet(text: Str) -> BrowserTab {
  tab = open_tab("/")
  paste_over(tab, text)
  tab
}

pub fn retype(tab: BrowserTab, from: Str, to: Str) {
  text = tab.value("Making sheet")
  if not text.contains(from) { panic("the sheet doesn't have {from}") }
  paste_over(tab, text.replace(from, to))
}

pub fn open_more_menu(tab: BrowserTab) { tab.click("More") }

pub fn choose_from_more(tab: BrowserTab, item: Str) {
  open_more_menu(tab)
  tab.click(item)
}

pub fn only_text(tab: BrowserTab, selector: Str) -> Text {
  [text] = tab.texts(css(selector)) else panic("there isn't just one {selector}")
  text
}

pub fn margin(tab: BrowserTab, line: Int) -> List<Text> { tab.texts(css("#line-{line} > span")) }

// Each problem's line, and then its message.
pub fn problems(tab: BrowserTab) -> List<Text> { tab.texts(css(".problems li > *")) }

// The centimeters that one of the drawing's units stands for, going by its scale bar.
pub fn scale_of(tab: BrowserTab) -> F64 {
  bar = number_in(tab.attribute(css(".scale-bar rect"), "width") else "")
  number_in(only_text(tab, ".scale-bar text")) / bar
}

fn corners(tab: BrowserTab, selector: Str) -> List<(F64, F64)> {
  scale = scale_of(tab)
  points = tab.attribute(css(selector), "points") else panic("{selector} has no points")
  points.words().list().map(point => {
    (x, y) = point.cut(',')
    (number_in(x) * scale, number_in(y else "") * scale)
  })
}

fn extent(values: [F64]) -> F64 { (values.max() else 0.0) - (values.min() else 0.0) }

// The width and height of a polygon, in centimeters.
pub fn drawn_size(tab: BrowserTab, selector: Str) -> Text {
  points = corners(tab, selector)
  "{extent(points.map(it => it.0)).to_fixed(1)} × {extent(points.map(it => it.1)).to_fixed(1)}"
}

// How many corners a polygon stands on, and how many centimeters they span.
pub fn footprint(tab: BrowserTab, selector: Str) -> (Int, Text) {
  points = corners(tab, selector)
  bottom = points.map(it => it.1).max()
  across = points.filter(it => it.1 == bottom).map(it => it.0)
  (across.size, extent(across).to_fixed(1))
}

// The milliliters that a polygon sweeps out when it's spun. By Pappus's theorem, that's the area of
// each triangle times the path of its center.
pub fn drawn_volume(tab: BrowserTab, selector: Str) -> F64 {
  points = corners(tab, selector)
  axis = points.sum(it => it.0) / F64(points.size)
  right = points[..points.size / 2].map(it => (it.0 - axis, it.1))
  half = [(0.0, right[0].1)] + right + [(0.0, right[right.size - 1].1)]
  var total = 0.0
  for at in 1..half.size {
    ((x1, y1), (x2, y2)) = (half[at - 1], half[at])
    total += (x1 * y2 - x2 * y1) / 2.0 * (2.0 * pi * (x1 + x2) / 3.0)
  }

  total.abs()
}
