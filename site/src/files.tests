import test_tabs { BrowserTab, css, open_tab }
import ./testing/figures { number_in }
import ./testing/page { choose_from_more, margin, only_text, open_sheet, retype }
import ./testing/sheets { test_jar, titled_cup }

with test_tabs

test "a sheet that's downloaded can be opened in another browser" {
  set_time_limit(120s)
  first = open_sheet(test_jar)
  choose_from_more(first, "Download this sheet")
  file = first.downloads()[0]
  expect file.name == "Test jar.txt"

  second = open_tab("/", browser: "studio")
  second.add_file(file.name, "text/plain", "\u{feff}{file.text().replace("\n", "\r\n")}")
  second.drop_files("Making sheet", [file.name])
  expect second.value("Making sheet") == test_jar and margin(second, 6) == ["11.2 cm", "14.0 cm"]
}

test "a file that isn't a sheet gets a sentence, and no drawing" {
  tab = open_tab("/")
  tab.add_file("photo.jpg", "image/jpeg", [0xff, 0xd8, 0xff])
  tab.add_file("list.txt", "text/plain", "eggs")
  tab.drop_files("Making sheet", ["photo.jpg", "list.txt"])
  expect tab.is_visible("“photo.jpg” isn’t a making sheet.")
  expect tab.is_visible("The drawing will appear once the marked lines are mended.")
}

test "the template is the wet pot at its real size" {
  tab = open_sheet(test_jar.replace("Test jar", "Salt & <pepper>"))
  choose_from_more(tab, "Download a full-size template")
  svg = tab.downloads()[0].text()

  // The lid is 120 mm wide. The rim's corners are 110 mm apart, and 140 mm above the ground.
  expect svg.contains(`width="140mm" height="197mm" viewBox="0 -165 140 197"`)
  expect svg.contains(" 125.00,-140.00") and svg.contains(" 15.00,-140.00")
  expect svg.contains("Salt &amp; &lt;pepper&gt;")
}

test "the template follows the stage, and says which it's for" {
  tab = open_sheet(titled_cup)
  for stage in ["Throwing", "Trimming"] {
    tab.click(stage)
    choose_from_more(tab, "Download a full-size template")
  }

  [thrown, trimmed] = tab.downloads() else panic("there's a template for each stage")
  expect thrown.name == "Cup throwing template.svg"
  expect thrown.text().contains(">Throwing: Cup, wet in Harbor Buff<")
  expect body_in(thrown.text()) == "113.6 mm tall, standing on 102.3 mm"

  expect trimmed.name == "Cup trimming template.svg"
  expect trimmed.text().contains(">Trimming: Cup, leather hard (estimated) in Harbor Buff<")
  expect body_in(trimmed.text()) == "108.2 mm tall, standing on 75.7 mm"
}

test "a template isn't called estimated once its clay has been measured at leather hard" {
  tab = open_sheet(titled_cup.replace("[body]", "leather hard = 6%\n[body]"))
  tab.click("Trimming")
  choose_from_more(tab, "Download a full-size template")
  expect tab.downloads()[0].text().contains(">Trimming: Cup, leather hard in Harbor Buff<")
}

fn body_in(svg: Str) -> Text {
  listed = svg.cut_text(`points="`).1 else panic("a template has a polygon")
  points =
    listed.cut('"').0.words().list().map(point => point.split(',').list().map(it => number_in(it)))
  on_ground = points.filter(it => it[1] == 0.0).map(it => it[0]).sorted()
  height = -points.map(it => it[1]).sorted()[0]
  width = on_ground[on_ground.size - 1] - on_ground[0]
  "{height.to_fixed(1)} mm tall, standing on {width.to_fixed(1)} mm"
}

fn has_notice(tab: BrowserTab) -> Bool { tab.is_visible("Your saved sheets couldn’t be read.") }

test "saved data that's cut off gets a notice, and can be downloaded after an edit and a reload" {
  set_time_limit(120s)
  tab = open_tab("/")
  expect not has_notice(tab)
  retype(tab, "Lidded jar", "Honey pot")
  whole = tab.stored(:local, "shelf") else panic("the edit was saved")
  half = whole.first_bytes(whole.size / 2)
  tab.store(:local, "shelf", half, is_heard: false)
  tab.reload()
  expect has_notice(tab) and only_text(tab, "h1") == "Lidded jar"

  retype(tab, "Lidded jar", "Jam jar")
  tab.reload()
  expect has_notice(tab) and only_text(tab, "h1") == "Jam jar"
  tab.click("Download what was saved")
  expect tab.downloads().map(file => file.text()) == [half]
}

// Presses each of the notice's downloads.
fn rescued(tab: BrowserTab) -> List<Text> {
  before = tab.downloads().size
  for label in tab.texts(css(".damage .download")) { tab.click(label) }
  tab.downloads()[before..].map(file => file.text())
}

test "whatever couldn't be read is kept, however often that happens" {
  set_time_limit(180s)
  tab = open_tab("/")
  damaged: List<Text> = [
    " Café\r\n\u{0} ",
    `{"sheets":[],"next_id":5}`,
    `{"sheets":[{"id":1}]}`,
    "null",
  ]
  for at, text in damaged {
    tab.store(:local, "shelf", text, is_heard: false)
    tab.reload()
    expect rescued(tab) == damaged[..at + 1]
    tab.click("Peat Black")
  }

  tab.reload()
  expect rescued(tab) == damaged
}

test "damaged data is kept when the browser has no room for a copy of it" {
  set_time_limit(120s)
  tab = open_tab("/")
  tab.store(:local, "shelf", "torn", is_heard: false)
  tab.set_storage_full(true)
  tab.reload()
  tab.click("Peat Black")
  tab.reload()
  expect rescued(tab) == ["torn"]
}

test "a notice of damage that's dismissed at once stays away, even with no room to save" {
  set_time_limit(120s)
  tab = open_tab("/")
  tab.store(:local, "shelf", "torn", is_heard: false)
  tab.set_storage_full(each(false, true))
  tab.reload()
  tab.click(css(".damage button", text: "Dismiss"))
  expect not has_notice(tab)
  tab.reload()
  expect not has_notice(tab)
}

test "a notice of damage comes to every open tab, and dismissing it in one loses no sheet" {
  set_time_limit(180s)
  first = open_sheet(test_jar)
  second = open_tab("/")
  first.store(:local, "shelf", "torn")
  if each(false, true) { first.click("Peat Black") }
  expect rescued(first) == ["torn"] and rescued(second) == ["torn"]

  text = first.value("Making sheet")
  second.click("Dismiss")
  expect not has_notice(first) and not has_notice(second)
  first.reload()
  expect not has_notice(first)
  expect first.value("Making sheet") == text and second.value("Making sheet") == text
}
