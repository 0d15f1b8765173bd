import test_tabs { BrowserTab, open_tab }
import ./reading { cylinder, margin, only_text, retype }

with test_tabs

test "a sheet that's downloaded can be opened in another browser" {
  set_time_limit(120s)
  first = reading.open_sheet(cylinder)
  first.click("More")
  first.click("Download this sheet")
  file = first.downloads()[0]
  expect file.name == "Test jar.txt"

  second = open_tab("/", browser: "studio")
  second.add_file(file.name, "text/plain", "\u{feff}{file.text().replace("\n", "\r\n")}")
  second.drop_files("Making sheet", [file.name])
  expect second.value("Making sheet") == cylinder and margin(second, 6) == ["11.2 cm", "14.0 cm"]
}

test "a file that isn't a sheet gets a sentence, and no drawing" {
  tab = open_tab("/")
  tab.add_file("photo.jpg", "image/jpeg", [0xff, 0xd8, 0xff])
  tab.add_file("list.txt", "text/plain", "eggs")
  tab.drop_files("Making sheet", ["photo.jpg", "list.txt"])
  expect tab.is_visible("“photo.jpg” isn’t a making sheet.")
  expect tab.is_visible("The drawing will appear once the marked lines are mended.")
}

test "the template is the wet pot at its real size" {
  tab = reading.open_sheet(cylinder.replace("Test jar", "Salt & <pepper>"))
  tab.click("More")
  tab.click("Download a full-size template")
  svg = tab.downloads()[0].text()

  // The lid is 120 mm wide. The rim's corners are 110 mm apart, and 140 mm above the ground.
  expect svg.contains(`width="140mm" height="197mm" viewBox="0 -165 140 197"`)
  expect svg.contains(" 125.00,-140.00") and svg.contains(" 15.00,-140.00")
  expect svg.contains("Salt &amp; &lt;pepper&gt;")
}

fn has_notice(tab: BrowserTab) -> Bool { tab.is_visible("Your saved sheets couldn’t be read.") }

test "saved data that's cut off gets a notice, and can be downloaded after an edit and a reload" {
  set_time_limit(120s)
  tab = open_tab("/")
  expect not has_notice(tab)
  retype(tab, "Lidded jar", "Honey pot")
  whole = tab.stored(:local, "shelf") else panic("the edit was saved")
  half = whole.first_bytes(whole.size / 2)
  tab.store(:local, "shelf", half, is_heard: false)
  tab.reload()
  expect has_notice(tab) and only_text(tab, "h1") == "Lidded jar"

  retype(tab, "Lidded jar", "Jam jar")
  tab.reload()
  expect has_notice(tab) and only_text(tab, "h1") == "Jam jar"
  tab.click("Download what was saved")
  expect tab.downloads().map(file => file.text()) == [half]
}
