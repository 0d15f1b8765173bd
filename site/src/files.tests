import test_tabs { open_tab }
import ./reading { cylinder, margin }

with test_tabs

test "a sheet that's downloaded can be opened in another browser" {
  set_time_limit(120s)
  first = reading.open_sheet(cylinder)
  first.click("More")
  first.click("Download this sheet")
  file = first.downloads()[0]
  expect file.name == "Test jar.txt"

  second = open_tab("/", browser: "studio")
  second.add_file(file.name, "text/plain", "\u{feff}{file.text().replace("\n", "\r\n")}")
  second.drop_files("Making sheet", [file.name])
  expect second.value("Making sheet") == cylinder and margin(second, 6) == ["11.2 cm", "14.0 cm"]
}

test "a file that isn't a sheet gets a sentence, and no drawing" {
  tab = open_tab("/")
  tab.add_file("photo.jpg", "image/jpeg", [0xff, 0xd8, 0xff])
  tab.add_file("list.txt", "text/plain", "eggs")
  tab.drop_files("Making sheet", ["photo.jpg", "list.txt"])
  expect tab.is_visible("“photo.jpg” isn’t a making sheet.")
  expect tab.is_visible("The drawing will appear once the marked lines are mended.")
}

test "the template is the wet pot at its real size" {
  tab = reading.open_sheet(cylinder.replace("Test jar", "Salt & <pepper>"))
  tab.click("More")
  tab.click("Download a full-size template")
  svg = tab.downloads()[0].text()

  // The lid is 120 mm wide. The rim's corners are 110 mm apart, and 140 mm above the ground.
  expect svg.contains(`width="140mm" height="197mm" viewBox="0 -165 140 197"`)
  expect svg.contains(" 125.00,-140.00") and svg.contains(" 15.00,-140.00")
  expect svg.contains("Salt &amp; &lt;pepper&gt;")
}
