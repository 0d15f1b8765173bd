import ./samples { Sample }

test "a capacity changes the measurement that the others follow" {
  expect capacity_entry(Sheet.read(Sample.beaker.text))?.name == "height"
  expect capacity_entry(Sheet.read(Sample.bowl.text))?.name == "opening"
  expect capacity_entry(Sheet.read(Sample.bowl.text.replace("to hold 1.1 l", "17 cm")))?.name
    == "opening"
}
