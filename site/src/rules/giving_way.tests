import ./samples { Sample }

test "the measurement that gives way is the one that the others follow" {
  expect entry_that_gives_way(Sheet.read(Sample.beaker.text))?.name == "height"
  expect entry_that_gives_way(Sheet.read(Sample.bowl.text))?.name == "opening"
  expect entry_that_gives_way(Sheet.read(Sample.bowl.text.replace("to hold 1.1 l", "17 cm")))?.name
    == "opening"
}
