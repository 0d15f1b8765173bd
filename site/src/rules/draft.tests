import ./samples { Sample }

test "the last good drawing outlasts any number of mistakes" {
  taller = Sample.beaker.text.replace("10 cm", "12 cm")
  var draft = Draft(Sample.beaker.text)
  for text in [copy taller, taller.replace("4 mm", "0 mm"), ""] { draft.rewrite(text) }

  expect draft.last_good?.text == taller
  expect draft.last_good?.plan.fired(:height) == 12_000
  expect not draft.problems.is_empty()
}

test "a sheet that was left with a mistake comes back with its drawing" {
  expect Draft("oops", good_text: Sample.jar.text).last_good?.text == Sample.jar.text
  expect Draft("oops").last_good is none
}
