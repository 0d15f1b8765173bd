import ./plan { Plan }
import ./samples { Sample }

test "switching clay leaves every fired measurement alone" {
  for sample in Sample.all {
    before = Plan(Sheet.read(sample.text))
    for stock in Stock.all {
      after = Plan(Sheet.read(with_clay(sample.text, stock)))
      expect after.design == before.design
      expect (after.clay.shrinkage, after.clay.trimming) == (stock.shrinkage, before.clay.trimming)
    }
  }
}

test "switching from a potter's own clay takes the new shrinkage" {
  expect with_clay("[clay]\nshrinkage = 20%", :red)
    == "[clay]\nshrinkage = 9.5%\nname = Brickfield Red\n# Was your clay, shrinkage 20%."
}

type Presses = List<Stock> where 1 <= it.size <= 4

test "whatever clay buttons are pressed, a clay of one's own is noted once, and a stock one never" (
  presses: Presses,
) {
  clays: List<(Text, List<Text>)> = [
    ("name = Yard clay\nshrinkage = 13.55%", ["Was Yard clay, shrinkage 13.55%."]),
    ("shrinkage = 12%\nname = Yard clay", ["Was Yard clay, shrinkage 12%."]),
    ("name = Harbor Buff\nshrinkage = 17%", ["Was Harbor Buff, shrinkage 17%."]),
    ("name = Harbor Buff\nshrinkage = 13.5", ["Was Harbor Buff, shrinkage 13.5."]),
    ("shrinkage = 12%", ["Was your clay, shrinkage 12%."]),
    ("name = Yard clay", ["Was Yard clay."]),
    ("name = Yard clay\n#Was Yard clay.", ["Was Yard clay."]),
    ("# Was Ditch Blue.\nname = Yard clay", ["Was Ditch Blue.", "Was Yard clay."]),
    ("name = Harbor Buff\nleather hard = 6%", ["Was Harbor Buff, leather hard 6%."]),
    (
      "leather hard = 6%\nname = Harbor Buff\nshrinkage = 12%",
      ["Was Harbor Buff, leather hard 6%."],
    ),
    ("leather hard = 8\nshrinkage = 9%", ["Was your clay, shrinkage 9%, leather hard 8."]),
    ("leather hard = 6%\nleather hard = 9%", ["Was your clay, leather hard 6%, leather hard 9%."]),
    ("name = Harbor Buff\nleather hard =", []),
    ("name = peat black", []),
    ("name = Peat Black\nshrinkage = 14.0 %", []),
    ("name = Peat Black\nshrinkage =", []),
    ("name =", []),
    ("", []),
  ]

  // A mistake on another line doesn't make a clay one's own.
  rest = each("", "pots = 0", "[body]\n[clay]\ntrimming = 5%")
  for (clay, notes) in clays {
    var text = "[clay]\n{clay}\n{rest}\n[rim]"
    for stock in presses { text = with_clay(text, stock) }
    expect Sheet.read(text).notes_in(:clay) == notes
    expect Sheet.read(text).clay_entry(:leather_hard) is none
  }
}

test "a clay button keeps the note on the leather hard line that it removes" {
  expect with_clay("[clay]\nleather hard = 6%  # In May.\nname = Harbor Buff", :red)
    == "[clay]\n# leather hard: In May.\nname = Brickfield Red\n# Was Harbor Buff, leather hard 6%."
}
