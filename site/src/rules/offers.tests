import ./clay { Stock }
import ./plan { Plan }
import ./samples { Sample }

test "the lid and the flange that are offered fit each sample" {
  var text: Text = each(Sample.jar, Sample.bowl, Sample.carafe, Sample.beaker).text
  if not text.contains("[lid]") { text = with_part(text, :lid) }
  expect Plan(Sheet.read(text)).has(:lid_width)

  offered = additions(Sheet.read(text), :lid).first_where(it => it.0 == "flange")
  (name, value) = offered else panic("a flange is offered")
  expect Plan(Sheet.read(with_entry(text, :lid, name, value))).has(:flange)
}

test "no line that's offered for the clay changes what's thrown or trimmed" {
  clays = Stock.all.map(stock => "name = {stock.title}") + ["shrinkage = 13.5%", "shrinkage = 2%"]
  for clay in clays {
    text = Sample.beaker.text.replace("name = Harbor Buff", clay)
    before = Plan(Sheet.read(text))
    offered = additions(before.sheet, :clay)
    expect offered.size == 4
    for (name, value) in offered {
      after = Plan(Sheet.read(with_entry(text, :clay, name, value)))
      expect after.clay.wet(after.fired(:height)) == before.clay.wet(before.fired(:height))
      expect after.body_ball() == before.body_ball()
      expect after.clay.drying() == before.clay.drying()
    }
  }
}
