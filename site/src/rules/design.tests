import ../testing/sheets { marks }
import ./problem { Fault }
import ./sheet { Sheet }

// A cylinder's measurements, which are all that a design is given.
const clayless = """
  [body]
  height = 105 mm
  base = rim opening + 2 * wall
  wall = 5 mm
  [rim]
  opening = 10 cm
  """

fn design_of(text: Str) -> Design {
  written = Sheet.read(text)
  Design(written.headings, written.measurements)
}

// A good clay goes after the measurements, so that only they can be marked, and no line moves.
fn fired_marks(text: Str) -> List<(Int, Fault)> { marks("{text}\n[clay]\nname = Harbor Buff") }

test "a height is found for the capacity that's asked for" {
  // A liter is 127.324 mm deep in a cylinder that's 100 mm wide, and the floor adds 5 mm.
  pot = design_of(clayless.replace("105 mm", "to hold 1 l")).pot
  expect pot.sizes.get(:height) == 13_233
  expect pot.body.capacity() == 1_000_047
}

test "a measurement that takes room away can say “to hold”" {
  // Half a liter is 63.662 mm deep, which leaves 16.338 mm of the height for the floor.
  pot = design_of(clayless.replace("105 mm", "80 mm\nfloor = to hold 500 ml")).pot
  expect pot.sizes.get(:floor) == 1633
}

test "a capacity that can't be reached is marked where it's asked for" {
  expect fired_marks(clayless.replace("105 mm", "to hold 100 l")) == [(2, :capacity)]
  expect fired_marks("{clayless}\nspare = to hold 1 l") == [(7, :capacity)]
}

test "a sound wall isn't blamed for a capacity that can't be reached" {
  expect fired_marks(clayless.replace("= 5 mm", "= to hold 100 l\nfloor = wall + 1 mm"))
    == [(4, :capacity)]
  expect fired_marks(clayless.replace("= 5 mm", "= gauge\ngauge = to hold 100 l"))
    == [(5, :capacity)]
}

test "a capacity that the pot jumps past is marked" {
  // The last hundredth of a millimeter of height adds 31 ml.
  expect fired_marks(clayless.replace("105 mm", "to hold 5 ml").replace("10 cm", "199 cm"))
    == [(2, :capacity)]
}

test "a pot that can be made at only one size isn't drawn with the wrong capacity" {
  text = "{clayless}\nspare = to hold 2 l\nneck = spare - 10 cm\nseat = 10 cm - spare"
  expect fired_marks(text) == [(7, :capacity)]
}

test "a fault that no size would mend isn't blamed on the capacity" {
  asking = clayless.replace("105 mm", "to hold 1 l")
  expect fired_marks("{asking}\nledge = 6 cm") == [(7, :wall)]
  expect fired_marks("{asking}\nneck = height + 2") == [(7, :unreadable)]
}

test "an impossible wall is marked at its own line" {
  expect fired_marks(clayless.replace("= 5 mm", each("= 0 mm", "= -2 mm", "= 0.9 mm", "= 4 cm")))
    == [(4, :wall)]
  expect fired_marks(clayless.replace("= 5 mm", "= 2 cm\nbelly = 3 cm")) == [(4, :wall)]
  expect fired_marks(clayless.replace("= 5 mm", each("= 1 mm", "= 3 cm"))).is_empty()
}

test "a wall that can't keep its thickness is marked at its own line" {
  text = clayless.replace("= 5 mm", "= 5 mm\nbelly = 4 cm\nbelly height = 104 mm")
  expect fired_marks(text) == [(4, :wall)]
  expect fired_marks("{text}\nthickness = 3 mm") == [(9, :wall)]
}

test "a wall and a circle are marked together" {
  text = clayless.replace("= 5 mm", "= 0 mm").replace("10 cm", "base")
  expect fired_marks(text) == [(3, :circular), (4, :wall), (6, :circular)]
}

test "a value has to suit its measurement" {
  expect fired_marks(clayless.replace("105 mm", "105")) == [(2, :missing)]
  expect fired_marks(clayless.replace("105 mm", each("0 cm", "201 cm", "99999999999999999999 cm")))
    == [(2, :size)]
  expect fired_marks("{clayless}\n[body]\ncurve = {each("101%", "5 mm", "to hold 1 l")}")
    == [(8, :size)]
}

test "what's missing is marked at its section's heading" {
  expect fired_marks("{clayless}\n[lid]\nknob = 2 cm") == [(7, :missing)]
  expect fired_marks("") == List.filled(4, (1, Fault.missing))
}

test "the largest pot can be measured" {
  pot = design_of(clayless.replace("105 mm", "200 cm").replace("10 cm", "199 cm")).pot
  expect pot.body.capacity() / 1_000_000 == 6204
}

test "a fraction that's too long to work out is marked" {
  nines = "9".repeat(400)
  expect fired_marks(clayless.replace("105 mm", "{nines}/{nines} in")).map(mark => mark.0) == [2]
}
