// The sheets that several files' tests start from, and what they ask about a sheet's text.
import ../rules/plan { Plan }
import ../rules/problem { Fault, Problem }
import ../rules/samples { Sample }
import ../rules/sheet { Sheet, lines_of }

// A jar whose figures are easy to work out by hand. It's a plain cylinder, and its wet sizes are a
// quarter larger than its fired ones.
pub const test_jar = """
  # Test jar
  [clay]
  shrinkage = 20%
  pots = 10
  [body]
  height = 11.2 cm
  base = rim opening + 2 * wall
  wall = 4 mm
  [rim]
  opening = 8 cm
  [lid]
  width = rim opening + 16 mm
  """

// A cylinder in a stock clay, with no lid. It ends under [rim], so what's added starts on line 9.
pub const tumbler = """
  [clay]
  name = Harbor Buff
  [body]
  height = 10 cm
  base = 9 cm
  wall = 5 mm
  [rim]
  opening = 8 cm

  """

// The tumbler with a foot, whose width is on line 10.
pub const cup = "{tumbler}[foot]\nwidth = 7 cm\nheight = 8 mm\nring = 6 mm\n"

// Its title moves each of the cup's lines down by one.
pub const titled_cup = "# Cup\n{cup}"

// The lid's width is on line 12.
pub fn with_gallery(lid: Str) -> Text { "{tumbler}ledge = 5 mm\nseat = 7 mm\n[lid]\nwidth = {lid}" }

// A wide cylinder with no foot. It ends under [body].
pub const dish = """
  [clay]
  name = Harbor Buff
  [rim]
  opening = 19 cm
  [body]
  height = 5 cm
  base = 20 cm
  wall = 5 mm

  """

// A tea caddy whose wall thins toward its lip. Its flange is on line 23.
pub const thin_lipped_caddy =
  Sample.caddy.text.replace("wall = 4 mm", "wall = 6 mm").replace("neck = 9 mm", "thickness = 3 mm")

pub fn problems_in(text: Str) -> List<Problem> {
  _ = Plan(Sheet.read(text)) catch found { return found.all }
  []
}

// Each line that's marked, with its fault.
pub fn marks(text: Str) -> List<(Int, Fault)> { problems_in(text).map(it => (it.line, it.fault)) }

// The lines of `after` that aren't as they were. Both texts have to have as many lines.
pub fn changed_lines(before: Str, after: Str) -> List<Text> {
  (old_lines, new_lines) = (lines_of(before), lines_of(after))
  expect old_lines.size == new_lines.size
  var changed = List<Text>()
  for at, line in new_lines {
    if line != old_lines[at] { changed.push(line) }
  }

  changed
}
