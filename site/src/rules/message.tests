import ../testing/figures { lengths_in }
import ../testing/sheets { problems_in }
import ./measures { Measure }
import ./samples { Sample }
import ./units { Length }

fn messages(text: Str, shown: Units) -> List<Text> {
  problems_in(text).map(it => "{it.message.words(shown)}")
}

// The millimeters in the one message that a cylinder gets, once it's given some other sizes.
fn figures(shown: Units, others: [(Measure, Length)]) -> List<F64> {
  plain: List<(Measure, Length)> = [
    (:height, 10_000), (:base, 9000), (:wall, 500), (:opening, 8000),
  ]
  lines = Map
    .of(plain + others, pair => pair)
    .map((measure, size) => "[{measure.section.name}]\n{measure.title} = {to_mm(size)} mm\n")
  [message] = messages("[clay]\nshrinkage = 12%\n{lines.join("")}", shown)
    else panic("there isn't just one message")
  lengths_in(message)
}

fn to_mm(length: Length) -> F64 { F64(length) / 100.0 }

// A limit may be on either side of where figures get coarser, and is missed by under a millimeter.
type Limit = Int where 1500 <= it <= 2900
type Miss = Int where 1 <= it <= 99

test "a size reads as beyond the fixed limit that it breaks" (miss: Miss, shown: Units) {
  thin = figures(shown, [(:wall, 100 - miss)])
  expect 0.0 < thin[0] < thin[1] and (thin[1] - 1.0).abs() < 0.005
  thick = figures(shown, [(:wall, 3000 + miss)])
  expect thick[0] > thick[1] and (thick[1] - 30.0).abs() < 0.005
  tall = figures(shown, [(:height, 200_000 + miss)])
  expect tall[0] > tall[1] and (tall[1] - 2000.0).abs() < 0.005
  expect figures(shown, [(:neck, -miss)])[0] < 0.0
}

test "a size reads as beyond another that limits it" (limit: Limit, miss: Miss, shown: Units) {
  over = limit + miss
  floor = figures(shown, [(:height, limit), (:floor, over)])
  expect floor[0] > floor[1]
  ring = figures(shown, [(:foot_width, 2 * limit), (:foot_height, 500), (:foot_ring, over)])
  expect 2.0 * ring[0] >= ring[1]
  wall = figures(shown, [(:base, 2 * limit), (:belly, 2 * limit), (:wall, over), (:floor, 500)])
  expect 2.0 * wall[0] >= wall[1]

  // These give only the limit, to be compared with the line that's marked.
  written = to_mm(over)
  expect figures(shown, [(:base, limit), (:foot_width, over), (:foot_height, 500)])[0] < written
  expect figures(shown, [(:height, limit), (:foot_width, 9000), (:foot_height, over)])[0] < written
  expect figures(shown, [(:height, limit), (each(Measure.seat, :neck), over - 500)])[0] < written
  expect figures(shown, [(:height, limit), (:belly, 9000), (:belly_height, over)])[1] < written
  expect figures(shown, [(:opening, 2 * limit), (:ledge, over)])[0] < 2.0 * written
}

test "a lid reads as not fitting, and is told how much it needs" (
  limit: Limit,
  miss: Miss,
  shown: Units,
) {
  pot: List<(Measure, Length)> = [(:base, limit + 1000), (:opening, limit)]
  gallery = pot + [(Measure.ledge, 300), (Measure.seat, 700)]
  wide = figures(shown, gallery + [(Measure.lid_width, limit + miss)])
  tight = figures(shown, gallery + [(Measure.lid_width, limit - 100 + miss)])
  tipping = figures(shown, gallery + [(Measure.lid_width, limit - 200 - miss)])
  narrow = figures(shown, gallery + [(Measure.lid_width, limit - 600 - miss)])
  flange = figures(shown, pot + [(Measure.lid_width, 5000), (Measure.flange, limit + miss)])
  expect wide[0] > wide[1] and flange[0] > flange[1] and narrow[0] < narrow[1]
  expect tight[0] < tight[2] and tipping[1] < tipping[2]
  expect [wide, tight, tipping, narrow, flange].all(it => (it[2] - 1.0).abs() < 0.005)

  solid = figures(shown, [(:lid_width, 9000), (:lid_thickness, limit), (:flange, 2 * limit - miss)])
  expect 2.0 * solid[0] >= to_mm(2 * limit - miss)
}

fn has_metric_figure(message: Str) -> Bool {
  words = message.replace("”", " ").replace(",", " ").replace(".", " ").words().list()
  List
    .filled_by(words.size - 1, at => (words[at], words[at + 1]))
    .any(
      ((number, unit)) => number.to_int() is not none
        and unit is "mm" | "cm" | "ml" | "l" | "liters"
    )
}

// What may follow a line's name. The last stands for leaving the line out.
const slips = [
  "= 0 in", "= -1 in", "= 1/8 in", "= 1 in", "= 9 in", "= 99 in", "= 2", "= 1 in + 2", "= 9 oz",
  "= to hold", "= to hold 0 oz", "= to hold 300000 oz", "1 in", "",
]

test "whichever line is spoiled, no message in inches has a metric figure" {
  set_time_limit(120s)
  lines = each(Sample.jar, Sample.caddy, Sample.beaker).text.lines()
  for at, line in lines {
    (name, some(_)) = line.cut('=') else continue
    for slip in slips {
      spoiled = if slip.is_empty() { "" } else { "{name}{slip}" }
      text = "{lines[..at].join("\n")}\n{spoiled}\n{lines[at + 1..].join("\n")}"
      expect messages(text, :imperial).filter(it => has_metric_figure(it)) == []
    }
  }
}
