import ../testing/shapes { distance }

fn line(from: (Int, Int), to: (Int, Int)) -> List<Ring> {
  [from, to].map(((radius, height)) => Ring { height, width: 2 * radius })
}

test "a gap is measured square to a line that leans" {
  // These are 500 apart on the level, and lean by 4 in 3.
  (inner, outer) = (line((0, 0), (4000, 3000)), line((500, 0), (4500, 3000)))
  expect pinch(inner, outer, 300) is none
  expect pinch(inner, outer, 301) is not none
}

test "lines that cross have no gap, however far apart their ends are" {
  expect pinch(line((0, 0), (900, 900)), line((900, 0), (0, 900)), 1) is not none
}

test "the search for a pinch doesn't overflow on the largest pot" {
  expect pinch(line((0, 0), (0, 200_000)), line((103_000, 0), (103_000, 200_000)), 3000) is none
}

fn straddles(first: [Ring], second: [Ring]) -> Bool {
  (run, rise) = (first[1].width - first[0].width, first[1].height - first[0].height)
  sides = second.map(it => run * (it.height - first[0].height) - rise * (it.width - first[0].width))
  sides[0] * sides[1] < 0
}

test "a pinch is found just when two lines are nearer than the gap" (ends: [(u8, u8); 4]) {
  rings = ends.map(((width, height)) => Ring { height, width })
  (first, second) = (rings[..2], rings[2..])
  do_cross = straddles(first, second) and straddles(second, first)
  gap = if do_cross { 0 } else { (distance(first, second) + 1e-9).floor().to_int_clamped() }

  expect gap == 0 or pinch(first, second, gap) is none
  expect pinch(first, second, gap + 1) is not none
}
