// A made-up clay, of which a gram is ten units.
fn ball_of(clay: Volume) -> Ball? { Ball { grams: clay.ceil_div(100) * 10, clay } }

test "the length is the last before the ball grows, whether clay rises or falls with it" {
  start = each(0, 100, 5950, 6000, 6001, 14_000, 200_000)
  expect fullest_length(600, start, length => ball_of(length)) == 6000
  expect fullest_length(600, start, length => ball_of(20_000 - length)) == 14_000
}

test "a band of sound pots is searched to its ends, though no rung is in it" {
  expect not rungs.any(rung => 6190 <= rung <= 6350)
  (grams, found) = each((610, none), (620, some(6200)), (640, some(6350)), (650, none))
  expect fullest_length(grams, 6250, it => if 6190 <= it <= 6350 { ball_of(it) } else { none })
    == found
}

test "a ball that's jumped past, or is out of reach, has no length" {
  expect fullest_length(610, 100, length => ball_of(200 * length)) is none
  expect fullest_length(20_000, 100, length => ball_of(length)) == 200_000
  expect fullest_length(20_010, 100, length => ball_of(length)) is none
}

test "of two runs with the same ball, the nearer is taken" {
  (start, found) = each((9000, 4000), (11_000, 16_000))
  expect fullest_length(600, start, length => ball_of((length - 10_000).abs())) == found
}

test "a peak or a dip between two rungs is found" {
  expect not rungs.any(rung => (rung - 100_000).abs() <= 200)
  expect fullest_length(600, 100, length => ball_of(5950 - (length - 100_000).abs())) == 100_000
  expect fullest_length(600, 100, length => ball_of(5950 + (length - 100_000).abs())) == 99_950
}

test "a peak is found in a band of sound pots that has no rung in it" {
  expect not rungs.any(rung => 6190 <= rung <= 6350)
  expect fullest_length(600, 6250, length => {
    if 6190 <= length <= 6350 { ball_of(5950 - 10 * (length - 6280).abs()) } else { none }
  }) == 6280
}

test "a length that makes no difference is left as it is" {
  expect fullest_length(600, 1234, _ => ball_of(5950)) == 1234
}

test "a ball that flickers as it begins is still followed to its end" {
  expect rungs.has(5945)
  expect fullest_length(600, 5930, length => ball_of(if length == 5945 { 5900 } else { length }))
    == 6000
}
