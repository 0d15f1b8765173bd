test "a measurement that only waits for a circle isn't on it" {
  needs: List<List<Size>> = [[1], [2], [0], [0], [5], []]
  expect circle_through(needs, 1) == some([1, 2, 0])
  expect circle_through(needs, 3) is none
  expect working_order(needs) == [5, 4]
}

test "a measurement can be a circle by itself" {
  needs: List<List<Size>> = [[0]]
  expect circle_through(needs, 0) == some([0])
}

test "every measurement has its turn unless there's a circle" (links: List<(u8, u8)>) {
  var needs = List.filled(8, List<Size>())
  for (from, to) in links { needs[from % 8].push(to % 8) }

  has_circle = List.filled_by(8, at => circle_through(needs, at)).any(found => found is not none)
  expect (working_order(needs).sorted() == [0, 1, 2, 3, 4, 5, 6, 7]) == not has_circle
}
