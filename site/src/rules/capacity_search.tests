test "a capacity that rises and then falls is found at both crossings, in order" {
  var search = CapacitySearch()
  var found = List<Length>()
  while search.next_crossing(3000, length => min(length, 10_000 - length)) is some(length) {
    found.push(length)
  }

  expect found == [3000, 7000]
}
