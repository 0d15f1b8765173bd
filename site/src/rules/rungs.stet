// The lengths that both searches try first, the one for a capacity and the one for a ball.
import ./sizes { largest_size }
import ./units { Length, mm }

// They grow by an eighth each time.
pub const rungs = ladder()

fn ladder() -> List<Length> {
  var lengths = List<Length>()
  var length = 1 * mm
  while length < largest_size {
    lengths.push(length)
    length += length / 8
  }

  lengths + [largest_size]
}
