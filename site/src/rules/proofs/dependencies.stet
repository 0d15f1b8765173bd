part of dependencies

// Whichever of a circle came first would have needed another before it.
proof fn none_goes_first(
  needs: [List<Size>],
  order: [Size],
  start: Size,
  chain: [Size],
  turns: Int,
) {
  require is_working_order(needs, order) and is_circle(needs, start, chain)
  require 0 <= turns <= order.size
  claim every item in order[..turns] { not chain.has(item) }

  if turns == 0 { return }
  none_goes_first(needs, order, start, chain, turns - 1)
  if chain.find(order[turns - 1]) is some(at) {
    next = chain.get(at + 1) else start
    prove needs[order[turns - 1]].has(next) and chain.has(next)
  }
}

// What's left out waits for another that's left out. Without a circle, that chain never repeats, so
// it would outgrow the sheet.
proof fn no_wait_is_endless(needs: [List<Size>], order: [Size], start: Size, chain: [Size]) {
  require is_working_order(needs, order) and is_well_founded(needs)
  require is_chain(needs, start, chain) and chain.all_distinct(item => Int(item))
  claim order.has(chain[chain.size - 1])
  decreases needs.size - chain.size

  next = needs[chain[chain.size - 1]].first_where(other => not order.has(other)) else return
  if chain.find(next) is some(at) {
    prove is_circle(needs, next, chain[at..])
  } else {
    pigeonhole_in_range(chain + [next], item => Int(item), 0, needs.size)
    no_wait_is_endless(needs, order, start, chain + [next])
  }
}
