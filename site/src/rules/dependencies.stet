// Which measurements wait for which. Each is known by its position, and `needs` lists, for each
// one, the positions of those that its formula names.

spec fn has_needs_first(needs: [List<Size>], order: [Size]) -> Bool {
  every at, item in order {
    every needed in needs[item] { order[..at].has(needed) }
  }
}

// An order to work the measurements out in. It leaves out those that are on a circle or wait for
// one.
pub fn working_order(needs: [List<Size>]) -> List<Size> {
  claim has_needs_first(needs, result)

  var order = List<Size>()
  var done = Set<Size>()
  loop {
    invariant has_needs_first(needs, order) and every item in done { order.has(item) }

    size_before = order.size
    for item, needed in needs {
      invariant has_needs_first(needs, order) and every other in done { order.has(other) }

      if not done.has(item) and needed.all(other => done.has(other)) {
        order.push(item)
        done.add(item)
      }
    }

    if order.size == size_before { return order }
  }
}

// A chain that begins at `start`, in which each measurement needs the next.
spec fn is_chain(needs: [List<Size>], start: Size, chain: [Size]) -> Bool {
  chain.first() == start
    and (every item in chain { item < needs.size })
    and every at in 1..chain.size { needs[chain[at - 1]].has(chain[at]) }
}

spec fn is_circle(needs: [List<Size>], start: Size, chain: [Size]) -> Bool {
  is_chain(needs, start, chain) and needs[chain[chain.size - 1]].has(start)
}

// The measurements by which `start` comes to depend on itself, if it does.
pub fn circle_through(needs: [List<Size>], start: Size) -> List<Size>? {
  require start < needs.size
  claim if result is some(chain) { is_circle(needs, start, chain) }
  claim if result is none {
    every chain: List<Size> { not is_circle(needs, start, chain) }
  }

  var reached: List<Size> = [start]
  var chains: List<List<Size>> = [[start]]
  var at = 0
  while at < reached.size {
    invariant reached.size == chains.size and reached.has(start)

    // What has been visited leads only to what has been reached, and never back to the start.
    invariant every item in reached[..at] { leads_within(needs[item], reached, start) }

    needed = needs[reached[at]]
    if needed.has(start) { return chains[at] }
    for index, next in needed {
      invariant every i, chain in chains {
        is_chain(needs, start, chain) and chain.last() == reached[i]
      }

      invariant leads_within(needed[..index], reached, start)

      if next >= needs.size { panic("a formula names only measurements that exist") }
      if reached.has(next) { continue }
      reached.push(next)
      chains.push(chains[at] + [next])
    }

    at += 1
  }

  prove every chain: List<Size> { not is_circle(needs, start, chain) } by {
    stays_within(needs, start, reached, chain)
  }

  none
}

spec fn leads_within(needed: [Size], reached: [Size], start: Size) -> Bool {
  every next in needed { next != start and reached.has(next) }
}

// No chain can leave a group that leads only to itself.
proof fn stays_within(needs: [List<Size>], start: Size, reached: [Size], chain: [Size]) {
  require reached.has(start)
  require every item in reached {
    item < needs.size and leads_within(needs[item], reached, start)
  }

  claim if is_chain(needs, start, chain) { reached.has(chain[chain.size - 1]) }

  if chain.size > 1 { stays_within(needs, start, reached, chain[..chain.size - 1]) }
}
