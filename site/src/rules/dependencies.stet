// Which measurements wait for which. Each is known by its position, and `needs` lists, for each
// one, the positions of those that its formula names.
part proofs/dependencies

spec fn has_needs_first(needs: [List<Size>], order: [Size]) -> Bool {
  every at, item in order {
    every needed in needs[item] { order[..at].has(needed) }
  }
}

spec fn is_waiting(needed: [Size], order: [Size]) -> Bool {
  any other in needed { not order.has(other) }
}

// Each measurement comes once, after all that it needs, and none that's ready is left out.
pub spec fn is_working_order(needs: [List<Size>], order: [Size]) -> Bool {
  (every item in order { item < needs.size })
    and order.all_distinct(item => item)
    and has_needs_first(needs, order)
    and every item, needed in needs { order.has(item) or is_waiting(needed, order) }
}

// An order to work the measurements out in. It leaves out those that are on a circle or wait for
// one.
pub fn working_order(needs: [List<Size>]) -> List<Size> {
  claim is_working_order(needs, result)

  var order = List<Size>()
  var done = Set<Size>()
  loop {
    invariant has_needs_first(needs, order) and every item in done { order.has(item) }
    invariant order.all_distinct(item => item) and every item in order { done.has(item) }

    size_before = order.size
    for item, needed in needs {
      invariant has_needs_first(needs, order) and every other in done { order.has(other) }
      invariant order.all_distinct(other => other) and every other in order { done.has(other) }
      invariant if order.size == size_before {
        every earlier in 0..item { order.has(earlier) or is_waiting(needs[earlier], order) }
      }

      if not done.has(item) and needed.all(other => done.has(other)) {
        order.push(item)
        done.add(item)
      }
    }

    if order.size == size_before { return order }
  }
}

// A chain that begins at `start`, in which each measurement needs the next.
spec fn is_chain(needs: [List<Size>], start: Size, chain: [Size]) -> Bool {
  chain.first() == start
    and (every item in chain { item < needs.size })
    and every at in 1..chain.size { needs[chain[at - 1]].has(chain[at]) }
}

pub spec fn is_circle(needs: [List<Size>], start: Size, chain: [Size]) -> Bool {
  is_chain(needs, start, chain) and needs[chain[chain.size - 1]].has(start)
}

pub spec fn is_on_circle(needs: [List<Size>], start: Size) -> Bool {
  any chain: List<Size> { is_circle(needs, start, chain) }
}

// Nothing that's on a circle gets a turn.
pub proof fn a_circle_is_left_out(needs: [List<Size>], order: [Size], start: Size) {
  require is_working_order(needs, order)
  claim if is_on_circle(needs, start) { not order.has(start) }

  prove every chain: List<Size> {
    if is_circle(needs, start, chain) { not order.has(start) }
  } by {
    none_goes_first(needs, order, start, chain, order.size)
  }
}

// Unless there's a circle, everything gets a turn.
pub proof fn only_a_circle_leaves_any_out(needs: [List<Size>], order: [Size]) {
  require is_working_order(needs, order) and is_well_founded(needs)
  claim every item in 0..needs.size { order.has(item) }

  prove every item in 0..needs.size { order.has(item) } by {
    no_wait_is_endless(needs, order, item, [item])
  }
}

// All that's needed exists, and none of it is on a circle.
pub spec fn is_well_founded(needs: [List<Size>]) -> Bool {
  every start, needed in needs {
    (every other in needed { other < needs.size }) and not is_on_circle(needs, start)
  }
}

// The measurements by which `start` comes to depend on itself, if it does.
pub fn circle_through(needs: [List<Size>], start: Size) -> List<Size>? {
  require start < needs.size
  claim if result is some(chain) { is_circle(needs, start, chain) }
  claim if result is none {
    every chain: List<Size> { not is_circle(needs, start, chain) }
  }

  var reached: List<Size> = [start]
  var chains: List<List<Size>> = [[start]]
  var at = 0
  while at < reached.size {
    invariant reached.size == chains.size and reached.has(start)

    // What has been visited leads only to what has been reached, and never back to the start.
    invariant every item in reached[..at] { leads_within(needs[item], reached, start) }

    needed = needs[reached[at]]
    if needed.has(start) { return chains[at] }
    for index, next in needed {
      invariant every i, chain in chains {
        is_chain(needs, start, chain) and chain.last() == reached[i]
      }

      invariant leads_within(needed[..index], reached, start)

      if next >= needs.size { panic("a formula names only measurements that exist") }
      if reached.has(next) { continue }
      reached.push(next)
      chains.push(chains[at] + [next])
    }

    at += 1
  }

  prove every chain: List<Size> { not is_circle(needs, start, chain) } by {
    stays_within(needs, start, reached, chain)
  }

  none
}

spec fn leads_within(needed: [Size], reached: [Size], start: Size) -> Bool {
  every next in needed { next != start and reached.has(next) }
}

// No chain can leave a group that leads only to itself.
proof fn stays_within(needs: [List<Size>], start: Size, reached: [Size], chain: [Size]) {
  require reached.has(start)
  require every item in reached {
    item < needs.size and leads_within(needs[item], reached, start)
  }

  claim if is_chain(needs, start, chain) { reached.has(chain[chain.size - 1]) }

  if chain.size > 1 { stays_within(needs, start, reached, chain[..chain.size - 1]) }
}
