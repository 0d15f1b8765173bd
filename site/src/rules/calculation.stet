// Ties a sheet's measurements together by their names, and works them out.
import ./dependencies {
  a_circle_is_left_out, circle_through, is_circle, is_on_circle, is_working_order,
  only_a_circle_leaves_any_out, working_order,
}
import ./formula { Formula, parse, work_out }
import ./message { Message }
import ./problem { Fault, Problem }
import ./quantity { Mistake, Quantity }
import ./settings { Setting }
import ./sheet { Entry }
import ./units { Length, Volume }

// The measurement that says "to hold", and how much it asks for.
pub data Request { position: Size, volume: Volume }

// `formula` is none if there's a `problem`. `links` has the position of each measurement that it
// names.
type Cell { formula: Formula? = none, links: Map<Text, Size> = Map(), problem: Problem? = none }
  claim (@formula is none) == (@problem is not none)
  claim if @formula is some(parsed) {
    every name in parsed.names() { @links.has(name) }
  }

pub type Calculation {
  pub readonly entries: List<Entry>,
  pub readonly request: Request?,
  pub readonly problems: List<Problem>,
  cells: List<Cell>,
  order: List<Size>,
}
  claim @cells.size == @entries.size and is_working_order(needs_of(@cells), @order)
  claim if @problems.is_empty() {
    every at, cell in @cells { cell.formula is not none and @order.has(at) }
  }
  claim if @request is none {
    every cell in @cells { cell.formula is not some(:to_hold(_)) }
  }

// There's a value for each entry. It's none if the entry has a problem, or waits for one that has.
pub data Answers { values: List<Quantity?>, problems: List<Problem> }

// Whether an entry's formula names the entry at `position`.
spec fn refers_to(entries: [Entry], entry: Entry, position: Size) -> Bool {
  opaque

  parse(entry.value) returns parsed and any name in parsed.names() {
    look_up(entries, entry, name) returns found and found == position
  }
}

// Whether each of some entries names the next, and the last one names the first.
pub spec fn goes_round(entries: [Entry], chain: [Size]) -> Bool {
  not chain.is_empty() and every at, item in chain {
    item < entries.size and refers_to(entries, entries[item], chain.get(at + 1) else chain[0])
  }
}

// What an entry asks the pot to hold, if it says "to hold".
pub spec fn asked_volume(entry: Entry) -> Volume? {
  if parse(entry.value) returns :to_hold(volume) { some(volume) } else { none }
}

spec fn is_marked(problems: [Problem], entry: Entry, fault: Fault) -> Bool {
  any problem in problems { problem.line == entry.line and problem.fault == fault }
}

// A circle is marked at whichever of its lines you start from, unless one has an unknown name.
pub spec fn marks_every_circle(problems: [Problem], entries: [Entry]) -> Bool {
  every chain: List<Size> {
    if goes_round(entries, chain) {
      is_marked(problems, entries[chain[0]], :circular)
        or any at in chain { is_marked(problems, entries[at], :unknown) }
    }
  }
}

pub fn Calculation.new(entries: [Entry]) -> Calculation {
  claim result.entries == entries

  claim marks_every_circle(result.problems, entries)

  // A line that only waits for a circle isn't marked as one.
  claim every problem in result.problems {
    if problem.fault is :circular {
      any chain: List<Size> {
        goes_round(entries, chain) and entries[chain[0]].line == problem.line
      }
    }
  }

  // No "to hold" is passed over.
  claim every entry in entries {
    if result.problems.is_empty() and asked_volume(entry) is some(volume) {
      result.request?.volume == volume
    }
  }

  cells = entries.map(entry => Cell(entries, entry))
  requests = requests_in(cells)
  needs = needs_of(cells)
  order = working_order(needs)
  problems = cells.filter_map(cell => cell.problem)
    + repeats(entries, requests)
    + circles(entries, needs, order)
  prove every at, entry in entries { is_cell_of(entries, entry, cells[at]) }
  prove if problems.is_empty() {
    every at in 0..needs.size { order.has(at) }
  } by {
    only_a_circle_leaves_any_out(needs, order)
  }

  prove every chain: List<Size> {
    if goes_round(entries, chain) and every at in chain { cells[at].problem is none } {
      is_circle(needs, chain[0], chain)
    }
  }

  prove every at in 0..needs.size {
    every chain: List<Size> {
      if is_circle(needs, at, chain) { goes_round(entries, chain) }
    }
  }

  Calculation { entries, request: requests.first(), problems, cells, order }
}

// Whether a cell has just the formula and the links that its entry is written with.
spec fn is_cell_of(entries: [Entry], entry: Entry, cell: Cell) -> Bool {
  (every position in cell.links.values() {
    position < entries.size and refers_to(entries, entry, position)
  })
    and match cell.problem {
      some(problem) => problem.line == entry.line
        and problem.fault is not :circular
        and every position: Size {
          if refers_to(entries, entry, position) { problem.fault is :unknown }
        }
      none => (if asked_volume(entry) is some(volume) {
        cell.formula is some(:to_hold(held)) and held == volume
      })
        and every position: Size {
          if refers_to(entries, entry, position) { cell.links.values().has(position) }
        }
    }
}

fn Cell.new(entries: [Entry], entry: Entry) -> Cell {
  claim is_cell_of(entries, entry, result)

  parsed = parse(entry.value) catch mistake { return refused(entry, :unreadable, mistake) }
  var links = Map<Text, Size>()
  names = parsed.names()
  for at, name in names {
    invariant every earlier in names[..at] { links.has(earlier) }
    invariant every linked, position in links {
      names.has(linked)
        and position < entries.size
        and look_up(entries, entry, linked) returns found
        and found == position
    }

    links[name] = look_up(entries, entry, name) catch mistake {
      return refused(entry, :unknown, mistake)
    }
  }

  Cell { formula: parsed, links }
}

fn refused(entry: Entry, fault: Fault, mistake: Mistake) -> Cell {
  Cell { problem: Problem { line: entry.line, fault, message: mistake.message } }
}

fn needs_of(cells: [Cell]) -> List<List<Size>> { cells.map(cell => cell.links.values()) }

fn requests_in(cells: [Cell]) -> List<Request> {
  claim every position, cell in cells {
    if cell.formula is some(:to_hold(volume)) { result.has(Request { position, volume }) }
  }

  var requests = List<Request>()
  for position, cell in cells {
    if cell.formula is some(:to_hold(volume)) { requests.push(Request { position, volume }) }
  }

  requests
}

fn repeats(entries: [Entry], requests: [Request]) -> List<Problem> {
  claim result.is_empty() == (requests.size <= 1)

  first = requests.first() else return []
  message = Message(
    "Line {entries[first.position].line} already asks for a capacity. Make this one follow it."
  )
  requests[1..].map(request => Problem {
    line: entries[request.position].line,
    fault: :repeated,
    message,
  })
}

// A name is looked for in its own section, then as a full name, and then anywhere on the sheet.
pub fn look_up(entries: [Entry], from: Entry, name: Str) -> Size {
  claim if succeeds { result < entries.size }

  nearby = entries.find_where(entry => entry.section == from.section and entry.name == name)
  if nearby is some(position) { return position }
  if entries.find_where(entry => entry.full_name() == name) is some(position) { return position }

  first = entries.find_where(entry => entry.name == name) else fail Mistake(unknown(name))
  choices = entries.filter(entry => entry.name == name).map(entry => "“{entry.full_name()}”")
  if choices.size > 1 { fail Mistake("Say which {name}: {choices.join(" or ")}.") }

  first
}

fn unknown(name: Str) -> Text {
  if name.starts_with("clay ")
      or Setting.named(name) is some(:shrinkage | :leather_hard | :trimming) {
    return "A fired measurement can’t depend on the clay. Shrinkage is allowed for in the wet figures."
  }

  "Nothing on this sheet is called “{name}”."
}

fn circles(entries: [Entry], needs: [List<Size>], order: [Size]) -> List<Problem> {
  proved require is_working_order(needs, order) and entries.size == needs.size

  // Just the lines that are on a circle are marked.
  claim every at, entry in entries {
    if is_on_circle(needs, at) { is_marked(result, entry, :circular) }
  }

  claim every problem in result {
    any at, entry in entries { entry.line == problem.line and is_on_circle(needs, at) }
  }

  ordered = Set.of(order)
  var problems = List<Problem>()
  for position, entry in entries {
    invariant every at in 0..position {
      if is_on_circle(needs, at) { is_marked(problems, entries[at], :circular) }
    }

    proof a_circle_is_left_out(needs, order, position)
    if ordered.has(position) { continue }
    circle = circle_through(needs, position) else continue
    names = (circle + [position]).map(at => entries[at].full_name()).join(" → ")
    message = Message("This goes round in a circle: {names}. Give one a size of its own.")
    problems.push(Problem { line: entry.line, fault: :circular, message })
  }

  problems
}

// `tried` is the length to give the measurement that says "to hold".
pub fn Calculation.answers(self, tried: Length?) -> Answers {
  claim result.values.size == @entries.size and result.problems.starts_with(@problems)

  // If nothing is marked, every entry has a value.
  claim if result.problems.is_empty() and (tried is not none or @request is none) {
    every value in result.values { value is not none }
  }

  var values: List<Quantity?> = List.filled(@cells.size, none)
  var problems = copy @problems
  for turn, position in @order {
    invariant values.size == @cells.size and problems.starts_with(@problems)
    invariant if problems.is_empty() and (tried is not none or @request is none) {
      every earlier in @order[..turn] { values[earlier] is not none }
    }

    cell = @cells[position]
    values[position] = match cell.formula {
      none => none
      some(:to_hold(_)) => tried.map(length => Quantity { amount: F64(length), kind: :length })
      some(:sum(steps)) => work_out(steps, name => values[try cell.links.get(name)]) catch mistake {
        problems.push(Problem {
          line: @entries[position].line,
          fault: :unreadable,
          message: mistake.message,
        })

        none
      }
    }
  }

  Answers { values, problems }
}

// The lines of the measurements that the one on `line` names.
pub fn Calculation.sources(self, line: Int) -> List<Int> {
  position = @entries.find_where(entry => entry.line == line) else return []
  @cells[position].links.values().map(at => @entries[at].line)
}

// Whether a line has a made-up name that nothing uses, which is most likely a misspelling.
pub fn Calculation.is_unused(self, line: Int) -> Bool {
  position = @entries.find_where(entry => entry.line == line) else return false
  @entries[position].measure() is none and not @cells.any(cell => cell.links.values().has(position))
}
