// Ties a sheet's measurements together by their names, and works them out.
import ./dependencies { circle_through, working_order }
import ./formula { Formula, parse, work_out }
import ./problem { Fault, Problem }
import ./quantity { Mistake, Quantity }
import ./sheet { Entry }
import ./units { Length, Volume }

// The measurement that says "to hold", and how much it asks for.
pub data Request { position: Size, volume: Volume }

// `formula` is none if it has a mistake. `links` has the position of each measurement that it
// names.
type Cell { formula: Formula? = none, links: Map<Text, Size> = Map() }

pub type Calculation {
  pub readonly entries: List<Entry>,
  pub readonly request: Request? = none,
  cells: List<Cell> = [],
  order: List<Size> = [],
  problems: List<Problem> = [],
}

// There's a value for each entry. It's none if the entry has a problem, or waits for one that has.
pub data Answers { values: List<Quantity?>, problems: List<Problem> }

pub fn Calculation.new(entries: [Entry]) -> Calculation {
  var calculation = Calculation { entries }
  for entry in entries { calculation.add_cell(entry) }

  needs = calculation.cells.map(cell => cell.links.values())
  calculation.order = working_order(needs)
  calculation.mark_circles(needs)
  calculation
}

fn Calculation.mark(edit self, line: Int, fault: Fault, message: Str) {
  @problems.push(Problem { line, fault, message })
}

fn Calculation.add_cell(edit self, entry: Entry) {
  position = @cells.size
  @cells.push(Cell {})
  parsed = parse(entry.value) catch mistake {
    return @mark(entry.line, :unreadable, mistake.message)
  }

  var links = Map<Text, Size>()
  for name in parsed.names() {
    links[name] = look_up(@entries, entry, name) catch mistake {
      return @mark(entry.line, :unknown, mistake.message)
    }
  }

  if parsed is :to_hold(volume) {
    if @request is some(first) {
      line = @entries[first.position].line
      return @mark(
        entry.line,
        :repeated,
        "Line {line} already asks for a capacity. Make this one follow it.",
      )
    }

    @request = Request { position, volume }
  }

  @cells[position] = Cell { formula: parsed, links }
}

// A name is looked for in its own section, then as a full name, and then anywhere on the sheet.
fn look_up(entries: [Entry], from: Entry, name: Str) -> Size {
  nearby = entries.find_where(entry => entry.section == from.section and entry.name == name)
  if nearby is some(position) { return position }
  if entries.find_where(entry => entry.full_name() == name) is some(position) { return position }

  first = entries.find_where(entry => entry.name == name)
    else fail Mistake { message: unknown(name) }
  choices = entries.filter(entry => entry.name == name).map(entry => "“{entry.full_name()}”")
  if choices.size > 1 {
    fail Mistake { message: "Say which {name}: {choices.join(" or ")}." }
  }

  first
}

fn unknown(name: Str) -> Text {
  if name.starts_with("clay ") or name is "shrinkage" | "trimming" {
    return "A fired measurement can’t depend on the clay. Shrinkage is allowed for in the wet figures."
  }

  "Nothing on this sheet is called “{name}”."
}

fn Calculation.mark_circles(edit self, needs: [List<Size>]) {
  ordered = Set.of(@order)
  for position in 0..needs.size {
    if ordered.has(position) { continue }
    circle = circle_through(needs, position) else continue
    names = (circle + [position]).map(at => @entries[at].full_name()).join(" → ")
    @mark(
      @entries[position].line,
      :circular,
      "This goes round in a circle: {names}. Give one a size of its own.",
    )
  }
}

// `fitted` is the length to try for the measurement that says "to hold".
pub fn Calculation.answers(self, fitted: Length?) -> Answers {
  var values: List<Quantity?> = List.filled(@cells.size, none)
  var problems = copy @problems
  for position in @order {
    cell = @cells[position]
    values[position] = match cell.formula {
      none => none
      some(:to_hold(_)) => fitted.map(length => Quantity { amount: F64(length), kind: :length })
      some(:sum(steps)) => work_out(steps, name => values[try cell.links.get(name)]) catch mistake {
        problems.push(Problem {
          line: @entries[position].line,
          fault: :unreadable,
          message: mistake.message,
        })

        none
      }
    }
  }

  Answers { values, problems }
}

// The lines of the measurements that the one on `line` names.
pub fn Calculation.sources(self, line: Int) -> List<Int> {
  position = @entries.find_where(entry => entry.line == line) else return []
  @cells[position].links.values().map(at => @entries[at].line)
}

// Whether a line has a made-up name that nothing uses, which is most likely a misspelling.
pub fn Calculation.is_unused(self, line: Int) -> Bool {
  position = @entries.find_where(entry => entry.line == line) else return false
  @entries[position].measure() is none and not @cells.any(cell => cell.links.values().has(position))
}
