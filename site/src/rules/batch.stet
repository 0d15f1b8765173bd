// The [clay] section of a sheet: what the pots are made of, and how many there are.
import ./clay { Allowance, Clay, Shrinkage, Stock }
import ./message { Message }
import ./problem { Fault, Problem, fail_if_any }
import ./sheet { Entry }
import ./tokens { tokenize }
import ./units { percent }

pub type PotCount = Int where 1 <= it <= 100_000

pub data Batch { clay: Clay, pots: PotCount = 1 }

pub table Setting | title: Str     | example: Str  | meaning: Str {
  name            | "name"         | "Harbor Buff" | "One of the page’s clays, or your own if you give its shrinkage."
  shrinkage       | "shrinkage"    | "12%"         | "How much of its wet length the clay has lost once it’s fired."
  leather_hard    | "leather hard" | "5%"          | "How much of its wet length the clay has lost by trimming time, up to its shrinkage. It’s 40% of that unless you say."
  trimming        | "trimming"     | "25%"         | "Clay added to each ball for trimming. It’s 25% unless you say."
  pots            | "pots"         | "12"          | "How many pots are in the order."
}

pub fn Setting.named(name: Str) -> Setting? { Setting.all.first_where(it => it.title == name) }

// Whether a batch is the one that some entries give. A shrinkage that's written down comes before a
// stock clay's, and there has to be one or the other.
pub spec fn Batch.is_given_by(self, entries: [Entry]) -> Bool {
  name = entries.first_where(entry => entry.name == "name")?.value else "your clay"
  @has_settings(entries, Stock.named(name)?.shrinkage else 0)
    and @has_drying(entries)
    and match Stock.named(name) {
      some(stock) => @clay.name == stock.title and @clay.density == stock.density
      none =>
        @clay.name == name and @clay.density == 1900 and setting(entries, "shrinkage") is not none
    }
}

spec fn Batch.has_settings(self, entries: [Entry], usual_shrinkage: Int) -> Bool {
  is_share(@clay.shrinkage, setting(entries, "shrinkage"), usual_shrinkage)
    and is_share(@clay.trimming, setting(entries, "trimming"), 250)
    and if setting(entries, "pots") is some(entry) {
      entry.value.to_int() == some(Int(@pots))
    } else {
      @pots == 1
    }
}

spec fn Batch.has_drying(self, entries: [Entry]) -> Bool {
  entry = setting(entries, "leather hard") else return @clay.measured_drying is none
  @clay.measured_drying is some(share) and thousandths(entry) returns given and given == share
}

spec fn setting(entries: [Entry], name: Str) -> Entry? {
  entries.last_where(entry => entry.name == name)
}

pub spec fn without_leather_hard(entries: [Entry]) -> [Entry] {
  entries.filter(entry => entry.name != "leather hard")
}

pub proof fn other_settings_stay(entries: [Entry]) {
  spec others = without_leather_hard(entries)
  claim entries.first_where(entry => entry.name == "name")
    == others.first_where(entry => entry.name == "name")
  claim setting(entries, "shrinkage") == setting(others, "shrinkage")
  claim setting(entries, "trimming") == setting(others, "trimming")

  if entries.size > 0 { other_settings_stay(entries[1..]) }
}

spec fn is_share(share: Int, written: Entry?, usual: Int) -> Bool {
  entry = written else return share == usual
  thousandths(entry) returns given and given == share
}

// `heading` is the line to mark if the section says too little.
pub fn Batch.new(entries: [Entry], heading: Int) -> Batch {
  claim if succeeds { result.is_given_by(entries) }

  name = entries.first_where(entry => entry.name == "name")
  var batch = Batch { clay: Clay { name: name?.value else "your clay", shrinkage: 0 } }
  var problems = List<Problem>()
  if Stock.named(batch.clay.name) is some(stock) {
    batch.clay = batch.clay.swapped_for(stock)
  } else if not entries.any(entry => entry.name == "shrinkage") {
    message =
      Message("Pick one of the page’s clays, or add a line such as “shrinkage = 12%” under [clay].")
    problems.push(Problem { line: name?.line else heading, fault: :missing, message })
  }

  spec start = batch.clay
  for at, entry in entries {
    invariant if problems.is_empty() { batch.has_settings(entries[..at], start.shrinkage) }

    batch.apply(entry) catch problem { problems.push(problem) }
  }

  if entries.last_where(entry => entry.name == "leather hard") is some(measured) {
    has_shrinkage = match entries.last_where(entry => entry.name == "shrinkage") {
      some(written) => not problems.any(problem => problem.line == written.line)
      none => Stock.named(batch.clay.name) is not none
    }

    batch.apply_drying(measured, has_shrinkage) catch problem { problems.push(problem) }
  }

  fail_if_any(problems)
  batch
}

fn Batch.apply(edit self, entry: Entry) {
  named = Setting.named(entry.name) else fail refusal(
    entry,
    :unknown,
    "The clay can have a name, shrinkage, leather hard, trimming and pots.",
  )
  match named {
    :name => if entry.value.is_empty() { fail refusal(entry, :missing, "Give the clay a name.") }
    :shrinkage => @clay.shrinkage = Shrinkage.of(thousandths(entry))
      else fail refusal(entry, :size, "Shrinkage can be from 0% to 30%.")
    :leather_hard => return  // It waits for the shrinkage, which may be on a later line.
    :trimming => @clay.trimming = Allowance.of(thousandths(entry))
      else fail refusal(entry, :size, "Trimming can add from 0% to 200%.")
    :pots => @pots = pot_count(entry.value)
      else fail refusal(entry, :size, "Give a whole number of pots, from 1 to 100000.")
  }
}

// A shrinkage that's marked or missing sets no limit, so that one mistake doesn't mark two lines.
fn Batch.apply_drying(edit self, entry: Entry, has_shrinkage: Bool) {
  limit = if has_shrinkage { " of {percent(@clay.shrinkage)}" } else { "" }
  words = "Give a percentage, from 0% up to the clay’s shrinkage{limit}."
  share = thousandths(entry) catch _ { fail refusal(entry, :unreadable, words) }
  if 0 <= share <= @clay.shrinkage {
    @clay.measured_drying = share
  } else if has_shrinkage {
    fail refusal(entry, :size, words)
  }
}

fn pot_count(written: Str) -> PotCount? { PotCount.of(try written.to_int()) }

pub fn thousandths(entry: Entry) -> Int {
  found = tokenize(entry.value) catch mistake {
    fail Problem { line: entry.line, fault: :unreadable, message: mistake.message }
  }

  if found is [:number(number)] and number.unit is :percent {
    return (number.count * 10.0).round().to_int_clamped()
  }

  fail refusal(entry, :unreadable, "Write this as a percentage, such as 12%.")
}

fn refusal(entry: Entry, fault: Fault, words: Str) -> Problem {
  Problem { line: entry.line, fault, message: Message(words) }
}
