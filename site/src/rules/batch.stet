// The [clay] section of a sheet: what the pots are made of, and how many there are.
import ./clay { Allowance, Clay, Shrinkage, Stock, unnamed_clay, usual_density, usual_trimming }
import ./message { Message }
import ./problem { Fault, Problem, fail_if_any }
import ./settings { Setting }
import ./sheet { Entry }
import ./tokens { tokenize }
import ./units { percent }

pub type PotCount = Int where 1 <= it <= 100_000

pub data Batch { clay: Clay, pots: PotCount }

// Whether a batch is the one that some entries give. A shrinkage that's written down comes before a
// stock clay's, and there has to be one or the other. It spells out each line's name, so that it
// checks the table of settings too.
pub spec fn Batch.is_given_by(self, entries: [Entry]) -> Bool {
  name = setting(entries, "name")?.value else "your clay"
  @has_settings(entries, Stock.named(name)?.shrinkage else 0)
    and @has_drying(entries)
    and match Stock.named(name) {
      some(stock) => @clay.name == stock.title and @clay.density == stock.density
      none =>
        @clay.name == name and @clay.density == 1900 and setting(entries, "shrinkage") is not none
    }
}

spec fn Batch.has_settings(self, entries: [Entry], usual_shrinkage: Int) -> Bool {
  is_share(@clay.shrinkage, setting(entries, "shrinkage"), usual_shrinkage)
    and is_share(@clay.trimming, setting(entries, "trimming"), 250)
    and if setting(entries, "pots") is some(entry) {
      entry.value.to_int() == some(Int(@pots))
    } else {
      @pots == 1
    }
}

spec fn Batch.has_drying(self, entries: [Entry]) -> Bool {
  entry = setting(entries, "leather hard") else return @clay.measured_drying is none
  @clay.measured_drying is some(share) and thousandths(entry) returns given and given == share
}

spec fn setting(entries: [Entry], name: Str) -> Entry? {
  entries.first_where(entry => entry.name == name)
}

pub spec fn without_leather_hard(entries: [Entry]) -> [Entry] {
  entries.filter(entry => entry.name != "leather hard")
}

pub proof fn other_settings_stay(entries: [Entry]) {
  spec others = without_leather_hard(entries)
  claim setting(entries, "name") == setting(others, "name")
  claim setting(entries, "shrinkage") == setting(others, "shrinkage")
  claim setting(entries, "trimming") == setting(others, "trimming")

  if entries.size > 0 { other_settings_stay(entries[1..]) }
}

spec fn is_share(share: Int, written: Entry?, usual: Int) -> Bool {
  entry = written else return share == usual
  thousandths(entry) returns given and given == share
}

// `heading` is the line to mark if the section says too little. A setting has one entry at most,
// since Sheet.read marks a line that repeats one, and leaves it out.
pub fn Batch.new(entries: [Entry], heading: Int) -> Batch {
  claim if succeeds { result.is_given_by(entries) }

  var problems = entries.filter(entry => entry.setting() is none).map(entry => unknown(entry))
  named = entry_of(entries, :name)
  name = named?.value else unnamed_clay
  stock = Stock.named(name)

  shrinkage = unless_marked(edit problems, () => read_shrinkage(entries, stock, heading))
  drying = unless_marked(edit problems, () => read_drying(entries, shrinkage))
  trimming = unless_marked(edit problems, () => read_trimming(entries))
  pots = unless_marked(edit problems, () => read_pots(entries))
  if named is some(entry) and name.is_empty() {
    problems.push(refusal(entry, :missing, "Give the clay a name."))
  }

  fail_if_any(problems)
  clay = Clay {
    name: stock?.title else name,
    shrinkage: shrinkage else panic("a clay with no shrinkage is marked"),
    measured_drying: drying,
    density: stock?.density else usual_density,
    trimming: trimming else usual_trimming,
  }

  Batch { clay, pots: pots else 1 }
}

// A setting with a mistake is marked and has no value, and the others are still read.
fn unless_marked<T: Owned>(edit problems: List<Problem>, read_it: fn() -> T? fails Problem) -> T? {
  read_it() catch problem {
    problems.push(problem)
    none
  }
}

fn entry_of(entries: [Entry], wanted: Setting) -> Entry? {
  entries.first_where(entry => entry.name == wanted.title)
}

fn read_shrinkage(entries: [Entry], stock: Stock?, heading: Int) -> Shrinkage? {
  if entry_of(entries, :shrinkage) is some(entry) {
    return Shrinkage.of(thousandths(entry))
      else fail refusal(entry, :size, "Shrinkage can be from 0% to 30%.")
  }

  if stock is some(known) { return known.shrinkage }
  message =
    Message("Pick one of the page’s clays, or add a line such as “shrinkage = 12%” under [clay].")
  fail Problem { line: entry_of(entries, :name)?.line else heading, fault: :missing, message }
}

// A shrinkage that's marked or missing sets no limit, so that one mistake doesn't mark two lines.
fn read_drying(entries: [Entry], shrinkage: Shrinkage?) -> Shrinkage? {
  entry = try entry_of(entries, :leather_hard)
  limit = if shrinkage is some(known) { " of {percent(known)}" } else { "" }
  words = "Give a percentage, from 0% up to the clay’s shrinkage{limit}."
  share = thousandths(entry) catch _ { fail refusal(entry, :unreadable, words) }
  most = try shrinkage
  if not 0 <= share <= most { fail refusal(entry, :size, words) }
  share
}

fn read_trimming(entries: [Entry]) -> Allowance? {
  entry = try entry_of(entries, :trimming)
  Allowance.of(thousandths(entry))
    else fail refusal(entry, :size, "Trimming can add from 0% to 200%.")
}

fn read_pots(entries: [Entry]) -> PotCount? {
  entry = try entry_of(entries, :pots)
  pot_count(entry.value)
    else fail refusal(entry, :size, "Give a whole number of pots, from 1 to 100000.")
}

fn pot_count(written: Str) -> PotCount? { PotCount.of(try written.to_int()) }

pub fn thousandths(entry: Entry) -> Int {
  found = tokenize(entry.value) catch mistake {
    fail Problem { line: entry.line, fault: :unreadable, message: mistake.message }
  }

  if found is [:number(number)] and number.unit is :percent {
    return (number.count * 10.0).round().to_int_clamped()
  }

  fail refusal(entry, :unreadable, "Write this as a percentage, such as 12%.")
}

fn unknown(entry: Entry) -> Problem {
  refusal(entry, :unknown, "The clay can have a name, shrinkage, leather hard, trimming and pots.")
}

fn refusal(entry: Entry, fault: Fault, words: Str) -> Problem {
  Problem { line: entry.line, fault, message: Message(words) }
}
