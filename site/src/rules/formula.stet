// What's to the right of a measurement's equals sign, such as "rim opening - 2 mm".
import ./quantity { Mistake, Operator, Quantity, Unit, combine }
import ./tokens { Token, tokenize }
import ./units { Volume, liter, ml }

// A sum is kept in postfix order, as a pocket calculator with a stack would take it.
pub type Step = number(Quantity) | name(Text) | operator(Operator)

// `to_hold` stands for whatever length makes the pot hold that much.
pub type Formula = sum(List<Step>) | to_hold(Volume)

pub fn parse(text: Str) -> Formula {
  found = tokenize(text)
  if found.first() is some(:name("to hold")) { return :to_hold(asked_volume(found[1..])) }

  var parser = Parser { tokens: found }
  parser.read_sum() catch TooDeep(_) { fail Mistake("This has too many brackets.") }
  match parser.next() {
    none => :sum(parser.steps)
    some(:close) => fail Mistake("A bracket is closed that was never opened.")
    some(:name(name)) =>
      fail Mistake("“{name}” isn’t a unit. Use mm, cm or in, and start a note with #.")
    some(_) => fail Mistake("A sign is missing here, such as + or *.")
  }
}

fn asked_volume(rest: [Token]) -> Volume {
  if rest is [:number(number)] and number.unit.kind is :volume {
    return number.unit.quantity(number.count).amount.round().to_int(ml, 10_000 * liter)
      else fail Mistake.in_units(
        units => "Ask for something between {units.either("1 ml and 10,000 liters", "0.034 and 338,134 fl oz")}."
      )
  }

  fail Mistake.in_units(
    units => "Follow “to hold” with one amount, such as {units.either("650 ml, 1.2 l or 12 fl oz", "12 fl oz")}."
  )
}

type Parser { tokens: List<Token>, at: Size = 0, steps: List<Step> = [] }

fn Parser.next(self) -> Token? { @tokens.get(@at) }

fn Parser.eat_either(edit self, first: Operator, second: Operator) -> Operator? {
  some(:operator(operator)) = @next() else return none
  if operator != first and operator != second { return none }
  @at += 1
  operator
}

fn Parser.read_sum(edit self) {
  @read_product()
  while @eat_either(:plus, :minus) is some(operator) {
    @read_product()
    @steps.push(:operator(operator))
  }
}

fn Parser.read_product(edit self) {
  @read_operand()
  while @eat_either(:times, :over) is some(operator) {
    @read_operand()
    @steps.push(:operator(operator))
  }
}

fn Parser.read_operand(edit self) {
  max_depth 60

  token = @next() else fail Mistake("This needs a number or a name to finish it.")
  @at += 1
  match token {
    :number(number) if number.unit.kind is :volume => fail Mistake.in_units(
      units => "To ask for a capacity, write a line such as “height = to hold {units.either("650 ml", "22 fl oz")}”."
    )
    :number(number) => @steps.push(:number(number.unit.quantity(number.count)))
    :name(name) => @steps.push(:name(name))
    :operator(:minus) => {
      @read_operand()
      @steps.extend([:number(Unit.bare.quantity(-1.0)), :operator(:times)])
    }
    :open => {
      @read_sum()
      if @next() is not some(:close) { fail Mistake("A bracket is left open.") }
      @at += 1
    }
    :operator(_) | :close => fail Mistake("A number or a name is missing before a sign.")
  }
}

// The names of the measurements that this one depends on.
pub fn Formula.names(self) -> List<Text> {
  :sum(steps) = self else return []
  steps.filter_map(step => if step is :name(name) { some(name) } else { none })
}

// Returns none if a measurement that the sum names has no value yet.
pub fn work_out(steps: [Step], value_of: fn(Str) -> Quantity?) -> Quantity? {
  claim if succeeds and result is none {
    any step in steps { step is :name(name) and value_of(name) is none }
  }

  var stack = List<Quantity>()
  for step in steps {
    match step {
      :number(number) => stack.push(number)
      :name(name) => stack.push(try value_of(name))
      :operator(operator) => {
        (some(right), some(left)) = (stack.pop(), stack.pop()) else panic("a sign has two operands")
        stack.push(combine(left, operator, right))
      }
    }
  }

  some(stack.pop() else panic("a sum has a value"))
}
