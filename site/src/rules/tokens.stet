// Splits a formula into numbers, names and signs.
import scan { Scanner }
import unicode
import ./quantity { Mistake, Operator, Unit }

// A number as it's written. `start` and `end` are where it and its unit are, in bytes.
pub data Number { count: F64, unit: Unit, start: Size, end: Size }

pub type Token = number(Number) | name(Text) | operator(Operator) | open | close

const digits = ascii_set("0123456789")
const decimal_digits = ascii_set("0123456789.,")
pub const letters = ascii_set_where(c => c is 'a'..='z')

const unit_words: List<(Text, Unit)> = [
  ("mm", :mm), ("cm", :cm), ("in", :inch), ("inch", :inch), ("inches", :inch), ("ml", :ml),
  ("l", :liter), ("liter", :liter), ("liters", :liter), ("litre", :liter), ("litres", :liter),
  ("fl oz", :ounce), ("oz", :ounce),
]

table sign(symbol: Char) -> Token? {
  '+'               => :operator(:plus)
  '-' or '−' or '–' => :operator(:minus)
  '*' or '×'        => :operator(:times)
  '/' or '÷'        => :operator(:over)
  '('               => :open
  ')'               => :close
  else              => none
}

// Words that stand together, such as "rim opening", make one name, which is in lower case.
pub fn tokenize(text: Str) -> List<Token> { placed_tokens(text).map(((_, token)) => token) }

// Each token, after the byte at which it starts.
pub fn placed_tokens(text: Str) -> List<(Size, Token)> {
  lowered = text.lower_ascii()
  var input = scan.new(lowered)
  var tokens = List<(Size, Token)>()
  loop {
    _ = input.eat_chars_while(is_gap)
    next = input.peek() else break
    start = input.offset()
    token = read_token(edit input, next)
    if token is :name(word) and tokens.last() is some((first, :name(before))) {
      tokens[tokens.size - 1] = (first, :name("{before} {word}"))
    } else {
      tokens.push((start, token))
    }
  }

  tokens
}

// Text that's pasted from a document often has no-break spaces.
pub fn is_gap(symbol: Char) -> Bool { symbol.is_space() or symbol == '\u{a0}' }

fn is_in_word(symbol: Char) -> Bool {
  if is_gap(symbol) or sign(symbol) is not none { return false }
  symbol is 'a'..='z' | '0'..='9' | '_' or symbol >= 'À'
}

fn read_token(edit input: Scanner, next: Char) -> Token {
  if next.is_digit() or next == '.' { return :number(read_number(edit input)) }
  if sign(next) is some(token) and input.eat("{next}") { return token }

  match input.eat_chars_while(is_in_word) {
    "" => fail Mistake("“{next}” can’t be used in a measurement.")
    "of" | "x" => :operator(:times)
    word => :name(unicode.lower(word))
  }
}

fn read_number(edit input: Scanner) -> Number {
  start = input.offset()
  count = eat_fraction_of_unit(edit input) else read_decimal(edit input)
  unit = eat_unit(edit input) else Unit.bare
  Number { count, unit, start, end: input.offset() }
}

pub fn read_decimal(edit input: Scanner) -> F64 {
  written = input.eat_while(decimal_digits)

  // A comma is a decimal mark, but "1,200" could as well be twelve hundred.
  if written.cut(',').1?.size == 3 {
    fail Mistake("“{written}” could be read two ways. Write it without a comma.")
  }

  match written.replace(",", ".").to_float() {
    some(count) if count.is_finite() => count
    else => fail Mistake("“{written}” isn’t a number.")
  }
}

// Unless a unit follows, the slash is left to mean division.
fn eat_fraction_of_unit(edit input: Scanner) -> F64? {
  var ahead = input
  count = try eat_fraction(edit ahead)
  var after = copy ahead
  if eat_unit(edit after) is none { return none }

  input = ahead
  count
}

// Reads "3/16" or "4 1/2".
pub fn eat_fraction(edit input: Scanner) -> F64? {
  var ahead = input
  var whole = 0.0
  var top = try ahead.eat_while(digits).to_float()
  if ahead.eat(" ") {
    whole = top
    top = try ahead.eat_while(digits).to_float()
  }

  if not ahead.eat("/") { return none }
  bottom = try ahead.eat_while(digits).to_float()
  if bottom == 0.0 { return none }

  input = ahead
  whole + top / bottom
}

fn eat_unit(edit input: Scanner) -> Unit? {
  var ahead = input
  _ = ahead.eat_chars_while(is_gap)
  unit = try eat_unit_here(edit ahead)
  input = ahead
  unit
}

fn eat_unit_here(edit input: Scanner) -> Unit? {
  if input.eat("%") { return :percent }
  if input.eat("\"") or input.eat("”") { return :inch }
  for (word, unit) in unit_words {
    if input.eat_keyword(word, letters) { return unit }
  }

  none
}
