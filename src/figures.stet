// Splits the figures on a line into factors, without working anything out.
part of measurement

// These are multiplied together.
pub type Factors = List<Factor> where it.size > 0

pub type Factor = figure(Quantity) | name(Name) | brackets(List<Term>)

// Brackets with no + or - of their own hold a single term, which isn't taken away.
pub data Term { is_taken_away: Bool, factors: Factors }

// A figure's `text`, split after its first number and after the word that follows. Any part may be
// empty, and none has been checked.
data WrittenFigure { text: Str, number: Str, symbol: Str, rest: Str }

const max_bracket_depth = 100

const number_chars = ascii_set("0123456789.,")

// No unit has an x in its name, so the factors need no spaces between them.
fn is_times_sign(c: Char) -> Bool { c is 'x' | 'X' | '*' | '×' }

fn ends_a_figure(c: Char) -> Bool { is_times_sign(c) or c is '(' | ')' | '[' | ']' | '+' | '-' }

pub fn parse_factors(text: Str) -> Factors {
  var input = scan.new(text)
  factors = read_factors(edit input, depth: 0)
  if not input.is_at_end() { fail unexpected(input) }

  factors
}

// The names that the figures use, in order.
pub fn names_in(factors: [Factor]) -> List<Name> {
  var used = List<Name>()
  for factor in factors {
    match factor {
      :figure(_) => {}
      :name(name) => used.push(name)
      :brackets(terms) => for term in terms { used.append(names_in(term.factors)) }
    }
  }

  used
}

// `depth` is how many round brackets are open.
fn read_factors(edit input: Scanner, depth: Int) -> Factors {
  var factors = List<Factor>()
  loop {
    skip_spaces(edit input)
    factors.push(read_factor(edit input, depth))
    skip_spaces(edit input)
    if not (input.peek() is some(c) and is_times_sign(c)) { return factors }
    _ = input.next()
  }
}

fn read_factor(edit input: Scanner, depth: Int) -> Factor {
  if input.eat("(") {
    if depth == max_bracket_depth { fail Mistake.brackets_too_deep }
    return :brackets(read_terms(edit input, depth + 1))
  }

  if input.eat("[") {
    written = input.eat_chars_while(c => c is not '[' | ']')
    if not input.eat("]") { fail Mistake.unpaired_bracket }
    return :name(Name.read(written) else fail Mistake.missing_name)
  }

  :figure(read_figure(edit input))
}

// Reads what's inside round brackets, and the one that closes them.
fn read_terms(edit input: Scanner, depth: Int) -> List<Term> {
  var terms = List<Term>(), is_taken_away = false
  loop {
    terms.push(Term { is_taken_away, factors: read_factors(edit input, depth) })
    if input.eat(")") { return terms }
    is_taken_away = is_at_minus(input)
    if not is_taken_away and input.peek() is not some('+') { fail unexpected(input) }
    _ = input.next()
  }
}

// Without its spaces it may be a hyphen, as in "2-3 m".
// Every run of white space is a single space by the time that a line's figures are read.
fn is_at_minus(input: Scanner) -> Bool {
  input.text_since(0).ends_with(" ") and input.rest.starts_with("- ")
}

fn skip_spaces(edit input: Scanner) { _ = input.eat_chars_while(c => c.is_space()) }

// Plain spaces are the usual ones, and are quicker to drop first.
fn trimmed(text: Str) -> Str { unicode.trim(text.trim()) }

// What's wrong when a factor is followed by something that can't come next.
fn unexpected(input: Scanner) -> Mistake {
  match input.peek() {
    none | some(')' | ']') => :unpaired_bracket
    some('-') if not is_at_minus(input) => :unspaced_minus
    some('+' | '-') => :sum_outside_brackets
    else => :missing_times_sign(input.text)
  }
}

// A drawing gives twelve and a half feet as 12' - 6", so "12 ft - 6 in" could be one figure or two,
// and is refused. That has to look ahead, since outside brackets nothing after a minus is read.
fn read_figure(edit input: Scanner) -> Quantity {
  figure = WrittenFigure.of(scan_figure(edit input))
  whole = figure.whole_quantity()
  if input.rest.strip_prefix("-") is some(after_dash) and figure.is_whole_feet() {
    var ahead = scan.new(after_dash.trim_start())
    next = WrittenFigure.of(scan_figure(edit ahead))
    if next.is_under_twelve_inches() { fail Mistake.dashed_inches(figure.number, next.number) }
  }

  whole
}

fn scan_figure(edit input: Scanner) -> Str {
  // A leading sign is kept with its number, which is then refused for having one.
  start = input.offset()
  _ = input.eat("+") or input.eat("-")
  _ = input.eat_chars_while(c => not ends_a_figure(c))
  trimmed(input.text_since(start))
}

fn WrittenFigure.of(text: Str) -> WrittenFigure {
  number = text[..text.skip(0, number_chars)]
  var input = scan.new(trimmed(text[number.size..]))
  symbol = input.eat_chars_while(c => not c.is_space())
  WrittenFigure { text, number, symbol, rest: trimmed(input.rest) }
}

fn WrittenFigure.is_whole_feet(self) -> Bool {
  @symbol == "ft" and @rest.is_empty() and not @number.has('.')
}

fn WrittenFigure.is_under_twelve_inches(self) -> Bool {
  @symbol == "in"
    and @rest.is_empty()
    and Quantity.read(@number, :inch) is some(length)
    and length.ticks.compare(Unit.ft.ticks()) < 0
}

// Feet and inches are the only numbers that may stand side by side. With any others, as in
// "4 m 3 m", an x was probably left out.
fn WrittenFigure.whole_quantity(self) -> Quantity {
  // Two numbers are only ever added if both are lengths, and none is left unread.
  claim if succeeds and @first_quantity() returns head {
    if @rest.is_empty() {
      result == head
    } else {
      tail = WrittenFigure.of(@rest)
      tail.first_quantity() returns next
        and tail.rest.is_empty()
        and head.kind is :length
        and next.kind is :length
        and result.kind is :length
        and result.ticks.value() == head.ticks.value() + next.ticks.value()
    }
  }

  first = @first_quantity()
  if @rest.is_empty() { return first }

  beside = WrittenFigure.of(@rest)
  second = beside.first_quantity()
  if @symbol != "ft" or beside.symbol != "in" or not beside.rest.is_empty() {
    fail Mistake.missing_times_sign(@text)
  }

  Quantity { kind: :length, ticks: first.ticks.add(second.ticks) }
}

// What the first number comes to in its unit, whatever follows them. With no unit, it's a count.
fn WrittenFigure.first_quantity(self) -> Quantity {
  if @text.is_empty() { fail Mistake.missing_number }
  if @number.is_empty() { fail Mistake.bad_number(@text) }

  unit: Unit = if @symbol.is_empty() {
    :nr
  } else {
    Unit.from_symbol(@symbol) else fail Mistake.unknown_unit(@symbol)
  }

  Quantity.read(@number, unit) else {
    is_fraction = Quantity.read(@number, :m) is not none
    fail if is_fraction { Mistake.fractional_count(@number) } else { Mistake.bad_number(@text) }
  }
}
