// Compares names and sums with a plain model, on generated figures. The model follows each count on
// its own, and writes the figures twice: with names, and with those written out in brackets.
import ./helpers { read_sheet }
import ./quantity { Quantity, Unit }

type Small = Int where 0 <= it <= 3
type Sign = plus | minus

// These work on a stack of figures. A sum takes the top ones, and has a sign between each two.
type Step =
  | count(Small)
  | metres(Small)
  | times_count(Small)
  | times
  | sum(Sign, Sign?)
  | plus_metres(Small)
  | taken_from_ten_metres
  | bracket
  | name

// Any more could overflow the model's numbers.
type Steps = List<Step> where it.size <= 12

data Count { is_in_sum_of_lengths: Bool = false, is_taken_away: Bool = false }

data Figures {
  named: Text,
  written_out: Text,
  times: Int = 1,
  size: Int = 1,  // in metres, squared or cubed
  sides: Int = 0,
  counts: List<Count> = [],
  numbers: Int = 1,  // how many are written
  is_refused: Bool = false,
}

fn count(n: Int) -> Figures {
  Figures { named: "{n}", written_out: "{n}", times: n, counts: [Count {}] }
}

fn metres(n: Int) -> Figures {
  Figures { named: "{n} m", written_out: "{n} m", size: n, sides: 1 }
}

fn product(a: Figures, b: Figures) -> Figures {
  Figures {
    named: "{a.named} x {b.named}",
    written_out: "{a.written_out} x {b.written_out}",
    times: a.times * b.times,
    size: a.size * b.size,
    sides: a.sides + b.sides,
    counts: a.counts + b.counts,
    numbers: a.numbers + b.numbers,
    is_refused: a.is_refused or b.is_refused or a.sides + b.sides > 3,
  }
}

fn bracketed(a: Figures) -> Figures {
  Figures { ..a, named: "({a.named})", written_out: "({a.written_out})" }
}

fn sum(first: Figures, others: [(Sign, Figures)]) -> Figures {
  var whole = copy first, total = first.times * first.size
  for (sign, term) in others {
    symbol = if sign is :minus { "-" } else { "+" }
    whole.named.add(" {symbol} {term.named}")
    whole.written_out.add(" {symbol} {term.written_out}")
    whole.numbers += term.numbers
    whole.is_refused = whole.is_refused or term.is_refused or term.sides != first.sides
    total += term.times * term.size * if sign is :minus { -1 } else { 1 }
    for each_count in term.counts {
      is_taken_away = each_count.is_taken_away or sign is :minus
      whole.counts.push(Count { ..each_count, is_taken_away })
    }
  }

  whole.is_refused = whole.is_refused or first.sides > 1 or total < 0
  if first.sides == 0 { return bracketed(Figures { ..whole, times: total }) }

  for edit each_count in whole.counts { each_count.is_in_sum_of_lengths = true }
  bracketed(Figures { ..whole, times: 1, size: total })
}

// Each name is kept with its `let` line.
data Model { stack: List<Figures> = [], names: List<(Text, Figures)> = [] }

fn Model.pop(edit self) -> Figures { @stack.pop() else metres(2) }

fn Model.follow(edit self, step: Step) {
  top = match step {
    :count(n) => count(n)
    :metres(n) => metres(n)
    :times_count(n) => product(@pop(), count(n))
    :times => product(@pop(), @pop())
    :sum(sign, none) => sum(@pop(), [(sign, @pop())])
    :sum(sign, some(next)) => sum(@pop(), [(sign, @pop()), (next, @pop())])
    :plus_metres(n) => sum(@pop(), [(:plus, metres(n))])
    :taken_from_ten_metres => sum(metres(10), [(:minus, @pop())])
    :bracket => bracketed(@pop())
    :name => {
      figures = @pop()
      name = "N{@names.size}"
      @names.push(("let {name}: {figures.named}", figures))
      Figures { ..bracketed(figures), named: "[{name}]" }
    }
  }

  @stack.push(top)
}

type Use = add | deduct | threshold | repeat

fn Use.sheet(self, figures: Str) -> Text {
  match self {
    :add | :deduct => "{@name} A: {figures}"
    :threshold => "trade A\nthreshold {figures}"
    :repeat => "repeat A: {figures}\nend"
  }
}

// A multiplier and a size, or none if the figures can't be used in this way.
fn Use.expected(self, figures: Figures) -> (Text, Quantity)? {
  is_lone_zero = figures.numbers == 1 and figures.sides == 0 and figures.times == 0
  is_allowed = match self {
    :add => true
    :deduct => figures.counts.all(it => it.is_taken_away or not it.is_in_sum_of_lengths)
    :threshold => figures.counts.is_empty() or is_lone_zero
    :repeat => figures.sides == 0
  }

  if figures.is_refused or not is_allowed { return none }
  if self is :threshold and is_lone_zero { return ("1", try Quantity.read("0", :nr)) }

  units: [Unit; 4] = [:nr, :m, :m2, :m3]
  ("{figures.times}", try Quantity.read("{figures.size}", units[figures.sides]))
}

fn found(text: Str) -> (Text, Quantity)? {
  takeoff = read_sheet("s", text) catch _ { return none }
  match takeoff.entries.first() {
    some(:row(row)) => ("{row.times}", row.size)
    some(:group(group)) => ("{group.times}", Quantity.one())
    none => ("1", takeoff.trades[0].thresholds[0].size)
  }
}

test "figures match the model, with their names or with those written out" (steps: Steps) {
  var model = Model {}
  for step in steps {
    model.follow(step)
    figures = model.stack[model.stack.size - 1]
    lets = model.names.reversed().map(((line, _)) => line).join("\n")
    has_bad_name = model.names.any(((_, given)) => given.is_refused)
    for use in Use.all {
      expected = use.expected(figures)
      expect found(use.sheet(figures.written_out)) == expected
      expect found("{use.sheet(figures.named)}\n{lets}")
        == if has_bad_name { none } else { expected }
    }
  }
}
