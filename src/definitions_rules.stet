// What names mean, for the claims in definitions.stet. None of this is built.
part of definitions

spec fn definitions_on(line: Line) -> [Definition] {
  if line.keyword == "let" and statement.read_definition(line) returns definition {
    [definition]
  } else {
    []
  }
}

spec fn has_readable_lets(lines: [Line]) -> Bool {
  every line in lines {
    line.keyword != "let" or statement.read_definition(line) returns _
  }
}

spec fn definitions_in(lines: [Line]) -> [Definition] {
  lines.flat_map(line => definitions_on(line))
}

// The name stands for just what its own figures come to.
spec fn is_kept(definition: Definition, lets: LetValues) -> Bool {
  lets.get(definition.name.key) is some(value)
    and value.meaning() == meaning_of(definition.figures, lets)
}

spec fn are_distinct(definitions: [Definition]) -> Bool {
  every at in 0..definitions.size {
    every earlier in 0..at { definitions[earlier].name.key != definitions[at].name.key }
  }
}

// How many pairs of round brackets there are, which shows that the recursion below ends.
spec fn pairs_in(factors: [Factor]) -> Int {
  claim result >= 0

  factors.sum(factor => pairs_of(factor))
}

spec fn pairs_of(factor: Factor) -> Int {
  claim result >= 0

  if factor is :brackets(terms) { 1 + terms.sum(term => pairs_in(term.factors)) } else { 0 }
}

// `long` is `short` with any of its names written out in round brackets, and so on within those.
spec fn writes_out(long: [Factor], short: [Factor], definitions: [Definition]) -> Bool {
  decreases (pairs_in(long), 1)

  long.size == short.size
    and every at, factor in long { factor_writes_out(factor, short[at], definitions) }
}

spec fn factor_writes_out(long: Factor, short: Factor, definitions: [Definition]) -> Bool {
  decreases (pairs_of(long), 0)

  :brackets(terms) = long else return long == short
  match short {
    :figure(_) => false
    :name(name) => terms.size == 1 and every term in terms {
      not term.is_taken_away and any given in definitions {
        given.name.key == name.key and writes_out(term.factors, given.figures, definitions)
      }
    }
    :brackets(short_terms) => terms.size == short_terms.size and every at, term in terms {
      term.is_taken_away == short_terms[at].is_taken_away
        and writes_out(term.factors, short_terms[at].factors, definitions)
    }
  }
}

// A name gives just what its figures would, written out in round brackets in its place. The meaning
// is all that a row, a repeat or a threshold goes by, both to accept figures and to bill them.
pub proof fn a_name_is_its_figures(long: [Factor], short: [Factor], definitions: [Definition]) {
  require writes_out(long, short, definitions)
  claim if evaluate(definitions) returns lets { meaning_of(long, lets) == meaning_of(short, lets) }

  if evaluate(definitions) returns lets { factors_mean_the_same(long, short, definitions, lets) }
}

proof fn factors_mean_the_same(
  long: [Factor],
  short: [Factor],
  given: [Definition],
  lets: LetValues,
) {
  require writes_out(long, short, given), every definition in given { is_kept(definition, lets) }
  decreases (pairs_in(long), 1)
  claim meaning_of(long, lets) == meaning_of(short, lets)

  prove every at in 0..long.size { long[at].meaning(lets) == short[at].meaning(lets) } by {
    factor_means_the_same(long[at], short[at], given, lets)
  }
}

proof fn factor_means_the_same(long: Factor, short: Factor, given: [Definition], lets: LetValues) {
  require factor_writes_out(long, short, given)
  require every definition in given { is_kept(definition, lets) }
  decreases (pairs_of(long), 0)
  claim long.meaning(lets) == short.meaning(lets)

  :brackets(terms) = long else return
  match short {
    :figure(_) => {}
    :name(_) => {
      prove every definition in given {
        if writes_out(terms[0].factors, definition.figures, given) {
          meaning_of(terms[0].factors, lets) == meaning_of(definition.figures, lets)
        }
      } by {
        if writes_out(terms[0].factors, definition.figures, given) {
          factors_mean_the_same(terms[0].factors, definition.figures, given, lets)
        }
      }
    }
    :brackets(short_terms) => {
      prove every at in 0..terms.size {
        terms[at].meaning(lets) == short_terms[at].meaning(lets)
      } by {
        factors_mean_the_same(terms[at].factors, short_terms[at].factors, given, lets)
      }
    }
  }
}
