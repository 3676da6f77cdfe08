// Putting terms into formulas, and comparing the results.
//
// Capturing a variable would change what a formula says. So the claims here are about meaning: the
// result says of its terms just what the original said of its variables.
import ./formula { Formula, Term }
import ./meaning { Situation, World, holds, is_within, population, value, values }
import ./syntax

// Returns what the body of an outermost quantifier says about this term.
pub fn instantiate(body: Formula, term: Term) -> Formula {
  claim result == syntax.substituted(body, [term], 0)
  claim every world: World {
    holds(result, world, []) == holds(body, world, [value(term, world, [])])
  }

  terms: List<Term> = [term]
  instance = substitute(body, terms, 0)
  prove every world: World {
    holds(instance, world, []) == holds(body, world, [value(term, world, [])])
  } by {
    prove says_the_same(instance, body, terms, Situation { world, picked: [] }, [])
  }

  instance
}

// The body's first variables are its parameters. This puts the terms in their place, and returns a
// formula that belongs under `depth` quantifiers, whose variables the terms may use.
pub fn substitute(body: Formula, terms: [Term], depth: Size) -> Formula {
  claim result == syntax.substituted(body, terms, depth)
  claim every situation: Situation {
    if situation.picked.size == depth { says_the_same(result, body, terms, situation, []) }
  }

  if not terms.all(term => uses_only_outer(term, depth)) {
    panic("a term has a variable that nothing binds")
  }

  substitute_in_formula(body, terms, depth)
}

// Returns whether the formulas differ only in what their variables are called.
pub fn is_same(first: Formula, second: Formula) -> Bool {
  claim result == syntax.are_alike(first, second)
  claim if result {
    every situation: Situation { agree(first, second, situation) }
  }

  match (first, second) {
    (:negation(a), :negation(b)) => is_same(a, b)
    (:binary(c, a_left, a_right), :binary(d, b_left, b_right)) =>
      c == d and is_same(a_left, b_left) and is_same(a_right, b_right)
    (:quantified(q, _, a), :quantified(r, _, b)) => q == r and is_same(a, b)
    else => first == second
  }
}

// Returns whether all of the term's variables belong to the first `depth` quantifiers.
pub fn uses_only_outer(term: Term, depth: Size) -> Bool {
  claim result == is_within(term, depth)
  claim if depth == 0 { result == syntax.has_no_variables(term) }

  match term {
    :bound(level) => level < depth
    :apply(_, arguments) => arguments.all(argument => uses_only_outer(argument, depth))
    :name(_) | :unknown(_) => true
  }
}

fn substitute_in_formula(body: Formula, terms: [Term], depth: Size) -> Formula {
  proved require every term in terms { is_within(term, depth) }
  claim result == syntax.substituted(body, terms, depth)
  claim every at: Inside {
    if at.situation.picked.size == depth { says_the_same_inside(result, body, terms, at) }
  }

  match body {
    :truth(_) => body
    :atom(letter, arguments) =>
      :atom(letter, arguments.map(argument => substitute_in_term(argument, terms, depth)))
    :equation(left, right) =>
      :equation(substitute_in_term(left, terms, depth), substitute_in_term(right, terms, depth))
    :negation(inner) => :negation(substitute_in_formula(inner, terms, depth))
    :binary(connective, left, right) => :binary(
      connective,
      substitute_in_formula(left, terms, depth),
      substitute_in_formula(right, terms, depth),
    )
    :quantified(quantifier, variable, inner) => {
      substituted = substitute_in_formula(inner, terms, depth)
      prove every at: Inside {
        every one in 0..population(at.situation.world) {
          if at.situation.picked.size == depth {
            says_the_same(substituted, inner, terms, at.situation, at.inner + [one])
          }
        }
      } by {
        if at.situation.picked.size == depth {
          prove says_the_same_inside(substituted, inner, terms, Inside {
            ..at,
            inner: at.inner + [one],
          })
        }
      }

      :quantified(quantifier, variable, substituted)
    }
  }
}

fn substitute_in_term(body: Term, terms: [Term], depth: Size) -> Term {
  proved require every term in terms { is_within(term, depth) }
  claim result == syntax.substituted_term(body, terms, depth)
  claim every at: Inside {
    if at.situation.picked.size == depth {
      value(result, at.situation.world, at.situation.picked + at.inner) == value(
        body,
        at.situation.world,
        values(terms, at.situation.world, at.situation.picked) + at.inner,
      )
    }
  }

  match body {
    :bound(level) => if level < terms.size {
      terms[level]
    } else {
      :bound(level - terms.size + depth)
    }
    :apply(function, arguments) =>
      :apply(function, arguments.map(argument => substitute_in_term(argument, terms, depth)))
    :name(_) | :unknown(_) => body
  }
}

pub spec fn agree(first: Formula, second: Formula, situation: Situation) -> Bool {
  holds(first, situation.world, situation.picked)
    == holds(second, situation.world, situation.picked)
}

// `inner` has what the body's own quantifiers have picked so far.
pub spec fn says_the_same(
  substituted: Formula,
  body: Formula,
  terms: [Term],
  situation: Situation,
  inner: [Int],
) -> Bool {
  holds(substituted, situation.world, situation.picked + inner)
    == holds(body, situation.world, values(terms, situation.world, situation.picked) + inner)
}

spec data Inside { situation: Situation, inner: List<Int> }

spec fn says_the_same_inside(
  substituted: Formula,
  body: Formula,
  terms: [Term],
  at: Inside,
) -> Bool {
  says_the_same(substituted, body, terms, at.situation, at.inner)
}
