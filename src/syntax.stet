// How formulas are written, as opposed to what they mean. The claims about unknowns and scope are
// stated in these terms, which call none of the program's code. None of this runs.
part proofs/syntax

import ./formula { Formula, Sequent, Term }
import ./instances { Constant, Definition, Instance, Renaming }
import ./places { Route }

// Whether this variable, name or unknown is in the term.
pub spec fn term_has(term: Term, leaf: Term) -> Bool {
  match term {
    :apply(_, arguments) => any argument in arguments { term_has(argument, leaf) }
    :bound(_) | :name(_) | :unknown(_) => term == leaf
  }
}

pub spec fn has(formula: Formula, leaf: Term) -> Bool {
  match formula {
    :truth(_) => false
    :atom(_, arguments) => any argument in arguments { term_has(argument, leaf) }
    :equation(left, right) => term_has(left, leaf) or term_has(right, leaf)
    :negation(body) | :quantified(_, _, body) => has(body, leaf)
    :binary(_, left, right) => has(left, leaf) or has(right, leaf)
  }
}

pub spec fn has_letter(formula: Formula, letter: Text, arity: Size) -> Bool {
  match formula {
    :truth(_) | :equation(_, _) => false
    :atom(own, arguments) => own == letter and arguments.size == arity
    :negation(body) | :quantified(_, _, body) => has_letter(body, letter, arity)
    :binary(_, left, right) => has_letter(left, letter, arity) or has_letter(right, letter, arity)
  }
}

pub spec fn sequent_has(sequent: Sequent, leaf: Term) -> Bool {
  has(sequent.conclusion, leaf) or any formula in sequent.assumptions { has(formula, leaf) }
}

pub spec fn has_no_unknowns(sequent: Sequent) -> Bool {
  every number: Size { not sequent_has(sequent, :unknown(number)) }
}

pub spec fn instance_has(instance: Instance, leaf: Term) -> Bool {
  (any definition in instance.definitions { has(definition.body, leaf) })
    or any constant in instance.constants { term_has(constant.term, leaf) }
}

// Whether the instance is the earlier one, with more definitions of letters that the formula lacks.
pub spec fn adds_other_letters(instance: Instance, earlier: Instance, formula: Formula) -> Bool {
  instance.constants == earlier.constants
    and instance.functions == earlier.functions
    and earlier.definitions.is_prefix_of(instance.definitions)
    and every at in earlier.definitions.size..instance.definitions.size {
      not has_letter(formula, instance.definitions[at].letter, instance.definitions[at].arity)
    }
}

// Whether the leaf is a constant that the instance has a term for.
pub spec fn replaces(instance: Instance, leaf: Term) -> Bool {
  leaf is :name(name) and any constant in instance.constants { constant.name == name }
}

// Whether the formulas differ only in what their variables are called.
pub spec fn are_alike(first: Formula, second: Formula) -> Bool {
  match first {
    :truth(_) | :atom(_, _) | :equation(_, _) => first == second
    :negation(a) => second is :negation(b) and are_alike(a, b)
    :binary(c, a_left, a_right) => second is :binary(d, b_left, b_right)
      and c == d
      and are_alike(a_left, b_left)
      and are_alike(a_right, b_right)
    :quantified(q, _, a) => second is :quantified(r, _, b) and q == r and are_alike(a, b)
  }
}

// The first variables are replaced by the terms, and the others are numbered from `depth`.
pub spec fn substituted_term(body: Term, terms: [Term], depth: Size) -> Term {
  match body {
    :bound(level) => if level < terms.size {
      terms[level]
    } else {
      :bound(as_level(level - terms.size + depth))
    }
    :apply(function, arguments) =>
      :apply(function, arguments.map(argument => substituted_term(argument, terms, depth)))
    :name(_) | :unknown(_) => body
  }
}

// No formula is deep enough to need the 0.
spec fn as_level(number: Int) -> Size { Size.of(number) else 0 }

pub spec fn substituted(body: Formula, terms: [Term], depth: Size) -> Formula {
  match body {
    :truth(_) => body
    :atom(letter, arguments) =>
      :atom(letter, arguments.map(argument => substituted_term(argument, terms, depth)))
    :equation(left, right) =>
      :equation(substituted_term(left, terms, depth), substituted_term(right, terms, depth))
    :negation(inner) => :negation(substituted(inner, terms, depth))
    :binary(connective, left, right) =>
      :binary(connective, substituted(left, terms, depth), substituted(right, terms, depth))
    :quantified(quantifier, variable, inner) =>
      :quantified(quantifier, variable, substituted(inner, terms, depth))
  }
}

// Whether the term holds no quantifier's variable.
pub spec fn has_no_variables(term: Term) -> Bool {
  every level: Size { not term_has(term, :bound(level)) }
}

// The term that the route leads to.
pub spec fn term_at(formula: Formula, route: [Size]) -> Term? {
  match formula {
    :truth(_) => none
    :atom(_, arguments) => term_among(arguments, route)
    :equation(left, right) => term_among([left, right], route)
    :negation(body) | :quantified(_, _, body) => term_at(body, route)
    :binary(_, left, right) => if route.size == 0 or route[0] > 1 {
      none
    } else if route[0] == 0 {
      term_at(left, route[1..])
    } else {
      term_at(right, route[1..])
    }
  }
}

pub spec fn term_among(terms: [Term], route: [Size]) -> Term? {
  decreases route.size

  if route.size == 0 or route[0] >= terms.size { return none }
  if route.size == 1 { return terms[route[0]] }
  if terms[route[0]] is :apply(_, arguments) { term_among(arguments, route[1..]) } else { none }
}

// The formula with this term where the route leads, and all else as it was.
pub spec fn put(formula: Formula, route: [Size], now: Term) -> Formula {
  match formula {
    :truth(_) => formula
    :atom(letter, arguments) => :atom(letter, put_among(arguments, route, now))
    :equation(left, right) => {
      sides = put_among([left, right], route, now)
      :equation(sides[0], sides[1])
    }
    :negation(body) => :negation(put(body, route, now))
    :binary(connective, left, right) => if route.size == 0 {
      formula
    } else if route[0] == 0 {
      :binary(connective, put(left, route[1..], now), right)
    } else {
      :binary(connective, left, put(right, route[1..], now))
    }
    :quantified(quantifier, variable, body) =>
      :quantified(quantifier, variable, put(body, route, now))
  }
}

pub spec fn put_among(terms: [Term], route: [Size], now: Term) -> [Term] {
  decreases route.size
  claim result.size == terms.size

  if route.size == 0 or route[0] >= terms.size { return terms }
  if route.size == 1 { return terms.with_item_at(route[0], now) }
  :apply(function, arguments) = terms[route[0]] else return terms
  terms.with_item_at(route[0], :apply(function, put_among(arguments, route[1..], now)))
}

// The formula with `now` in place of `was` at each route, or none if `was` isn't there.
pub spec fn replaced_at(formula: Formula, routes: [Route], was: Term, now: Term) -> Formula? {
  decreases routes.size

  if routes.size == 0 { return formula }
  if term_at(formula, routes[0]) != some(was) { return none }
  replaced_at(put(formula, routes[0], now), routes[1..], was, now)
}

pub spec fn function_for(letter: Text, arity: Int, functions: [Renaming]) -> Text {
  if functions.first_where(own => own.letter == letter and own.arity == arity) is some(renaming) {
    renaming.stands_for
  } else {
    letter
  }
}

pub spec fn applied_to_term(instance: Instance, term: Term) -> Term {
  match term {
    :name(name) => if instance.constants.first_where(own => own.name == name) is some(constant) {
      constant.term
    } else {
      term
    }
    :apply(function, arguments) => :apply(
      function_for(function, arguments.size, instance.functions),
      arguments.map(argument => applied_to_term(instance, argument)),
    )
    :bound(_) | :unknown(_) => term
  }
}

// The formula with the instance's formulas for its letters, and terms for its constants.
pub spec fn applied(instance: Instance, formula: Formula, depth: Size) -> Formula {
  match formula {
    :truth(_) => formula
    :atom(letter, arguments) => {
      terms = arguments.map(argument => applied_to_term(instance, argument))
      if instance.definitions.first_where(
        own => own.letter == letter and own.arity == arguments.size
      ) is some(definition) {
        substituted(definition.body, terms, depth)
      } else {
        :atom(letter, terms)
      }
    }
    :equation(left, right) =>
      :equation(applied_to_term(instance, left), applied_to_term(instance, right))
    :negation(body) => :negation(applied(instance, body, depth))
    :binary(connective, left, right) =>
      :binary(connective, applied(instance, left, depth), applied(instance, right, depth))
    :quantified(quantifier, variable, body) =>
      :quantified(quantifier, variable, applied(instance, body, as_level(depth + 1)))
  }
}

// A term for each of ?1, ?2 and so on. Any later unknown stands for itself.
pub spec data Filling { terms: List<Term> }

pub spec fn term_for(number: Size, filling: Filling) -> Term {
  if 1 <= number <= filling.terms.size { filling.terms[number - 1] } else { :unknown(number) }
}

// Whether none of its terms has a variable, which a quantifier would capture.
pub spec fn is_closed(filling: Filling) -> Bool {
  every number: Size {
    every level: Size { not term_has(term_for(number, filling), :bound(level)) }
  }
}

pub spec fn filled_term(term: Term, filling: Filling) -> Term {
  match term {
    :unknown(number) => term_for(number, filling)
    :apply(function, arguments) =>
      :apply(function, arguments.map(argument => filled_term(argument, filling)))
    :bound(_) | :name(_) => term
  }
}

// Whether the later filling can be had by filling in what the earlier one left unknown.
pub spec fn refines(later: Filling, earlier: Filling) -> Bool {
  every number: Size {
    filled_term(term_for(number, earlier), later) == term_for(number, later)
  }
}

pub spec fn filled(formula: Formula, filling: Filling) -> Formula {
  match formula {
    :truth(_) => formula
    :atom(letter, arguments) =>
      :atom(letter, arguments.map(argument => filled_term(argument, filling)))
    :equation(left, right) => :equation(filled_term(left, filling), filled_term(right, filling))
    :negation(body) => :negation(filled(body, filling))
    :binary(connective, left, right) =>
      :binary(connective, filled(left, filling), filled(right, filling))
    :quantified(quantifier, variable, body) =>
      :quantified(quantifier, variable, filled(body, filling))
  }
}

pub spec fn filled_all(formulas: [Formula], filling: Filling) -> [Formula] {
  formulas.map(formula => filled(formula, filling))
}

pub spec fn filled_instance(instance: Instance, filling: Filling) -> Instance {
  Instance {
    definitions: instance.definitions.map(own => Definition {
      ..own,
      body: filled(own.body, filling),
    }),
    constants: instance.constants.map(own => Constant {
      ..own,
      term: filled_term(own.term, filling),
    }),
    functions: instance.functions,
  }
}

// Whether the filling makes the two formulas alike.
pub spec fn unifies(filling: Filling, first: Formula, second: Formula) -> Bool {
  are_alike(filled(first, filling), filled(second, filling))
}
