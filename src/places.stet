// The places where terms stand in a formula, and putting other terms there.
part proofs/places

import ./formula { Formula, Term }
import ./meaning { World, holds, value, values, population }
import ./substitution { uses_only_outer }
import ./syntax { Filling, filled, filled_term, has, has_no_variables, replaced_at, term_has }

// The way to a place from the top of a formula. It says which part to go into at each binary
// connective, predicate, equation and function, counting from 0.
pub type Route = List<Size>

pub data Place { route: Route, term: Term }

// Returns the places whose terms look as if the side could match them, from left to right. A term
// that holds a quantifier's variable isn't a place. `above` is the route to the formula.
pub fn like(side: Term, formula: Formula, above: [Size] = []) -> List<Place> {
  claim every route: Route {
    if could_match(side, syntax.term_at(formula, route)) { has_route(result, above + route) }
  }

  match formula {
    :truth(_) => []
    :atom(_, arguments) => like_among(side, arguments, above)
    :equation(left, right) => like_among(side, [left, right], above)
    :negation(body) | :quantified(_, _, body) => like(side, body, above)
    :binary(_, left, right) => like(side, left, above + [0]) + like(side, right, above + [1])
  }
}

fn like_among(side: Term, terms: [Term], above: [Size]) -> List<Place> {
  claim every route: Route {
    if could_match(side, syntax.term_among(terms, route)) { has_route(result, above + route) }
  }

  var found = List<Place>()
  for at, term in terms {
    invariant every route: Route {
      if could_match(side, syntax.term_among(terms, route)) and route[0] < at {
        has_route(found, above + route)
      }
    }

    if has_same_head(side, term) and uses_only_outer(term, 0) {
      found.push(Place { route: above + [at], term })
    }

    if term is :apply(_, arguments) { found.append(like_among(side, arguments, above + [at])) }
  }

  found
}

fn has_same_head(first: Term, second: Term) -> Bool {
  claim every filling: Filling {
    if filled_term(first, filling) == filled_term(second, filling) { result }
  }

  match (first, second) {
    (:unknown(_), _) | (_, :unknown(_)) => true
    (:apply(f, _), :apply(g, _)) => f == g
    else => first == second
  }
}

// Returns none if the route leads to no term.
pub fn term_at(formula: Formula, route: [Size]) -> Term? {
  claim result == syntax.term_at(formula, route)

  match formula {
    :truth(_) => none
    :atom(_, arguments) => term_among(arguments, route)
    :equation(left, right) => term_among([left, right], route)
    :negation(body) | :quantified(_, _, body) => term_at(body, route)
    :binary(_, left, right) => match try route.first() {
      0 => term_at(left, route[1..])
      1 => term_at(right, route[1..])
      else => none
    }
  }
}

fn term_among(terms: [Term], route: [Size]) -> Term? {
  claim result == syntax.term_among(terms, route)

  term = try terms.get(try route.first())
  if route.size == 1 { return term }
  :apply(_, arguments) = term else return none
  term_among(arguments, route[1..])
}

// Puts `now` in each of these places. Returns none unless `was` stands in all of them.
pub fn replace_at(formula: Formula, routes: [Route], was: Term, now: Term) -> Formula? {
  claim result == syntax.replaced_at(formula, routes, was, now)

  // Every term is as it was, unless it's in or around one of those places.
  claim every other: Route {
    if result is some(changed) and every route in routes { are_apart(route, other) } {
      syntax.term_at(changed, other) == syntax.term_at(formula, other)
    }
  } by {
    keeps_others(formula, routes, was, now, other)
  }

  // If neither term holds a variable, then none is captured, and none is freed or lost.
  claim every level: Size {
    if result is some(changed) and has_no_variables(was) and has_no_variables(now) {
      has(changed, :bound(level)) == has(formula, :bound(level))
    }
  } by {
    keeps_leaves(formula, routes, was, now, :bound(level))
  }

  var changed = copy formula
  for done, route in routes {
    invariant syntax.replaced_at(changed, routes[done..], was, now)
      == syntax.replaced_at(formula, routes, was, now)

    if term_at(changed, route) != some(was) { return none }
    changed = put(changed, route, now)
  }

  changed
}

// The route has to lead to a term.
fn put(take formula: Formula, route: [Size], take now: Term) -> Formula {
  claim result == syntax.put(old formula, route, old now)

  match take formula {
    :truth(is_true) => :truth(is_true)
    :atom(letter, arguments) => :atom(letter, put_among(arguments, route, now))
    :equation(left, right) => {
      sides = put_among([left, right], route, now)
      :equation(sides[0], sides[1])
    }
    :negation(body) => :negation(put(body, route, now))
    :binary(connective, left, right) => if route[0] == 0 {
      :binary(connective, put(left, route[1..], now), right)
    } else {
      :binary(connective, left, put(right, route[1..], now))
    }
    :quantified(quantifier, variable, body) =>
      :quantified(quantifier, variable, put(body, route, now))
  }
}

fn put_among(take terms: List<Term>, route: [Size], take now: Term) -> List<Term> {
  claim result == syntax.put_among(old terms, route, old now)

  if route.size == 1 {
    terms[route[0]] = now
  } else if edit terms[route[0]] is :apply(_, arguments) {
    arguments = put_among(arguments, route[1..], now)
  }

  terms
}

// Whether the routes part ways, so that neither place is inside the other.
pub spec fn are_apart(first: [Size], second: [Size]) -> Bool {
  decreases first.size

  first.size > 0
    and second.size > 0
    and (first[0] != second[0] or are_apart(first[1..], second[1..]))
}

// Whether there's a term with no variables, which some filling makes the same as the side.
pub spec fn could_match(side: Term, found: Term?) -> Bool {
  found is some(term)
    and has_no_variables(term)
    and any filling: Filling { filled_term(side, filling) == filled_term(term, filling) }
}

pub spec fn has_route(found: [Place], route: [Size]) -> Bool {
  any place in found { place.route == route }
}
