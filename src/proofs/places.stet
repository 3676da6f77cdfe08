// Lemmas on what stays the same when one term is put in another's place.
part of places

proof fn terms_keep_values(
  terms: [Term],
  route: [Size],
  was: Term,
  now: Term,
  world: World,
  picked: [Int],
) {
  require syntax.term_among(terms, route) == some(was)
  require value(was, world, picked) == value(now, world, picked)
  decreases route.size
  claim values(syntax.put_among(terms, route, now), world, picked) == values(terms, world, picked)

  if route.size > 1 and terms[route[0]] is :apply(_, arguments) {
    terms_keep_values(arguments, route[1..], was, now, world, picked)
  }
}

proof fn formula_keeps_meaning(
  formula: Formula,
  route: [Size],
  was: Term,
  now: Term,
  world: World,
  picked: [Int],
) {
  require syntax.term_at(formula, route) == some(was)
  require meaning.is_within(was, 0), meaning.is_within(now, 0)
  require value(was, world, []) == value(now, world, [])
  claim holds(syntax.put(formula, route, now), world, picked) == holds(formula, world, picked)

  // Neither term has a variable, so they're the same thing under any quantifiers.
  meaning.ignores_inner_variables(was, world, [], picked)
  meaning.ignores_inner_variables(now, world, [], picked)

  match formula {
    :truth(_) => {}
    :atom(_, arguments) => terms_keep_values(arguments, route, was, now, world, picked)
    :equation(left, right) => terms_keep_values([left, right], route, was, now, world, picked)
    :negation(body) => formula_keeps_meaning(body, route, was, now, world, picked)
    :binary(_, left, right) => if route[0] == 0 {
      formula_keeps_meaning(left, route[1..], was, now, world, picked)
    } else {
      formula_keeps_meaning(right, route[1..], was, now, world, picked)
    }
    :quantified(_, _, body) => prove every one in 0..population(world) {
      holds(syntax.put(body, route, now), world, picked + [one])
        == holds(body, world, picked + [one])
    } by {
      formula_keeps_meaning(body, route, was, now, world, picked + [one])
    }
  }
}

// Where the two terms are the same thing, the formula says what it did.
pub proof fn keeps_meaning(formula: Formula, routes: [Route], was: Term, now: Term, world: World) {
  require meaning.is_within(was, 0), meaning.is_within(now, 0)
  decreases routes.size
  claim if replaced_at(formula, routes, was, now) is some(changed)
      and value(was, world, []) == value(now, world, []) {
    holds(changed, world, []) == holds(formula, world, [])
  }

  if routes.size > 0
      and syntax.term_at(formula, routes[0]) == some(was)
      and value(was, world, []) == value(now, world, []) {
    formula_keeps_meaning(formula, routes[0], was, now, world, [])
    keeps_meaning(syntax.put(formula, routes[0], now), routes[1..], was, now, world)
  }
}

spec fn any_has(terms: [Term], leaf: Term) -> Bool {
  any term in terms { term_has(term, leaf) }
}

proof fn terms_keep_leaves(terms: [Term], route: [Size], was: Term, now: Term, leaf: Term) {
  require syntax.term_among(terms, route) == some(was), not term_has(now, leaf)
  decreases route.size
  claim if any_has(syntax.put_among(terms, route, now), leaf) { any_has(terms, leaf) }
  claim if any_has(terms, leaf) and not term_has(was, leaf) {
    any_has(syntax.put_among(terms, route, now), leaf)
  }

  if route.size > 1 and terms[route[0]] is :apply(_, arguments) {
    terms_keep_leaves(arguments, route[1..], was, now, leaf)
  }
}

proof fn formula_keeps_leaves(formula: Formula, route: [Size], was: Term, now: Term, leaf: Term) {
  require syntax.term_at(formula, route) == some(was), not term_has(now, leaf)
  claim if has(syntax.put(formula, route, now), leaf) { has(formula, leaf) }
  claim if has(formula, leaf) and not term_has(was, leaf) {
    has(syntax.put(formula, route, now), leaf)
  }

  match formula {
    :truth(_) => {}
    :atom(_, arguments) => terms_keep_leaves(arguments, route, was, now, leaf)
    :equation(left, right) => terms_keep_leaves([left, right], route, was, now, leaf)
    :negation(body) | :quantified(_, _, body) => formula_keeps_leaves(body, route, was, now, leaf)
    :binary(_, left, right) => if route[0] == 0 {
      formula_keeps_leaves(left, route[1..], was, now, leaf)
    } else {
      formula_keeps_leaves(right, route[1..], was, now, leaf)
    }
  }
}

// A variable, name or unknown can only come with the new term, or go with the old one.
pub proof fn keeps_leaves(formula: Formula, routes: [Route], was: Term, now: Term, leaf: Term) {
  decreases routes.size
  claim if replaced_at(formula, routes, was, now) is some(changed) and not term_has(now, leaf) {
    (has(formula, leaf) or not has(changed, leaf))
      and (has(changed, leaf) or term_has(was, leaf) or not has(formula, leaf))
  }

  if routes.size > 0
      and syntax.term_at(formula, routes[0]) == some(was)
      and not term_has(now, leaf) {
    formula_keeps_leaves(formula, routes[0], was, now, leaf)
    keeps_leaves(syntax.put(formula, routes[0], now), routes[1..], was, now, leaf)
  }
}

proof fn terms_keep_others(terms: [Term], route: [Size], now: Term, other: [Size]) {
  require are_apart(route, other)
  decreases route.size
  claim syntax.term_among(syntax.put_among(terms, route, now), other)
    == syntax.term_among(terms, other)

  if route[0] == other[0] and route[0] < terms.size and terms[route[0]] is :apply(_, arguments) {
    terms_keep_others(arguments, route[1..], now, other[1..])
  }
}

proof fn formula_keeps_others(formula: Formula, route: [Size], now: Term, other: [Size]) {
  require are_apart(route, other), syntax.term_at(formula, route) is not none
  claim syntax.term_at(syntax.put(formula, route, now), other) == syntax.term_at(formula, other)

  match formula {
    :truth(_) | :equation(_, _) => {}
    :atom(_, arguments) => terms_keep_others(arguments, route, now, other)
    :negation(body) | :quantified(_, _, body) => formula_keeps_others(body, route, now, other)
    :binary(_, left, right) => if route[0] == other[0] {
      if route[0] == 0 {
        formula_keeps_others(left, route[1..], now, other[1..])
      } else {
        formula_keeps_others(right, route[1..], now, other[1..])
      }
    }
  }
}

proof fn keeps_others(formula: Formula, routes: [Route], was: Term, now: Term, other: [Size]) {
  decreases routes.size
  claim if replaced_at(formula, routes, was, now) is some(changed)
      and every route in routes { are_apart(route, other) } {
    syntax.term_at(changed, other) == syntax.term_at(formula, other)
  }

  if routes.size > 0
      and are_apart(routes[0], other)
      and syntax.term_at(formula, routes[0]) == some(was) {
    formula_keeps_others(formula, routes[0], now, other)
    keeps_others(syntax.put(formula, routes[0], now), routes[1..], was, now, other)
  }
}

spec fn filled_terms(terms: [Term], filling: Filling) -> [Term] {
  terms.map(term => filled_term(term, filling))
}

proof fn terms_keep_places(terms: [Term], route: [Size], was: Term, now: Term, filling: Filling) {
  require syntax.term_among(terms, route) == some(was)
  decreases route.size
  claim syntax.term_among(filled_terms(terms, filling), route) == some(filled_term(was, filling))
  claim filled_terms(syntax.put_among(terms, route, now), filling)
    == syntax.put_among(filled_terms(terms, filling), route, filled_term(now, filling))

  if route.size > 1 and terms[route[0]] is :apply(_, arguments) {
    terms_keep_places(arguments, route[1..], was, now, filling)
  }
}

pub proof fn formula_keeps_place(
  formula: Formula,
  route: [Size],
  was: Term,
  now: Term,
  filling: Filling,
) {
  require syntax.term_at(formula, route) == some(was)
  claim syntax.term_at(filled(formula, filling), route) == some(filled_term(was, filling))
  claim filled(syntax.put(formula, route, now), filling)
    == syntax.put(filled(formula, filling), route, filled_term(now, filling))

  match formula {
    :truth(_) => {}
    :atom(_, arguments) => terms_keep_places(arguments, route, was, now, filling)
    :equation(left, right) => terms_keep_places([left, right], route, was, now, filling)
    :negation(body) | :quantified(_, _, body) => formula_keeps_place(body, route, was, now, filling)
    :binary(_, left, right) => if route[0] == 0 {
      formula_keeps_place(left, route[1..], was, now, filling)
    } else {
      formula_keeps_place(right, route[1..], was, now, filling)
    }
  }
}

// It comes to the same whether unknowns are filled in before or after.
pub proof fn survives_filling(
  formula: Formula,
  routes: [Route],
  was: Term,
  now: Term,
  filling: Filling,
) {
  decreases routes.size
  claim if replaced_at(formula, routes, was, now) is some(changed) {
    replaced_at(
      filled(formula, filling),
      routes,
      filled_term(was, filling),
      filled_term(now, filling),
    ) == some(filled(changed, filling))
  }

  if routes.size > 0 and syntax.term_at(formula, routes[0]) == some(was) {
    formula_keeps_place(formula, routes[0], was, now, filling)
    survives_filling(syntax.put(formula, routes[0], now), routes[1..], was, now, filling)
  }
}
