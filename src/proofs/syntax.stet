// Lemmas on where the leaves of a formula come from, and on what survives filling in its unknowns.
part of syntax

// Filling in adds just the leaves of the terms that it puts in.
pub proof fn leaves_of_filled_term(term: Term, filling: Filling, leaf: Term) {
  about term_has(filled_term(term, filling), leaf)
  claim term_has(filled_term(term, filling), leaf)
    == ((term_has(term, leaf) and leaf is not :unknown(_)) or any number: Size {
      term_has(term, :unknown(number)) and term_has(term_for(number, filling), leaf)
    })

  if term is :apply(_, arguments) {
    prove every argument in arguments {
      term_has(filled_term(argument, filling), leaf)
        == ((term_has(argument, leaf) and leaf is not :unknown(_)) or any number: Size {
          term_has(argument, :unknown(number)) and term_has(term_for(number, filling), leaf)
        })
    } by {
      leaves_of_filled_term(argument, filling, leaf)
    }
  }
}

pub proof fn leaves_of_filled(formula: Formula, filling: Filling, leaf: Term) {
  about has(filled(formula, filling), leaf)
  claim if has(filled(formula, filling), leaf) {
    (has(formula, leaf) and leaf is not :unknown(_)) or any number: Size {
      has(formula, :unknown(number)) and term_has(term_for(number, filling), leaf)
    }
  }
}

pub proof fn gains_no_variables(term: Term, filling: Filling) {
  require is_closed(filling)
  claim has_no_variables(filled_term(term, filling)) == has_no_variables(term)
}

pub proof fn leaves_of_substituted_term(body: Term, terms: [Term], depth: Size, leaf: Term) {
  about term_has(substituted_term(body, terms, depth), leaf)
  claim if term_has(substituted_term(body, terms, depth), leaf) and leaf is not :bound(_) {
    term_has(body, leaf) or any level: Size {
      level < terms.size and term_has(body, :bound(level)) and term_has(terms[level], leaf)
    }
  }
}

pub proof fn leaves_of_substituted(body: Formula, terms: [Term], depth: Size, leaf: Term) {
  about has(substituted(body, terms, depth), leaf)
  claim if has(substituted(body, terms, depth), leaf) and leaf is not :bound(_) {
    has(body, leaf) or any level: Size {
      level < terms.size and has(body, :bound(level)) and term_has(terms[level], leaf)
    }
  }
}

pub proof fn leaves_of_applied_term(instance: Instance, term: Term, leaf: Term) {
  about term_has(applied_to_term(instance, term), leaf)
  claim if term_has(applied_to_term(instance, term), leaf) {
    instance_has(instance, leaf) or (term_has(term, leaf) and not replaces(instance, leaf))
  }
}

pub proof fn leaves_of_applied(instance: Instance, formula: Formula, depth: Size, leaf: Term) {
  about has(applied(instance, formula, depth), leaf)
  claim if has(applied(instance, formula, depth), leaf) and leaf is not :bound(_) {
    instance_has(instance, leaf) or (has(formula, leaf) and not replaces(instance, leaf))
  }
}

proof fn no_variable_to_substitute(term: Term, terms: [Term], depth: Size) {
  require every level: Size { not term_has(term, :bound(level)) }
  claim substituted_term(term, terms, depth) == term
}

proof fn fills_substituted_term(body: Term, terms: [Term], depth: Size, filling: Filling) {
  require is_closed(filling)

  about filled_term(substituted_term(body, terms, depth), filling)
  claim filled_term(substituted_term(body, terms, depth), filling) == substituted_term(
    filled_term(body, filling),
    terms.map(term => filled_term(term, filling)),
    depth,
  )

  if body is :unknown(number) {
    no_variable_to_substitute(
      term_for(number, filling),
      terms.map(term => filled_term(term, filling)),
      depth,
    )
  }

  if body is :apply(_, arguments) {
    prove every argument in arguments {
      filled_term(substituted_term(argument, terms, depth), filling) == substituted_term(
        filled_term(argument, filling),
        terms.map(term => filled_term(term, filling)),
        depth,
      )
    } by {
      fills_substituted_term(argument, terms, depth, filling)
    }
  }
}

pub proof fn fills_substituted(body: Formula, terms: [Term], depth: Size, filling: Filling) {
  require is_closed(filling)

  about filled(substituted(body, terms, depth), filling)
  claim filled(substituted(body, terms, depth), filling)
    == substituted(filled(body, filling), terms.map(term => filled_term(term, filling)), depth)
}

proof fn fills_applied_term(instance: Instance, term: Term, filling: Filling) {
  require every number: Size { not term_has(term, :unknown(number)) }

  about filled_term(applied_to_term(instance, term), filling)
  claim filled_term(applied_to_term(instance, term), filling)
    == applied_to_term(filled_instance(instance, filling), term)

  if term is :apply(_, arguments) {
    prove every argument in arguments {
      filled_term(applied_to_term(instance, argument), filling)
        == applied_to_term(filled_instance(instance, filling), argument)
    } by {
      fills_applied_term(instance, argument, filling)
    }
  }
}

pub proof fn fills_applied(instance: Instance, formula: Formula, depth: Size, filling: Filling) {
  require is_closed(filling), every number: Size { not has(formula, :unknown(number)) }

  about filled(applied(instance, formula, depth), filling)
  claim filled(applied(instance, formula, depth), filling)
    == applied(filled_instance(instance, filling), formula, depth)

  match formula {
    :truth(_) | :equation(_, _) => {}
    :atom(letter, arguments) => {
      whole = filled_instance(instance, filling)
      prove arguments
          .map(argument => applied_to_term(instance, argument))
          .map(term => filled_term(term, filling))
        == arguments.map(argument => applied_to_term(whole, argument))
    }
    :negation(body) => fills_applied(instance, body, depth, filling)
    :binary(_, left, right) => {
      fills_applied(instance, left, depth, filling)
      fills_applied(instance, right, depth, filling)
    }
    :quantified(_, _, body) => fills_applied(instance, body, as_level(depth + 1), filling)
  }
}

pub proof fn stay_alike(first: Formula, second: Formula, filling: Filling) {
  about are_alike(filled(first, filling), filled(second, filling))
  claim if are_alike(first, second) { unifies(filling, first, second) }
}

pub proof fn fills_term_twice(term: Term, earlier: Filling, later: Filling) {
  require refines(later, earlier)

  about filled_term(filled_term(term, earlier), later)
  claim filled_term(filled_term(term, earlier), later) == filled_term(term, later)

  if term is :apply(_, arguments) {
    prove every argument in arguments {
      filled_term(filled_term(argument, earlier), later) == filled_term(argument, later)
    } by {
      fills_term_twice(argument, earlier, later)
    }
  }
}

pub proof fn fills_twice(formula: Formula, earlier: Filling, later: Filling) {
  require refines(later, earlier)

  about filled(filled(formula, earlier), later)
  claim filled(filled(formula, earlier), later) == filled(formula, later)
}

proof fn no_unknown_in_term(term: Term, filling: Filling) {
  require every number: Size { not term_has(term, :unknown(number)) }
  claim filled_term(term, filling) == term
}

proof fn nothing_to_fill(formula: Formula, filling: Filling) {
  claim if every number: Size { not has(formula, :unknown(number)) } {
    filled(formula, filling) == formula
  }

  if every number: Size { not has(formula, :unknown(number)) } {
    match formula {
      :truth(_) | :equation(_, _) => {}
      :atom(_, arguments) => prove every argument in arguments {
        filled_term(argument, filling) == argument
      } by {
        no_unknown_in_term(argument, filling)
      }
      :negation(body) | :quantified(_, _, body) => nothing_to_fill(body, filling)
      :binary(_, left, right) => {
        nothing_to_fill(left, filling)
        nothing_to_fill(right, filling)
      }
    }
  }
}

pub proof fn ignores_other_letters(
  instance: Instance,
  earlier: Instance,
  formula: Formula,
  depth: Size,
) {
  require adds_other_letters(instance, earlier, formula)
  claim applied(instance, formula, depth) == applied(earlier, formula, depth)

  match formula {
    :truth(_) | :atom(_, _) | :equation(_, _) => {}
    :negation(body) => ignores_other_letters(instance, earlier, body, depth)
    :binary(_, left, right) => {
      ignores_other_letters(instance, earlier, left, depth)
      ignores_other_letters(instance, earlier, right, depth)
    }
    :quantified(_, _, body) => ignores_other_letters(instance, earlier, body, as_level(depth + 1))
  }
}

pub proof fn nothing_to_fill_in(sequent: Sequent, filling: Filling) {
  require has_no_unknowns(sequent)
  claim every formula in sequent.assumptions + [sequent.conclusion] {
    filled(formula, filling) == formula
  } by {
    nothing_to_fill(formula, filling)
  }
}
