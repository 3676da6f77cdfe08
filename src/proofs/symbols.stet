// Why settling an unknown leaves the solutions consistent and in scope.
part of symbols

spec fn replaced(term: Term, number: Size, solution: Term) -> Term {
  match term {
    :unknown(own) => if own == number { solution } else { term }
    :apply(function, arguments) =>
      :apply(function, arguments.map(argument => replaced(argument, number, solution)))
    :bound(_) | :name(_) => term
  }
}

// What each of the first `count` unknowns stands for, once this one is settled too.
spec fn with_solution(filling: Filling, count: Size, number: Size, solution: Term) -> Filling {
  Filling {
    terms: range_list(0, count).map(at => replaced(term_for(at + 1, filling), number, solution)),
  }
}

proof fn fills_in_two_steps(
  term: Term,
  filling: Filling,
  count: Size,
  number: Size,
  solution: Term,
) {
  require filling.terms.size <= count, 1 <= number <= count
  claim filled_term(term, with_solution(filling, count, number, solution))
    == replaced(filled_term(term, filling), number, solution)

  if term is :apply(_, arguments) {
    prove every argument in arguments {
      filled_term(argument, with_solution(filling, count, number, solution))
        == replaced(filled_term(argument, filling), number, solution)
    } by {
      fills_in_two_steps(argument, filling, count, number, solution)
    }
  }
}

proof fn nothing_to_replace(term: Term, number: Size, solution: Term) {
  require not term_has(term, :unknown(number))
  claim replaced(term, number, solution) == term

  if term is :apply(_, arguments) {
    prove every argument in arguments { replaced(argument, number, solution) == argument } by {
      nothing_to_replace(argument, number, solution)
    }
  }
}

proof fn leaves_of_replaced(term: Term, number: Size, solution: Term, leaf: Term) {
  about term_has(replaced(term, number, solution), leaf)
  claim if term_has(replaced(term, number, solution), leaf) {
    term_has(term, leaf) or (term_has(term, :unknown(number)) and term_has(solution, leaf))
  }
}

spec fn Symbols.may_hold(self, number: Size, leaf: Term) -> Bool {
  match leaf {
    :bound(_) => false
    :unknown(inner) => inner != number
    :name(name) => not @arbitrary.has(name)
      or (1 <= number <= @unknowns.size and @unknowns[number - 1].may_use.has(name))
    :apply(_, _) => true
  }
}

spec fn is_narrowed(now: [Unknown], before: [Unknown], leaves: [Term], outer: Size) -> Bool {
  now.size == before.size
    and 1 <= outer <= now.size <= 1 << 48
    and every inner: Size {
      if leaves.has(:unknown(inner)) { 1 <= inner <= now.size }
    }
    and every at in 0..now.size {
      now[at].solution == before[at].solution and every name: Text {
        now[at].may_use.has(name)
          == (before[at].may_use.has(name)
            and (before[outer - 1].may_use.has(name) or not leaves.has(:unknown(at + 1))))
      }
    }
}

spec fn Symbols.is_admitted(self, leaf: Term, scope: [Text]) -> Bool {
  match leaf {
    :name(name) => not @arbitrary.has(name) or scope.has(name)
    :unknown(number) => 1 <= number <= @unknowns.size
      and every name in @unknowns[number - 1].may_use { scope.has(name) }
    :bound(_) | :apply(_, _) => true
  }
}

spec fn size(term: Term) -> Int {
  claim result >= 1

  if term is :apply(_, arguments) { 1 + arguments.sum(argument => size(argument)) } else { 1 }
}

proof fn outgrows_its_unknowns(term: Term, number: Size, filling: Filling) {
  claim if term_has(term, :unknown(number)) and term != :unknown(number) {
    size(term_for(number, filling)) < size(filled_term(term, filling))
  }

  if term is :apply(_, arguments)
      and arguments.find_where(argument => term_has(argument, :unknown(number))) is some(at) {
    outgrows_its_unknowns(arguments[at], number, filling)
  }
}

pub proof fn filling_keeps_scope(symbols: Symbols, name: Text, formula: Formula) {
  about symbols.keeps_from(name, filled(formula, symbols.filling))
  claim if symbols.keeps_from(name, formula) {
    symbols.keeps_from(name, filled(formula, symbols.filling))
  }

  // This keeps the search short.
  prove every number: Size {
    if is_clear_of(:unknown(number), name, symbols.unknowns, symbols.constants) {
      symbols.keeps_from_term(name, term_for(number, symbols.filling))
    }
  }
}

proof fn replacing_changes_nothing(term: Term, number: Size, solution: Term, filling: Filling) {
  claim if term_for(number, filling) == filled_term(solution, filling) {
    filled_term(replaced(term, number, solution), filling) == filled_term(term, filling)
  }

  if term is :apply(_, arguments) and term_for(number, filling) == filled_term(solution, filling) {
    prove every argument in arguments {
      filled_term(replaced(argument, number, solution), filling) == filled_term(argument, filling)
    } by {
      replacing_changes_nothing(argument, number, solution, filling)
    }
  }
}

pub proof fn permits_its_own(symbols: Symbols) { claim symbols.permits(symbols.filling) }

pub proof fn was_permitted(now: Symbols, earlier: Symbols, filling: Filling) {
  about now.continues(earlier), now.permits(filling)
  claim if now.continues(earlier) and now.permits(filling) { earlier.permits(filling) }
}

pub proof fn stays_out(symbols: Symbols, name: Text, formula: Formula, filling: Filling) {
  about symbols.permits(filling), has(filled(formula, filling), :name(name))
  claim if symbols.permits(filling)
      and symbols.is_arbitrary(name)
      and symbols.keeps_from(name, formula) {
    not has(filled(formula, filling), :name(name))
  }
}

proof fn objection_is_final(symbols: Symbols, number: Size, term: Term, leaf: Term) {
  require symbols.is_unsettled(number), term != :unknown(number)
  require term_has(term, leaf), not symbols.may_hold(number, leaf)
  claim every filling: Filling {
    if symbols.permits(filling) { term_for(number, filling) != filled_term(term, filling) }
  }

  prove every filling: Filling {
    if symbols.permits(filling) { term_for(number, filling) != filled_term(term, filling) }
  } by {
    outgrows_its_unknowns(term, number, filling)
    syntax.leaves_of_filled_term(term, filling, leaf)
  }
}

spec fn is_settled_in(now: [Unknown], before: [Unknown], number: Size, term: Term) -> Bool {
  1 <= number <= before.size <= 1 << 48
    and before[number - 1].solution is none
    and now == before.with_item_at(number - 1, Unknown { ..before[number - 1], solution: term })
}

proof fn still_solves(
  filling: Filling,
  before: [Unknown],
  now: [Unknown],
  number: Size,
  term: Term,
) {
  require is_most_general(filling, before), is_settled_in(now, before, number, term)
  require filled_term(term, filling) == term, not term_has(term, :unknown(number))
  claim is_most_general(with_solution(filling, before.size, number, term), now)

  next = with_solution(filling, before.size, number, term)
  prove every own: Size {
    if 1 <= own <= now.size and now[own - 1].solution is some(solution) {
      term_for(own, next) == filled_term(solution, next)
    }
  } by {
    nothing_to_replace(term, number, term)
    if 1 <= own <= now.size and now[own - 1].solution is some(solution) {
      fills_in_two_steps(solution, filling, before.size, number, term)
    }
  }

  prove every later: Filling {
    every own: Size {
      if solves(later, now) {
        filled_term(term_for(own, next), later) == term_for(own, later)
      }
    }
  } by {
    replacing_changes_nothing(term_for(own, filling), number, term, later)
  }
}

proof fn still_in_scope(earlier: Symbols, now: [Unknown], number: Size, term: Term) {
  require is_settled_in(now, earlier.unknowns, number, term)
  require every leaf: Term {
    if term_has(term, leaf) {
      leaf is not :bound(_)
        and is_known(leaf, earlier.constants, earlier.arbitrary)
        and every name: Text {
          now[number - 1].may_use.has(name)
            or is_clear_of(leaf, name, earlier.unknowns, earlier.constants)
        }
    }
  }

  claim keeps_to_scopes(
    with_solution(earlier.filling, now.size, number, term),
    now,
    earlier.constants,
    earlier.arbitrary,
  )
}
