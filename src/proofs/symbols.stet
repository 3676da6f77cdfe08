// Why settling an unknown leaves the solutions consistent.
part of symbols

spec fn replaced(term: Term, number: Size, solution: Term) -> Term {
  match term {
    :unknown(own) => if own == number { solution } else { term }
    :apply(function, arguments) =>
      :apply(function, arguments.map(argument => replaced(argument, number, solution)))
    :bound(_) | :name(_) => term
  }
}

// What each of the first `count` unknowns stands for, once this one is settled too.
spec fn with_solution(filling: Filling, count: Size, number: Size, solution: Term) -> Filling {
  Filling {
    terms: range_list(0, count).map(at => replaced(term_for(at + 1, filling), number, solution)),
  }
}

proof fn fills_in_two_steps(
  term: Term,
  filling: Filling,
  count: Size,
  number: Size,
  solution: Term,
) {
  require filling.terms.size <= count, 1 <= number <= count
  claim filled_term(term, with_solution(filling, count, number, solution))
    == replaced(filled_term(term, filling), number, solution)

  if term is :apply(_, arguments) {
    prove every argument in arguments {
      filled_term(argument, with_solution(filling, count, number, solution))
        == replaced(filled_term(argument, filling), number, solution)
    } by {
      fills_in_two_steps(argument, filling, count, number, solution)
    }
  }
}

proof fn nothing_to_replace(term: Term, number: Size, solution: Term) {
  require not term_has(term, :unknown(number))
  claim replaced(term, number, solution) == term

  if term is :apply(_, arguments) {
    prove every argument in arguments { replaced(argument, number, solution) == argument } by {
      nothing_to_replace(argument, number, solution)
    }
  }
}
