// How formulas are written, as opposed to what they mean. The claims about unknowns and scope are
// stated in these terms, which call none of the program's code. None of this runs.
import ./formula { Formula, Term }

// Whether this variable, name or unknown is in the term.
pub spec fn term_has(term: Term, leaf: Term) -> Bool {
  match term {
    :apply(_, arguments) => any argument in arguments { term_has(argument, leaf) }
    :bound(_) | :name(_) | :unknown(_) => term == leaf
  }
}

// Whether the formulas differ only in what their variables are called.
pub spec fn are_alike(first: Formula, second: Formula) -> Bool {
  match first {
    :truth(_) | :atom(_, _) => first == second
    :negation(a) => second is :negation(b) and are_alike(a, b)
    :binary(c, a_left, a_right) => second is :binary(d, b_left, b_right)
      and c == d
      and are_alike(a_left, b_left)
      and are_alike(a_right, b_right)
    :quantified(q, _, a) => second is :quantified(r, _, b) and q == r and are_alike(a, b)
  }
}

// A term for each of ?1, ?2 and so on. Any later unknown stands for itself.
pub spec data Filling { terms: List<Term> }

pub spec fn term_for(number: Size, filling: Filling) -> Term {
  if 1 <= number <= filling.terms.size { filling.terms[number - 1] } else { :unknown(number) }
}

pub spec fn filled_term(term: Term, filling: Filling) -> Term {
  match term {
    :unknown(number) => term_for(number, filling)
    :apply(function, arguments) =>
      :apply(function, arguments.map(argument => filled_term(argument, filling)))
    :bound(_) | :name(_) => term
  }
}

pub spec fn filled(formula: Formula, filling: Filling) -> Formula {
  match formula {
    :truth(_) => formula
    :atom(letter, arguments) =>
      :atom(letter, arguments.map(argument => filled_term(argument, filling)))
    :negation(body) => :negation(filled(body, filling))
    :binary(connective, left, right) =>
      :binary(connective, filled(left, filling), filled(right, filling))
    :quantified(quantifier, variable, body) =>
      :quantified(quantifier, variable, filled(body, filling))
  }
}

// Whether the filling makes the two formulas alike.
pub spec fn unifies(filling: Filling, first: Formula, second: Formula) -> Bool {
  are_alike(filled(first, filling), filled(second, filling))
}
