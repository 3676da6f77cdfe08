// The rules of natural deduction as a textbook gives them. The kernel is proved to accept exactly
// these, and the editor to make no other steps. None of this runs.
part proofs/calculus

import ./formula { Formula, Term }
import ./kernel { Derivation, Replacement, Rule, Subgoal }
import ./places
import ./syntax {
  Filling, applied, are_alike, filled, filled_all, filled_instance, filled_term, has,
  has_no_variables, instance_has, is_closed, replaced_at, replaces, sequent_has, substituted,
  term_has,
}

// What the rule leaves to prove, or none if it doesn't apply.
pub spec fn left_by(rule: Rule, assumptions: [Formula], goal: Formula) -> List<Subgoal>? {
  if arbitrary_in(rule) is some(name) and not is_fresh(name, assumptions, goal) { return none }

  if rule is :equals_elim(use) { return left_by_replacing(use, assumptions, goal) }

  if cited(rule) is some(from) {
    if from < assumptions.size { left_by_using(rule, assumptions[from], goal) } else { none }
  } else {
    left_by_proving(rule, goal)
  }
}

// Whether each step follows its rule, and no goal is left open.
pub spec fn is_derivation(derivation: Derivation, assumptions: [Formula], goal: Formula) -> Bool {
  left = left_by(derivation.rule, assumptions, goal) else return false
  left.size == derivation.branches.size and every at, branch in derivation.branches {
    is_derivation(branch, assumptions + left[at].assumes, left[at].conclusion)
  }
}

// Whether the rule leaves just these subgoals, once all the unknowns are filled in like this.
pub spec fn is_step(
  rule: Rule,
  assumptions: [Formula],
  goal: Formula,
  subgoals: [Subgoal],
  filling: Filling,
) -> Bool {
  are_filled(
    left_by(filled_rule(rule, filling), filled_all(assumptions, filling), filled(goal, filling)),
    subgoals,
    filling,
  )
}

spec fn are_filled(found: List<Subgoal>?, subgoals: [Subgoal], filling: Filling) -> Bool {
  found is some(left) and left.size == subgoals.size and every at, subgoal in subgoals {
    left[at].assumes == filled_all(subgoal.assumes, filling)
      and left[at].conclusion == filled(subgoal.conclusion, filling)
  }
}

pub spec fn filled_rule(rule: Rule, filling: Filling) -> Rule {
  match rule {
    :exists_intro(term) => :exists_intro(filled_term(term, filling))
    :forall_elim(from, term) => :forall_elim(from, filled_term(term, filling))
    :cut(formula) => :cut(filled(formula, filling))
    :lemma(theorem, instance) => :lemma(theorem, filled_instance(instance, filling))
    else => rule
  }
}

pub spec fn left_by_proving(rule: Rule, goal: Formula) -> List<Subgoal>? {
  match (rule, goal) {
    (:true_intro, :truth(true)) => []
    (:and_intro, :binary(:conjunction, a, b)) => [to_prove(a), to_prove(b)]
    (:or_intro_left, :binary(:disjunction, a, _)) => [to_prove(a)]
    (:or_intro_right, :binary(:disjunction, _, b)) => [to_prove(b)]
    (:implies_intro, :binary(:implication, a, b)) => [given(a, b)]
    (:iff_intro, :binary(:equivalence, a, b)) => [given(a, b), given(b, a)]
    (:not_intro, :negation(a)) => [given(a, :truth(false))]
    (:forall_intro(name), :quantified(:universal, _, a)) => [
      to_prove(substituted(a, [:name(name)], 0)),
    ]
    (:exists_intro(term), :quantified(:existential, _, a)) => [to_prove(substituted(a, [term], 0))]
    (:equals_intro, :equation(s, t)) if s == t => []
    (:contradiction, _) => [given(:negation(goal), :truth(false))]
    (:cut(a), _) => [to_prove(a), given(a, goal)]
    (:lemma(theorem, instance), _)
      if are_alike(applied(instance, theorem.statement.conclusion, 0), goal) =>
        theorem.statement.assumptions.map(a => to_prove(applied(instance, a, 0)))
    else => none
  }
}

pub spec fn left_by_using(rule: Rule, used: Formula, goal: Formula) -> List<Subgoal>? {
  match (rule, used) {
    (:assumption(_), _) if are_alike(used, goal) => []
    (:false_elim(_), :truth(false)) => []
    (:and_elim(_), :binary(:conjunction, a, b)) => [given_both(a, b, goal)]
    (:or_elim(_), :binary(:disjunction, a, b)) => [given(a, goal), given(b, goal)]
    (:implies_elim(_), :binary(:implication, a, b)) => [to_prove(a), given(b, goal)]
    (:modus_ponens(_), :binary(:implication, a, b)) if are_alike(b, goal) => [to_prove(a)]
    (:iff_elim(_), :binary(:equivalence, a, b)) => [
      given_both(:binary(:implication, a, b), :binary(:implication, b, a), goal),
    ]
    (:not_elim(_), :negation(a)) => [to_prove(a)]
    (:forall_elim(_, term), :quantified(:universal, _, a)) => [
      given(substituted(a, [term], 0), goal),
    ]
    (:exists_elim(_, name), :quantified(:existential, _, a)) => [
      given(substituted(a, [:name(name)], 0), goal),
    ]
    else => none
  }
}

pub spec fn left_by_replacing(
  use: Replacement,
  assumptions: [Formula],
  goal: Formula,
) -> List<Subgoal>? {
  (was, now) = sides_of(use, assumptions) else return none
  if not (has_no_variables(was) and has_no_variables(now)) { return none }

  formula = changed_by(use, assumptions, goal) else return none
  changed = replaced_at(formula, use.routes, was, now) else return none
  if use.target is none { [to_prove(changed)] } else { [given(changed, goal)] }
}

// The side of the equation that =E takes out, and the side that it puts in.
pub spec fn sides_of(use: Replacement, assumptions: [Formula]) -> (Term, Term)? {
  if use.equation >= assumptions.size { return none }
  :equation(s, t) = assumptions[use.equation] else return none
  if use.is_reversed { (t, s) } else { (s, t) }
}

// The formula that =E works on.
pub spec fn changed_by(use: Replacement, assumptions: [Formula], goal: Formula) -> Formula? {
  at = use.target else return goal
  if at < assumptions.size { assumptions[at] } else { none }
}

// The position of the assumption that the rule uses.
pub spec fn cited(rule: Rule) -> Size? {
  match rule {
    :assumption(from)
      | :false_elim(from)
      | :and_elim(from)
      | :or_elim(from)
      | :implies_elim(from)
      | :modus_ponens(from)
      | :iff_elim(from)
      | :not_elim(from)
      | :forall_elim(from, _)
      | :exists_elim(from, _) => from
    else => none
  }
}

pub spec fn arbitrary_in(rule: Rule) -> Text? {
  if rule is :forall_intro(name) | :exists_elim(_, name) { name } else { none }
}

pub spec fn is_fresh(name: Text, assumptions: [Formula], goal: Formula) -> Bool {
  not has(goal, :name(name)) and every formula in assumptions { not has(formula, :name(name)) }
}

spec fn to_prove(conclusion: Formula) -> Subgoal { Subgoal { conclusion } }

spec fn given(assumption: Formula, conclusion: Formula) -> Subgoal {
  Subgoal { assumes: [assumption], conclusion }
}

spec fn given_both(first: Formula, second: Formula, conclusion: Formula) -> Subgoal {
  Subgoal { assumes: [first, second], conclusion }
}
