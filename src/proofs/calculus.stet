// Lemmas on what a rule leaves to prove.
part of calculus

// Whether the rule itself brings the leaf into its subgoals.
pub spec fn brings_in(rule: Rule, leaf: Term) -> Bool {
  match rule {
    :forall_intro(name) | :exists_elim(_, name) => leaf == :name(name)
    :exists_intro(term) | :forall_elim(_, term) => term_has(term, leaf)
    :cut(formula) => has(formula, leaf)
    :lemma(theorem, instance) => instance_has(instance, leaf)
      or (sequent_has(theorem.statement, leaf) and not replaces(instance, leaf))
    else => false
  }
}

pub spec fn subgoal_has(subgoal: Subgoal, leaf: Term) -> Bool {
  has(subgoal.conclusion, leaf) or any formula in subgoal.assumes { has(formula, leaf) }
}

pub proof fn leaves_of_subgoals(rule: Rule, assumptions: [Formula], goal: Formula, leaf: Term) {
  claim if left_by(rule, assumptions, goal) is some(left) and leaf is not :bound(_) {
    every subgoal in left {
      if subgoal_has(subgoal, leaf) {
        brings_in(rule, leaf)
          or has(goal, leaf)
          or any formula in assumptions { has(formula, leaf) }
      }
    }
  }

  if rule is :equals_elim(use)
      and sides_of(use, assumptions) is some((was, now))
      and changed_by(use, assumptions, goal) is some(formula) {
    places.keeps_leaves(formula, use.routes, was, now, leaf)
  }
}

proof fn replacing_survives(
  use: Replacement,
  assumptions: [Formula],
  goal: Formula,
  filling: Filling,
) {
  require is_closed(filling)
  claim if left_by_replacing(use, assumptions, goal) is some(left) {
    are_filled(
      left_by_replacing(use, filled_all(assumptions, filling), filled(goal, filling)),
      left,
      filling,
    )
  }

  if sides_of(use, assumptions) is some((was, now))
      and changed_by(use, assumptions, goal) is some(formula) {
    // Both sides are still free of variables.
    syntax.gains_no_variables(was, filling)
    syntax.gains_no_variables(now, filling)

    places.survives_filling(formula, use.routes, was, now, filling)
  }
}

proof fn proving_survives(rule: Rule, goal: Formula, filling: Filling) {
  require is_closed(filling)
  claim if left_by_proving(rule, goal) is some(left) {
    are_filled(left_by_proving(filled_rule(rule, filling), filled(goal, filling)), left, filling)
  }

  if rule is :lemma(theorem, instance) {
    syntax.stay_alike(applied(instance, theorem.statement.conclusion, 0), goal, filling)
  }
}

proof fn using_survives(rule: Rule, used: Formula, goal: Formula, filling: Filling) {
  require is_closed(filling)
  claim if left_by_using(rule, used, goal) is some(left) {
    are_filled(
      left_by_using(filled_rule(rule, filling), filled(used, filling), filled(goal, filling)),
      left,
      filling,
    )
  }
}

// A step stays right when its unknowns are filled in, unless that brings in its arbitrary name.
pub proof fn survives_filling(rule: Rule, assumptions: [Formula], goal: Formula, filling: Filling) {
  require is_closed(filling)
  require if arbitrary_in(rule) is some(name) {
    is_fresh(name, filled_all(assumptions, filling), filled(goal, filling))
  }

  claim if left_by(rule, assumptions, goal) is some(left) {
    is_step(rule, assumptions, goal, left, filling)
  }

  proving_survives(rule, goal, filling)
  if rule is :equals_elim(use) { replacing_survives(use, assumptions, goal, filling) }
  if cited(rule) is some(from) and from < assumptions.size {
    using_survives(rule, assumptions[from], goal, filling)
  }
}
