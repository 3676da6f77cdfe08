// Why a move follows its rule and keeps names in scope, and why none is left off the offers.
part of moves

spec fn keeps_from_rule(symbols: Symbols, name: Text, rule: Rule) -> Bool {
  match rule {
    :forall_intro(own) | :exists_elim(_, own) => own != name
    :exists_intro(term) | :forall_elim(_, term) => symbols.keeps_from_term(name, term)
    :cut(formula) => symbols.keeps_from(name, formula)
    :lemma(theorem, instance) => symbols.keeps_from_instance(name, instance)
      and lemmas.replaces_constants(instance, theorem.statement)
    else => true
  }
}

proof fn subgoals_keep_scope(
  symbols: Symbols,
  name: Text,
  rule: Rule,
  assumptions: [Formula],
  goal: Formula,
) {
  claim if left_by(rule, assumptions, goal) is some(left)
      and keeps_from_rule(symbols, name, rule)
      and keeps_from_all(symbols, name, assumptions, goal) {
    every subgoal in left {
      keeps_from_all(symbols, name, subgoal.assumes, subgoal.conclusion)
    }
  }

  prove every leaf: Term {
    if left_by(rule, assumptions, goal) is some(left) and leaf is not :bound(_) {
      every subgoal in left {
        if subgoal_has(subgoal, leaf) {
          brings_in(rule, leaf)
            or has(goal, leaf)
            or any formula in assumptions { has(formula, leaf) }
        }
      }
    }
  } by {
    calculus.leaves_of_subgoals(rule, assumptions, goal, leaf)
  }
}

// Whether the list has the rule on each of the first `count` assumptions that it might fit.
spec fn has_candidates(moves: [Move], rule: AssumptionRule, goal: Goal, count: Int) -> Bool {
  every position: Size {
    if position < count and position < goal.assumptions.size {
      moves.has(:on_assumption(rule, position))
        or (rule == :assumption
          and every filling: Filling { not goal.is_closed_by(position, filling) })
    }
  }
}

spec fn assumptions_for(rule: Rule, goal: Goal, symbols: Symbols) -> [Formula] {
  if rule is :equals_elim(_) {
    filled_all(goal.assumptions, symbols.filling)
  } else {
    goal.assumptions
  }
}

spec fn conclusion_for(rule: Rule, goal: Goal, symbols: Symbols) -> Formula {
  if rule is :lemma(_, _) | :equals_intro | :equals_elim(_) {
    filled(goal.conclusion, symbols.filling)
  } else {
    goal.conclusion
  }
}

proof fn step_is_right(
  rule: Rule,
  goal: Goal,
  subgoals: List<Subgoal>,
  before: Symbols,
  symbols: Symbols,
) {
  require symbols.continues(before)
  require left_by(rule, assumptions_for(rule, goal, symbols), conclusion_for(rule, goal, symbols))
    == some(subgoals)
  require if arbitrary_in(rule) is some(name) {
    symbols.is_arbitrary(name) and not before.is_arbitrary(name)
  }

  claim every name: Text {
    if keeps_from_rule(symbols, name, rule) and goal.is_out_of_scope(name, before) {
      every subgoal in subgoals {
        keeps_from_all(symbols, name, subgoal.assumes, subgoal.conclusion)
      }
    }
  } by {
    subgoals_keep_scope(
      symbols,
      name,
      rule,
      assumptions_for(rule, goal, symbols),
      conclusion_for(rule, goal, symbols),
    )
  }

  claim every filling: Filling {
    if goal.is_in_scope(before) and symbols.permits(filling) {
      is_step(rule, goal.assumptions, goal.conclusion, subgoals, filling)
    }
  } by {
    calculus.survives_filling(
      rule,
      assumptions_for(rule, goal, symbols),
      conclusion_for(rule, goal, symbols),
      filling,
    )
  }
}

proof fn place_is_accepted(use: Replacement, goal: Goal, filling: Filling) {
  require syntax.is_closed(filling)
  claim if use.routes.size == 1 and goal.has_place(use, filling) {
    calculus.left_by_replacing(
      use,
      filled_all(goal.assumptions, filling),
      filled(goal.conclusion, filling),
    ) is not none
  }

  claim if calculus.left_by_replacing(
    use,
    filled_all(goal.assumptions, filling),
    filled(goal.conclusion, filling),
  ) is not none and calculus.sides_of(use, goal.assumptions) is some((was, now)) {
    has_no_variables(was) and has_no_variables(now)
  }

  if calculus.sides_of(use, goal.assumptions) is some((was, now)) {
    // Filling in doesn't change whether either side has a variable.
    syntax.gains_no_variables(was, filling)
    syntax.gains_no_variables(now, filling)

    if use.routes.size == 1
        and calculus.changed_by(use, goal.assumptions, goal.conclusion) is some(formula)
        and syntax.term_at(formula, use.routes[0]) is some(term) {
      places.formula_keeps_place(formula, use.routes[0], term, now, filling)
    }
  }
}
