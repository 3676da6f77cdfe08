// Lemmas on what a rule leaves to prove.
part of calculus

// Whether the rule itself brings the leaf into its subgoals.
pub spec fn brings_in(rule: Rule, leaf: Term) -> Bool {
  match rule {
    :forall_intro(name) | :exists_elim(_, name) => leaf == :name(name)
    :exists_intro(term) | :forall_elim(_, term) => term_has(term, leaf)
    :cut(formula) => has(formula, leaf)
    :lemma(theorem, instance) => instance_has(instance, leaf)
      or (sequent_has(theorem.statement, leaf) and not replaces(instance, leaf))
    else => false
  }
}

pub spec fn subgoal_has(subgoal: Subgoal, leaf: Term) -> Bool {
  has(subgoal.conclusion, leaf) or any formula in subgoal.assumes { has(formula, leaf) }
}

pub proof fn leaves_of_subgoals(rule: Rule, assumptions: [Formula], goal: Formula, leaf: Term) {
  claim if left_by(rule, assumptions, goal) is some(left) and leaf is not :bound(_) {
    every subgoal in left {
      if subgoal_has(subgoal, leaf) {
        brings_in(rule, leaf)
          or has(goal, leaf)
          or any formula in assumptions { has(formula, leaf) }
      }
    }
  }
}
