// The rules of natural deduction, and the only way to make a Theorem.
//
// The rest of the editor only proposes derivations. Whatever mistake it makes, it can't have a
// false claim accepted here.
import ./calculus { is_derivation, left_by }
import ./formula { Formula, Sequent, Term }
import ./instances { Instance, is_instance, reinterpreted }
import ./meaning { Situation, World, follows, holds, holds_all, population, renamed, value }
import ./places { Route }
import ./substitution { agree, instantiate, is_same, uses_only_outer }
import ./syntax { has_no_unknowns }

// A claim that has been proved.
pub type Theorem { pub readonly statement: Sequent }
  // **Sound.** Its conclusion is true in every world where its assumptions are.
  claim follows(@statement.assumptions, @statement.conclusion)
  claim has_no_unknowns(@statement)

// `from` is the position of an assumption.
pub type Rule =
  | assumption(from: Size)
  | true_intro
  | and_intro
  | or_intro_left
  | or_intro_right
  | implies_intro
  | iff_intro
  | not_intro
  | forall_intro(name: Text)
  | exists_intro(witness: Term)
  | equals_intro
  | false_elim(from: Size)
  | and_elim(from: Size)
  | or_elim(from: Size)
  | implies_elim(from: Size)
  // →E for an implication that ends in the goal itself.
  | modus_ponens(from: Size)
  | iff_elim(from: Size)
  | not_elim(from: Size)
  | forall_elim(from: Size, Term)
  | exists_elim(from: Size, name: Text)
  | equals_elim(Replacement)
  | contradiction
  | cut(Formula)
  | lemma(Frozen<Theorem>, Instance)

// One use of =E. `equation` and `target` are positions of assumptions, and with no target it
// changes the goal. The equation's right side takes the place of its left, unless it's reversed.
pub data Replacement { equation: Size, is_reversed: Bool, target: Size?, routes: List<Route> }

// Returns the side that's replaced, and the side that takes its place.
pub fn Replacement.sides(self, assumptions: [Formula]) -> (Term, Term)? {
  :equation(left, right) = (try assumptions.get(@equation)) else return none
  if @is_reversed { (right, left) } else { (left, right) }
}

// What's left to prove after a rule. It may use the goal's assumptions as well as its own.
pub data Subgoal { assumes: List<Formula> = [], conclusion: Formula }

// It has a branch for each of the rule's subgoals.
pub data Derivation { rule: Rule, branches: List<Derivation> = [] }

// Returns none unless the derivation proves the statement.
pub fn certify(statement: Sequent, derivation: Derivation) -> Theorem? {
  proved require has_no_unknowns(statement)
  claim if result is some(theorem) { theorem.statement == statement }

  // It accepts every derivation that follows the rules.
  claim (result is not none)
    == is_derivation(derivation, statement.assumptions, statement.conclusion)

  if not derives(derivation, statement.assumptions, statement.conclusion) { return none }
  Theorem { statement }
}

fn derives(derivation: Derivation, assumptions: [Formula], goal: Formula) -> Bool {
  claim if result { follows(assumptions, goal) }
  claim result == is_derivation(derivation, assumptions, goal)

  left = subgoals(derivation.rule, assumptions, goal) else return false
  if left.size != derivation.branches.size { return false }
  for done, subgoal in left {
    invariant all_follow(assumptions, left[..done])
    invariant every at in 0..done {
      is_derivation(derivation.branches[at], assumptions + left[at].assumes, left[at].conclusion)
    }

    branch = derivation.branches[done]
    is_derived = if subgoal.assumes.is_empty() {
      derives(branch, assumptions, subgoal.conclusion)
    } else {
      derives(branch, assumptions + subgoal.assumes, subgoal.conclusion)
    }

    if not is_derived { return false }
  }

  true
}

// Returns what the rule leaves to prove, or none if it doesn't apply.
pub fn subgoals(rule: Rule, assumptions: [Formula], goal: Formula) -> List<Subgoal>? {
  claim if result is some(left) and all_follow(assumptions, left) { follows(assumptions, goal) }
  claim result == left_by(rule, assumptions, goal)

  match rule {
    :forall_intro(name) => forall_intro(name, assumptions, goal)
    :exists_elim(from, name) => exists_elim(from, name, assumptions, goal)
    :equals_elim(replacement) => equals_elim(replacement, assumptions, goal)
    :lemma(theorem, instance) => use_lemma(theorem.value, instance, assumptions, goal)
    else => if rule.assumption_used() is some(from) {
      eliminate(rule, try assumptions.get(from), goal)
    } else {
      introduce(rule, goal)
    }
  }
}

// The rules that look only at the goal. Each is right in one world at a time.
fn introduce(rule: Rule, goal: Formula) -> List<Subgoal>? {
  claim every world: World {
    if result is some(left) and all_met(left, world) { holds(goal, world, []) }
  }

  match (rule, goal) {
    (:true_intro, :truth(true)) => []
    (:and_intro, :binary(:conjunction, left, right)) => [to_prove(left), to_prove(right)]
    (:or_intro_left, :binary(:disjunction, left, _)) => [to_prove(left)]
    (:or_intro_right, :binary(:disjunction, _, right)) => [to_prove(right)]
    (:implies_intro, :binary(:implication, left, right)) => [assume(left, right)]
    (:iff_intro, :binary(:equivalence, left, right)) => [assume(left, right), assume(right, left)]
    (:not_intro, :negation(body)) => [assume(body, :truth(false))]
    (:exists_intro(witness), :quantified(:existential, _, body)) => {
      instance = instantiate(body, witness)
      prove every world: World {
        if holds(instance, world, []) { holds(goal, world, []) }
      } by {
        one_case(goal, world, value(witness, world, []))
      }

      [to_prove(instance)]
    }
    (:equals_intro, :equation(left, right)) if left == right => []
    (:contradiction, _) => [assume(:negation(goal), :truth(false))]
    (:cut(formula), _) => [to_prove(formula), assume(formula, goal)]
    else => none
  }
}

// The rules that use one assumption. These too are right in one world at a time.
fn eliminate(rule: Rule, used: Formula, goal: Formula) -> List<Subgoal>? {
  claim every world: World {
    if result is some(left) and all_met(left, world) and holds(used, world, []) {
      holds(goal, world, [])
    }
  }

  match (rule, used) {
    (:assumption(_), _) if is_same(used, goal) => []
    (:false_elim(_), :truth(false)) => []
    (:and_elim(_), :binary(:conjunction, left, right)) => [
      Subgoal { assumes: [left, right], conclusion: goal },
    ]
    (:or_elim(_), :binary(:disjunction, left, right)) => [assume(left, goal), assume(right, goal)]
    (:implies_elim(_), :binary(:implication, left, right)) => [to_prove(left), assume(right, goal)]
    (:modus_ponens(_), :binary(:implication, left, right)) if is_same(right, goal) => [
      to_prove(left),
    ]
    (:iff_elim(_), :binary(:equivalence, left, right)) => {
      both: List<Formula> = [:binary(:implication, left, right), :binary(:implication, right, left)]
      [Subgoal { assumes: both, conclusion: goal }]
    }
    (:not_elim(_), :negation(body)) => [to_prove(body)]
    (:forall_elim(_, term), :quantified(:universal, _, body)) => {
      instance = instantiate(body, term)
      prove every world: World {
        if holds(used, world, []) { holds(instance, world, []) }
      } by {
        one_case(used, world, value(term, world, []))
      }

      [assume(instance, goal)]
    }
    else => none
  }
}

// It's enough to prove the body for a name about which nothing is assumed.
fn forall_intro(name: Text, assumptions: [Formula], goal: Formula) -> List<Subgoal>? {
  claim if result is some(left) and all_follow(assumptions, left) { follows(assumptions, goal) }

  :quantified(:universal, _, body) = goal else return none
  if not is_fresh(name, assumptions, goal) { return none }

  instance = instantiate(body, :name(name))
  prove every world: World {
    every one in 0..population(world) {
      if follows(assumptions, instance) and holds_all(assumptions, world) {
        holds(body, world, [one])
      }
    }
  } by {
    prove if holds_all(assumptions, world) { holds_all(assumptions, renamed(world, name, one)) }
  }

  [to_prove(instance)]
}

// A name that's used nowhere else may stand for the thing that exists.
fn exists_elim(from: Size, name: Text, assumptions: [Formula], goal: Formula) -> List<Subgoal>? {
  claim if result is some(left) and all_follow(assumptions, left) { follows(assumptions, goal) }

  :quantified(:existential, _, body) = (try assumptions.get(from)) else return none
  if not is_fresh(name, assumptions, goal) { return none }

  instance = instantiate(body, :name(name))
  prove every world: World {
    every one in 0..population(world) {
      if follows(assumptions + [instance], goal)
          and holds_all(assumptions, world)
          and holds(body, world, [one]) {
        holds(goal, world, [])
      }
    }
  } by {
    prove if holds_all(assumptions, world) and holds(body, world, [one]) {
      holds_all(assumptions + [instance], renamed(world, name, one))
    }
  }

  [assume(instance, goal)]
}

// What's true of a thing is true of it under another name.
fn equals_elim(replacement: Replacement, assumptions: [Formula], goal: Formula) -> List<Subgoal>? {
  claim if result is some(left) and all_follow(assumptions, left) { follows(assumptions, goal) }
  claim result == calculus.left_by_replacing(replacement, assumptions, goal)

  (was, now) = try replacement.sides(assumptions)
  if not uses_only_outer(was, 0) or not uses_only_outer(now, 0) { return none }

  formula = if replacement.target is some(at) { try assumptions.get(at) } else { goal }
  changed = try places.replace_at(formula, replacement.routes, was, now)
  prove every world: World {
    if holds_all(assumptions, world) { holds(changed, world, []) == holds(formula, world, []) }
  } by {
    places.keeps_meaning(formula, replacement.routes, was, now, world)
  }

  [if replacement.target is none { to_prove(changed) } else { assume(changed, goal) }]
}

// An instance of a theorem proves its conclusion, and leaves its assumptions to prove.
// Only the claim reads `_assumptions`.
fn use_lemma(
  theorem: Theorem,
  instance: Instance,
  _assumptions: [Formula],
  goal: Formula,
) -> List<Subgoal>? {
  claim if result is some(left) and all_follow(_assumptions, left) { follows(_assumptions, goal) }

  statement = theorem.statement
  if not is_same(instance.apply(statement.conclusion), goal) { return none }

  statement.assumptions.map(formula => to_prove(instance.apply(formula)))
}

fn is_fresh(name: Str, assumptions: [Formula], goal: Formula) -> Bool {
  not goal.mentions(name) and not assumptions.any(assumption => assumption.mentions(name))
}

pub fn Rule.assumption_used(self) -> Size? {
  match self {
    :assumption(from)
      | :false_elim(from)
      | :and_elim(from)
      | :or_elim(from)
      | :implies_elim(from)
      | :modus_ponens(from)
      | :iff_elim(from)
      | :not_elim(from)
      | :forall_elim(from, _)
      | :exists_elim(from, _) => from
    else => none
  }
}

fn to_prove(conclusion: Formula) -> Subgoal { Subgoal { conclusion } }

fn assume(assumption: Formula, conclusion: Formula) -> Subgoal {
  Subgoal { assumes: [assumption], conclusion }
}

pub spec fn all_follow(assumptions: [Formula], left: [Subgoal]) -> Bool {
  every subgoal in left { follows(assumptions + subgoal.assumes, subgoal.conclusion) }
}

spec fn is_met(subgoal: Subgoal, world: World) -> Bool {
  not holds_all(subgoal.assumes, world) or holds(subgoal.conclusion, world, [])
}

spec fn all_met(left: [Subgoal], world: World) -> Bool {
  every subgoal in left { is_met(subgoal, world) }
}

proof fn one_case(formula: Formula, world: World, one: Int) {
  require 0 <= one < population(world)
  claim if formula is :quantified(:universal, _, body) and holds(formula, world, []) {
    holds(body, world, [] + [one])
  }

  claim if formula is :quantified(:existential, _, body) and holds(body, world, [] + [one]) {
    holds(formula, world, [])
  }
}
