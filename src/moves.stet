// What a student can do to one goal. A move becomes a rule of the kernel, once this module has
// chosen its names and unknowns and done its unification.
part proofs/moves

import ./calculus { arbitrary_in, brings_in, is_step, left_by, subgoal_has }
import ./formula { Formula, Term }
import ./function_letters
import ./kernel { Replacement, Rule, Subgoal }
import ./lemmas { Citation }
import ./parser
import ./places
import ./printer { describe, show }
import ./refusal { refuse }
import ./substitution { is_same, uses_only_outer }
import ./symbols { Symbols }
import ./syntax { Filling, filled, filled_all, filled_term, has, has_no_variables, unifies }

pub table GoalRule | label: Str | needs: Str {
  true_intro       | "⊤I"       | "⊤"
  and_intro        | "∧I"       | "A ∧ B"
  or_intro_left    | "∨I left"  | "A ∨ B"
  or_intro_right   | "∨I right" | "A ∨ B"
  implies_intro    | "→I"       | "A → B"
  iff_intro        | "↔I"       | "A ↔ B"
  not_intro        | "¬I"       | "¬A"
  forall_intro     | "∀I"       | "∀x A"
  exists_intro     | "∃I"       | "∃x A"
  equals_intro     | "=I"       | "t = t"
  contradiction    | "RAA"      | "A"
}

pub table AssumptionRule | label: Str   | needs: Str {
  assumption             | "assumption" | "A"
  false_elim             | "⊥E"         | "⊥"
  and_elim               | "∧E"         | "A ∧ B"
  or_elim                | "∨E"         | "A ∨ B"
  implies_elim           | "→E"         | "A → B"
  iff_elim               | "↔E"         | "A ↔ B"
  not_elim               | "¬E"         | "¬A"
  forall_elim            | "∀E"         | "∀x A"
  exists_elim            | "∃E"         | "∃x A"
}

// A Text is what the student typed.
pub type Move =
  | on_goal(GoalRule)
  | on_assumption(AssumptionRule, position: Size)
  // Proves this formula first, and then assumes it.
  | have(Text)
  // Settles an unknown by hand, as in "?1 = f(a)".
  | settle(Text)
  | lemma(Citation)
  // Uses =E.
  | replace(Replacement)
  // The editor makes this move, just before a step that needs it.
  | restore(Remnant)

// Returns whether the move gives its goal a rule. The others leave it open.
pub fn Move.is_step(self) -> Bool { self is not :settle(_) | :restore(_) }

// Something that steps which were taken back had done, and that a later step still relies on.
pub type Remnant =
  // They made the unknown of this number.
  | unknown(number: Size)
  // They used this name, so it wasn't chosen as an arbitrary one.
  | name(Text)
  // They kept this unknown to the goal's arbitrary names, so it could be typed there.
  | confinement(number: Size)
  // They settled an unknown, as in "?1 = f(a)", and the step is only right if it stays so.
  | solution(Text)

// `names` has the arbitrary names that are in scope. No settled unknown is left in the formulas.
pub data Goal { assumptions: List<Formula>, conclusion: Formula, names: List<Text> = [] }

// Returns the numbers of the goal's unknowns: the conclusion's, and then the newest assumptions'.
pub fn Goal.unknowns(self) -> List<Size> {
  var numbers = List<Size>()
  for formula in reverse @assumptions + [@conclusion] {
    for leaf in formula.leaves() {
      if leaf is :unknown(number) { numbers.push_unique(number) }
    }
  }

  numbers
}

// Returns the assumption at this position, or with no position the conclusion.
pub fn Goal.formula(self, position: Size?) -> read Formula? {
  if position is some(at) { @assumptions.get(at) } else { @conclusion }
}

// Returns the first assumption that's the conclusion as it stands.
pub fn Goal.exact_match(self) -> Size? {
  @assumptions.find_where(formula => is_same(formula, @conclusion))
}

// What a move comes to. Settling and restoring have no rule, and leave the goal open.
pub data Step { rule: Rule?, subgoals: List<Subgoal>, symbols: Symbols }

// Returns what the move would do, or refuses it.
pub fn attempt(move: Move, goal: Goal, before: Symbols) -> Step {
  claim if succeeds { result.symbols.continues(before) }
  claim if succeeds { (result.rule is not none) == move.is_step() }

  // An arbitrary name is new, and is for one subgoal.
  claim if succeeds and result.rule is some(rule) and arbitrary_in(rule) is some(name) {
    result.symbols.is_arbitrary(name)
      and not before.is_arbitrary(name)
      and result.subgoals.size == 1
  }

  // No other name comes into scope.
  claim every name: Text {
    if succeeds
        and result.rule is some(rule)
        and arbitrary_in(rule) != some(name)
        and goal.is_out_of_scope(name, before) {
      every subgoal in result.subgoals {
        keeps_from_all(result.symbols, name, subgoal.assumes, subgoal.conclusion)
      }
    }
  }

  claim if succeeds and move is :on_assumption(_, position) { position < goal.assumptions.size }

  // A rule is accepted exactly when its formula has the right form.
  claim if move is :on_goal(rule) and rule != :equals_intro and goal.is_in_scope(before) {
    succeeds == rule.suits(goal.conclusion)
  }

  claim if move is :on_assumption(rule, position)
      and rule != :assumption
      and goal.is_in_scope(before) {
    succeeds == (position < goal.assumptions.size and rule.suits(goal.assumptions[position]))
  }

  // An assumption closes the goal exactly when the unknowns can be settled to make the two alike.
  claim if move is :on_assumption(:assumption, position) {
    if succeeds {
      goal.is_closed_by(position, result.symbols.filling)
    } else {
      every filling: Filling {
        not (before.permits(filling) and goal.is_closed_by(position, filling))
      }
    }
  }

  // =I closes the goal exactly when the unknowns can be settled to make its sides the same.
  claim if move is :on_goal(:equals_intro) {
    if succeeds {
      goal.has_same_sides(result.symbols.filling)
    } else {
      every filling: Filling {
        not (before.permits(filling) and goal.has_same_sides(filling))
      }
    }
  }

  // =E is made at the places that were chosen. At one place, it's accepted exactly when the
  // unknowns can be settled to make the side match.
  claim if succeeds and move is :replace(use) { result.rule == some(:equals_elim(use)) }
  claim if move is :replace(use) and use.routes.size == 1 {
    if succeeds {
      goal.has_place(use, result.symbols.filling)
    } else {
      every filling: Filling {
        not (before.permits(filling) and goal.has_place(use, filling))
      }
    }
  }

  // A lemma that has all its answers is accepted exactly when it matches.
  claim if move is :lemma(citation)
      and citation.answers.size == citation.open_letters().size
      and not asks_for_function(citation, goal, before) {
    succeeds == matches(citation, goal, before)
  }

  // The step follows its rule, however the unknowns are settled later.
  claim every filling: Filling {
    if succeeds
        and result.rule is some(rule)
        and goal.is_in_scope(before)
        and result.symbols.permits(filling) {
      is_step(rule, goal.assumptions, goal.conclusion, result.subgoals, filling)
    }
  }

  var symbols = copy before
  rule = match move {
    :on_goal(chosen) => goal_rule(chosen, goal, edit symbols)
    :on_assumption(chosen, position) => assumption_rule(chosen, position, goal, edit symbols)
    :have(typed) => {
      formula = parser.parse_formula(typed)
      symbols.admit(formula.leaves(), goal.names)
      Rule.cut(symbols.fill(formula))
    }
    :lemma(citation) => {
      if citation.answers.size != citation.open_letters().size {
        refuse("{citation.name} needs a formula for each letter that the goal doesn't decide.")
      }

      instance = citation.instance_for(goal.conclusion, goal.names, edit symbols)
      if not function_letters.left_open(instance).is_empty() {
        refuse("{citation.name} needs a letter for each function that the goal doesn't decide.")
      }

      Rule.lemma(citation.theorem, instance)
    }
    :replace(use) => {
      match_place(use, goal, edit symbols)
      Rule.equals_elim(use)
    }
    :settle(typed) => {
      settle(typed, goal, edit symbols)
      return Step { rule: none, subgoals: [], symbols }
    }
    :restore(remnant) => {
      restore(remnant, goal, edit symbols)
      return Step { rule: none, subgoals: [], symbols }
    }
  }

  prove symbols.continues(before)
  prove every name: Text {
    if arbitrary_in(rule) != some(name) and goal.is_out_of_scope(name, before) {
      keeps_from_rule(symbols, name, rule)
    }
  }

  // Unification has just made the goal the same as this assumption.
  if rule is :assumption(_) { return Step { rule, subgoals: [], symbols } }

  // Of the other rules, only these can have settled any of the goal's unknowns.
  found = if rule is :lemma(_, _) | :equals_intro {
    kernel.subgoals(rule, goal.assumptions, symbols.fill(goal.conclusion))
  } else if rule is :equals_elim(use) {
    assumptions = goal.assumptions.map(formula => symbols.fill(formula))
    proof place_is_accepted(use, goal, symbols.filling)
    kernel.subgoals(rule, assumptions, symbols.fill(goal.conclusion))
  } else {
    kernel.subgoals(rule, goal.assumptions, goal.conclusion)
  }

  subgoals = found else refuse(misfit(move, goal))
  proof step_is_right(rule, goal, subgoals, before, symbols)
  Step { rule, subgoals, symbols }
}

pub fn fits(move: Move, goal: Goal, symbols: Symbols) -> Bool {
  _ = attempt(move, goal, symbols) catch _ { return false }
  true
}

// Returns whether the lemma's conclusion matches the goal, and any answers so far are acceptable.
// Only claims call this.
pub fn matches(citation: Citation, goal: Goal, symbols: Symbols) -> Bool {
  var trial = copy symbols
  _ = citation.instance_for(goal.conclusion, goal.names, edit trial) catch _ { return false }
  true
}

// Returns whether the lemma matches, but leaves a function letter open. Only claims call this.
pub fn asks_for_function(citation: Citation, goal: Goal, symbols: Symbols) -> Bool {
  var trial = copy symbols
  instance = citation.instance_for(goal.conclusion, goal.names, edit trial) catch _ { return false }
  not function_letters.left_open(instance).is_empty()
}

// Returns the rules that fit the goal, apart from =E, whose uses replacements.stet lists.
pub fn offers(goal: Goal, symbols: Symbols) -> List<Move> {
  claim every move in result { attempt(move, goal, symbols) succeeds }

  // None that would be accepted is left out.
  claim every rule: GoalRule {
    if attempt(:on_goal(rule), goal, symbols) returns _ { result.has(:on_goal(rule)) }
  }

  claim every rule: AssumptionRule {
    every position: Size {
      if attempt(:on_assumption(rule, position), goal, symbols) returns _ {
        result.has(:on_assumption(rule, position))
      }
    }
  }

  var moves: List<Move> = GoalRule.all.map(rule => Move.on_goal(rule))
  for done, rule in AssumptionRule.all {
    invariant every own: GoalRule { moves.has(:on_goal(own)) }
    invariant every own in AssumptionRule.all[..done] {
      has_candidates(moves, own, goal, goal.assumptions.size)
    }

    for position, formula in goal.assumptions {
      invariant has_candidates(moves, rule, goal, position)

      // This saves writing a refusal, with the whole goal in it, for each assumption.
      if rule == :assumption and not has_same_head(formula, goal.conclusion) { continue }
      moves.push(:on_assumption(rule, position))
    }
  }

  prove every rule: AssumptionRule { has_candidates(moves, rule, goal, goal.assumptions.size) }
  prove every rule: AssumptionRule {
    every position: Size {
      if attempt(:on_assumption(rule, position), goal, symbols) returns _ {
        moves.has(:on_assumption(rule, position))
      }
    }
  }

  moves.filter(move => fits(move, goal, symbols))
}

// Explains the near misses, for a rule that fits none of the assumptions.
pub fn why_no_assumption_fits(rule: AssumptionRule, goal: Goal, symbols: Symbols) -> Text {
  if goal.assumptions.is_empty() { return "There are no assumptions in scope at this goal." }
  if rule != :assumption {
    return "{rule.label} needs an assumption of the form {rule.needs}, and none in scope has that form."
  }

  var reasons = List<Text>()
  for position, formula in reverse goal.assumptions {
    if not has_same_head(formula, goal.conclusion) { continue }
    _ = attempt(:on_assumption(rule, position), goal, symbols) catch refusal {
      reasons.push(refusal.reason)
    }
  }

  if not reasons.is_empty() { return reasons.first_items(3).join("\n") }
  wanted = if goal.conclusion is :atom(letter, _) {
    "atomic with the letter {letter}"
  } else {
    "{describe(goal.conclusion)}"
  }

  "The goal {show(goal.conclusion)} is {wanted}, and no assumption in scope is."
}

pub fn has_same_head(first: Formula, second: Formula) -> Bool {
  claim every filling: Filling {
    if unifies(filling, first, second) { result }
  }

  if (first, second) is (:atom(p, _), :atom(q, _)) {
    p == q
  } else {
    describe(first) == describe(second)
  }
}

// Returns the arbitrary name that the rule brings into scope.
pub fn introduced_name(rule: Rule) -> Text? {
  if rule is :forall_intro(name) | :exists_elim(_, name) { name } else { none }
}

fn goal_rule(chosen: GoalRule, goal: Goal, edit symbols: Symbols) -> Rule {
  match chosen {
    :true_intro => :true_intro
    :and_intro => :and_intro
    :or_intro_left => :or_intro_left
    :or_intro_right => :or_intro_right
    :implies_intro => :implies_intro
    :iff_intro => :iff_intro
    :not_intro => :not_intro
    :forall_intro => :forall_intro(symbols.new_name())
    :exists_intro => :exists_intro(symbols.new_unknown(goal.names))
    :equals_intro => {
      if goal.conclusion is :equation(left, right) {
        symbols.unify_terms(left, right) catch problem {
          refuse("The sides of {show(goal.conclusion)} don't match: {problem.reason}")
        }
      }

      :equals_intro
    }
    :contradiction => :contradiction
  }
}

fn assumption_rule(chosen: AssumptionRule, from: Size, goal: Goal, edit symbols: Symbols) -> Rule {
  if from >= goal.assumptions.size { refuse("That assumption isn't in scope at this goal.") }

  used = goal.assumptions[from]
  match chosen {
    :assumption => {
      symbols.unify(used, goal.conclusion) catch problem {
        refuse("Assumption {from + 1} doesn't match the goal: {problem.reason}")
      }

      :assumption(from)
    }
    :false_elim => :false_elim(from)
    :and_elim => :and_elim(from)
    :or_elim => :or_elim(from)
    :implies_elim => {
      ends_in_goal = used is :binary(:implication, _, right) and is_same(right, goal.conclusion)
      if ends_in_goal { :modus_ponens(from) } else { :implies_elim(from) }
    }
    :iff_elim => :iff_elim(from)
    :not_elim => :not_elim(from)
    :forall_elim => :forall_elim(from, symbols.new_unknown(goal.names))
    :exists_elim => :exists_elim(from, symbols.new_name())
  }
}

// Matches the equation's side with the first place. The kernel checks that the others hold the
// same.
fn match_place(use: Replacement, goal: Goal, edit symbols: Symbols) {
  (side, _) =
    use.sides(goal.assumptions) else refuse("That isn't an equation in scope at this goal.")
  if use.target == some(use.equation) { refuse("An equation can't be used on itself.") }

  formula = goal.formula(use.target) else refuse("That assumption isn't in scope at this goal.")
  route = use.routes.first() else refuse("=E needs a place.")
  term = places.term_at(formula, route) else refuse("There's no such place in {show(formula)}.")
  if not uses_only_outer(term, 0) { refuse("That term holds a quantifier's variable.") }
  symbols.unify_terms(side, term)
}

fn settle(typed: Str, goal: Goal, edit symbols: Symbols) {
  (left, some(right)) =
    typed.cut('=') else refuse("Write an unknown, = and a term, as in ?1 = f(a).")
  (unknown, term) = (parser.parse_term(left), parser.parse_term(right))
  :unknown(number) = unknown else refuse("Write an unknown before the =, as in ?1 = f(a).")
  symbols.admit([unknown] + term.leaves(), goal.names)
  if symbols.fill_term(unknown) != unknown { refuse("?{number} is settled already.") }
  symbols.unify_terms(unknown, term)
}

pub fn restore(remnant: Remnant, goal: Goal, edit symbols: Symbols) {
  claim symbols.continues(old symbols)

  match remnant {
    :unknown(number) => {
      if number != symbols.unknown_count() + 1 { refuse("?{number} isn't the next unknown.") }
      symbols.add_spare_unknown()
    }
    :name(name) => symbols.admit([:name(name)], goal.names)
    :confinement(number) => symbols.confine(number, goal.names)
    :solution(text) => settle(text, goal, edit symbols)
  }
}

// The names that this module chooses are new, so the kernel can only object to a formula's form, or
// to the places in an edited file.
fn misfit(move: Move, goal: Goal) -> Text {
  // It never objects to a lemma that was matched, or to a `have`.
  proved require move is :on_goal(_) | :on_assumption(_, _) | :replace(_)

  match move {
    :on_goal(rule) => "{rule.label} needs a goal of the form {rule.needs}, but {show(goal.conclusion)} is {describe(goal.conclusion)}."
    :on_assumption(rule, position) => {
      used = goal.assumptions[position]
      "{rule.label} needs an assumption of the form {rule.needs}, but {show(used)} is {describe(used)}."
    }
    :replace(_) => "Those places don't all hold the same term."
    :have(_) | :settle(_) | :restore(_) | :lemma(_) =>
      panic("the kernel refused a move that was made to fit")
  }
}

pub spec fn GoalRule.suits(self, goal: Formula) -> Bool {
  match self {
    :true_intro => goal is :truth(true)
    :and_intro => goal is :binary(:conjunction, _, _)
    :or_intro_left | :or_intro_right => goal is :binary(:disjunction, _, _)
    :implies_intro => goal is :binary(:implication, _, _)
    :iff_intro => goal is :binary(:equivalence, _, _)
    :not_intro => goal is :negation(_)
    :forall_intro => goal is :quantified(:universal, _, _)
    :exists_intro => goal is :quantified(:existential, _, _)
    :equals_intro => goal is :equation(_, _)
    :contradiction => true
  }
}

pub spec fn AssumptionRule.suits(self, used: Formula) -> Bool {
  match self {
    :assumption => true
    :false_elim => used is :truth(false)
    :and_elim => used is :binary(:conjunction, _, _)
    :or_elim => used is :binary(:disjunction, _, _)
    :implies_elim => used is :binary(:implication, _, _)
    :iff_elim => used is :binary(:equivalence, _, _)
    :not_elim => used is :negation(_)
    :forall_elim => used is :quantified(:universal, _, _)
    :exists_elim => used is :quantified(:existential, _, _)
  }
}

pub spec fn Goal.is_closed_by(self, position: Size, filling: Filling) -> Bool {
  position < @assumptions.size and unifies(filling, @assumptions[position], @conclusion)
}

pub spec fn Goal.has_same_sides(self, filling: Filling) -> Bool {
  filled(@conclusion, filling) is :equation(left, right) and left == right
}

// Whether the filling makes the equation's side the same as the term in the first place, which is
// in another formula and holds no quantifier's variable.
pub spec fn Goal.has_place(self, use: Replacement, filling: Filling) -> Bool {
  use.target != some(use.equation)
    and use.routes.size > 0
    and calculus.sides_of(use, @assumptions) is some((was, now))
    and calculus.changed_by(use, @assumptions, @conclusion) is some(formula)
    and syntax.term_at(formula, use.routes[0]) is some(term)
    and has_no_variables(was)
    and has_no_variables(now)
    and has_no_variables(term)
    and filled_term(was, filling) == filled_term(term, filling)
}

// Whether the arbitrary name isn't one of the goal's, isn't in its formulas, and can't get there.
pub spec fn Goal.is_out_of_scope(self, name: Text, symbols: Symbols) -> Bool {
  not @names.has(name) and keeps_from_all(symbols, name, @assumptions, @conclusion)
}

// Whether the goal has no arbitrary names but its own.
pub spec fn Goal.is_in_scope(self, symbols: Symbols) -> Bool {
  every name: Text {
    if @names.has(name) { symbols.is_arbitrary(name) } else { @is_out_of_scope(name, symbols) }
  }
}

pub spec fn keeps_from_all(
  symbols: Symbols,
  name: Text,
  assumptions: [Formula],
  conclusion: Formula,
) -> Bool {
  symbols.keeps_from(name, conclusion)
    and every formula in assumptions { symbols.keeps_from(name, formula) }
}
