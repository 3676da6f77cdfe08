// Proves any goal that its connectives alone make valid, for when the search gives up.
//
// It never guesses. A truth table says which formulas a branch needs, and each of those is taken
// apart just once, so it ends. Its proofs are often longer than the search's.
import ./formula { Formula }
import ./moves { AssumptionRule, Goal, GoalRule, Move }
import ./plans { Plan }
import ./substitution { is_same }
import ./symbols { Symbols }

// These end it on a large claim, and keep it within the stack. Work is counted in formulas read.
const most_work = 20_000_000
const most_depth = 1000

// What a branch has yet to use. A formula is denied if these moves turn any goal into it, so that
// proving it would close the branch.
type Fact = held(Formula, position: Size) | denied(Formula, way: List<Move>)

type Tableau { symbols: Symbols, work: Int = 0 }
data OutOfTime {}
data Undecided { part: Formula }

// A part with a quantifier, an equation or a predicate is taken whole, as if it were a letter.
pub fn find(goal: Goal, symbols: Symbols) -> Plan? {
  var tableau = Tableau { symbols }
  facts = facts_from(goal, 0)
  {
    if not tableau.follows(goal.conclusion, facts) { return none }
    tableau.solve(goal, facts)
  } catch _ {
    none
  }
}

// The goal follows from the facts, and each move keeps that so.
fn Tableau.solve(edit self, goal: Goal, take facts: List<Fact>) -> Plan {
  max_depth most_depth

  if goal.exact_match() is some(position) {
    return Plan { move: :on_assumption(:assumption, position) }
  }

  if goal.conclusion == :truth(true) { return Plan { move: :on_goal(:true_intro) } }

  // The goal's own sides come first, since the way to another might pass through this goal.
  for fact in denials(goal.conclusion, []) + facts {
    if fact is :denied(formula, way) and goal.assumptions.any(own => is_same(own, formula)) {
      return @make(way, goal, [])
    }
  }

  @trim(edit facts, goal.conclusion)
  (way, used) = @choose(goal.conclusion, facts)
  if used is some(at) { facts.remove(at) }
  @make(way, goal, facts)
}

// Makes these moves one after another, and solves the goals that the last one leaves.
fn Tableau.make(edit self, way: [Move], goal: Goal, facts: [Fact]) -> Plan {
  max_depth most_depth

  move = way.first() else return @solve(goal, copy facts)
  step = moves.attempt(move, goal, @symbols) catch _ { panic("its formula has the right form") }
  var plan = Plan { move }
  for left in step.subgoals {
    next = Goal { assumptions: copy goal.assumptions + left.assumes, conclusion: left.conclusion }
    plan.branches.push(@make(way[1..], next, facts + facts_from(next, goal.assumptions.size)))
  }

  plan
}

// Drops each fact that the goal can do without, apart from those that can't be taken apart.
fn Tableau.trim(edit self, edit facts: List<Fact>, goal: Formula) {
  for fact in facts
      .filter(fact => not fact.is_letter())
      .sorted_by(fact => -fact.formula().weight()) {
    at = facts.find(fact) else panic("it's still there")
    if @follows(goal, without(at, facts)) { facts.remove(at) }
  }
}

// Returns the next moves, and the position of the fact that they use up.
fn Tableau.choose(edit self, goal: Formula, facts: [Fact]) -> (List<Move>, Size?) {
  for at, fact in facts {
    if fact is :held(:truth(false), from) { return using(:false_elim, from, at) }
    if fact is :held(:binary(:conjunction, _, _), from) { return using(:and_elim, from, at) }
    if fact is :held(:binary(:equivalence, _, _), from) { return using(:iff_elim, from, at) }
  }

  // If the facts contradict each other, any goal will do.
  needs_goal = not @follows(:truth(false), facts)
  if needs_goal and @introduction(goal, facts) is some(rule) { return ([:on_goal(rule)], none) }

  for at, fact in facts {
    if fact is :held(:binary(:disjunction, _, _), from) { return using(:or_elim, from, at) }
    if fact is :held(:binary(:implication, left, _), from) and @follows(left, without(at, facts)) {
      return using(:implies_elim, from, at)
    }
  }

  // Whatever's left to use puts another goal in this one's place, so this one has to be denied.
  if needs_goal { return ([:on_goal(:contradiction)], none) }

  at = facts.find_where(fact => not fact.is_letter()) else panic("clashing letters close a branch")
  :denied(_, way) = facts[at] else panic("any that's held has been used")
  (way, at)
}

fn using(rule: AssumptionRule, from: Size, at: Size) -> (List<Move>, Size?) {
  ([:on_assumption(rule, from)], at)
}

fn Tableau.introduction(edit self, goal: Formula, facts: [Fact]) -> GoalRule? {
  match goal {
    :negation(_) => :not_intro
    :binary(:implication, _, _) => :implies_intro
    :binary(:conjunction, _, _) => :and_intro
    :binary(:equivalence, _, _) => :iff_intro
    :binary(:disjunction, left, right) => {
      if @follows(left, facts) { return :or_intro_left }
      if @follows(right, facts) { :or_intro_right } else { none }
    }
    :truth(_) | :atom(_, _) | :equation(_, _) | :quantified(_, _, _) => none
  }
}

// Returns what the goal's assumptions say, from this position on.
fn facts_from(goal: Goal, first: Size) -> List<Fact> {
  var facts = List<Fact>()
  for position in first..goal.assumptions.size {
    if goal.assumptions[position] is :negation(body) {
      facts.append(denials(body, [:on_assumption(:not_elim, position)]))
    } else {
      facts.push(:held(goal.assumptions[position], position))
    }
  }

  facts
}

// A disjunction's sides are denied one by one, or else it could become the goal again and again.
fn denials(formula: Formula, way: [Move]) -> List<Fact> {
  :binary(:disjunction, left, right) = formula else return [:denied(formula, copy way)]
  denials(left, way + [:on_goal(:or_intro_left)])
    + denials(right, way + [:on_goal(:or_intro_right)])
}

fn without(at: Size, facts: [Fact]) -> List<Fact> { facts[..at] + facts[at + 1..] }

fn Fact.formula(self) -> read Formula {
  match self {
    :held(formula, _) | :denied(formula, _) => formula
  }
}

fn Fact.is_letter(self) -> Bool {
  @formula() is :atom(_, _) | :equation(_, _) | :quantified(_, _, _)
}

fn Tableau.follows(edit self, goal: Formula, facts: [Fact]) -> Bool {
  var row = Map<Formula, Bool>()
  for fact in facts {
    @work += fact.formula().weight()
    if fact.is_letter() { row[fact.formula()] = fact is :held(_, _) }
  }

  not @can_fail(goal, facts, edit row)
}

// Returns whether the row of the truth table can be filled in so that the facts hold and the goal
// doesn't.
fn Tableau.can_fail(edit self, goal: Formula, facts: [Fact], edit row: Map<Formula, Bool>) -> Bool {
  max_depth most_depth

  (not @is_true(goal, row)
      and facts.all(
        fact => @is_true(fact.formula(), row) == (fact is :held(_, _))
      )) catch Undecided(open) {
    for value in [false, true] {
      row[open.part] = value
      if @can_fail(goal, facts, edit row) { return true }
    }

    _ = row.swap_remove(open.part)
    false
  }
}

fn Tableau.is_true(edit self, formula: Formula, row: Map<Formula, Bool>) -> Bool {
  @work += 1
  if @work > most_work { fail OutOfTime {} }

  match formula {
    :truth(is_true) => is_true
    :negation(body) => not @is_true(body, row)
    :binary(:conjunction, left, right) => @is_true(left, row) and @is_true(right, row)
    :binary(:disjunction, left, right) => @is_true(left, row) or @is_true(right, row)
    :binary(:implication, left, right) => not @is_true(left, row) or @is_true(right, row)
    :binary(:equivalence, left, right) => @is_true(left, row) == @is_true(right, row)
    :atom(_, _) | :equation(_, _) | :quantified(_, _, _) => row.get(formula)
      else fail Undecided { part: formula }
  }
}
