// Helpers for tests. Generated formulas have few letters and names, so they often match or clash.
import ./formula { Connective, Formula, Quantifier, Term }
import ./moves { Move }
import ./proof { Action, Proof }

pub type Name = a | x | y
pub type TermSketch = name(Name) | f(Name)

pub type Sketch =
  | truth(Bool)
  | p
  | q(TermSketch)
  | r(TermSketch, TermSketch)
  | negation(Sketch)
  | binary(Connective, Sketch, Sketch)
  | quantified(Quantifier, Name, Sketch)

pub fn Sketch.formula(self, variables: [Name] = []) -> Formula {
  match self {
    :truth(is_true) => :truth(is_true)
    :p => :atom("P", [])
    :q(only) => :atom("Q", [only.term(variables)])
    :r(first, second) => :atom("R", [first.term(variables), second.term(variables)])
    :negation(body) => :negation(body.formula(variables))
    :binary(connective, left, right) =>
      :binary(connective, left.formula(variables), right.formula(variables))
    :quantified(quantifier, name, body) =>
      :quantified(quantifier, name.name, body.formula(variables + [name]))
  }
}

// The name a is never bound, so that a quantifier called a has a constant to clash with.
fn TermSketch.term(self, variables: [Name]) -> Term {
  match self {
    :name(name) => if name != :a and variables.find(name) is some(level) {
      :bound(level)
    } else {
      :name(name.name)
    }
    :f(name) => :apply("f", [TermSketch.name(name).term(variables)])
  }
}

// Returns the proof after these moves, each made at the first open goal.
pub fn proof_after(claimed: Str, steps: [Move]) -> Proof {
  var work = Proof.new(claimed)
  for move in steps { work.apply(Action { goal: work.open_goals()[0], move }) }
  work
}

// Returns an action that's on offer, chosen by the two numbers. It closes a goal if it can.
pub fn some_action(work: Proof, goal_choice: u8, move_choice: u8) -> Action? {
  open = work.open_goals()
  if open.is_empty() { return none }

  goal = open[goal_choice % open.size]
  offered = moves.offers(work.goal(goal), work.symbols)
  closing = offered.filter(move => move is :on_assumption(:assumption, _))
  choices = if closing.is_empty() { offered } else { closing }
  Action { goal, move: choices[move_choice % choices.size] }
}
