// Formulas for generated tests. They have few letters and names, so that they often match or clash.
import ./formula { Connective, Formula, Quantifier, Term }

pub type Name = a | x | y
pub type TermSketch = name(Name) | f(Name)

pub type Sketch =
  | truth(Bool)
  | p
  | q(TermSketch)
  | r(TermSketch, TermSketch)
  | negation(Sketch)
  | binary(Connective, Sketch, Sketch)
  | quantified(Quantifier, Name, Sketch)

pub fn Sketch.formula(self, variables: [Name] = []) -> Formula {
  match self {
    :truth(is_true) => :truth(is_true)
    :p => :atom("P", [])
    :q(only) => :atom("Q", [only.term(variables)])
    :r(first, second) => :atom("R", [first.term(variables), second.term(variables)])
    :negation(body) => :negation(body.formula(variables))
    :binary(connective, left, right) =>
      :binary(connective, left.formula(variables), right.formula(variables))
    :quantified(quantifier, name, body) =>
      :quantified(quantifier, name.name, body.formula(variables + [name]))
  }
}

// The name a is never bound, so that a quantifier called a has a constant to clash with.
fn TermSketch.term(self, variables: [Name]) -> Term {
  match self {
    :name(name) => if name != :a and variables.find(name) is some(level) {
      :bound(level)
    } else {
      :name(name.name)
    }
    :f(name) => :apply("f", [TermSketch.name(name).term(variables)])
  }
}
