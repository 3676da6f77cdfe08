// The terms and formulas of first-order logic.
//
// A bound variable has no name, only a level: 0 belongs to the outermost quantifier of the whole
// formula, 1 to the next one in, and so on. So a quantifier has no way to capture a name.
import ./meaning
import ./syntax { has, sequent_has, term_has }

pub type Term =
  | bound(level: Size)
  // A constant, or a name that a rule introduced as arbitrary.
  | name(Text)
  | apply(function: Text, List<Term>)
  // A term that's left for a later step to settle.
  | unknown(number: Size)

pub table Connective | symbol: Str {
  conjunction        | "∧"
  disjunction        | "∨"
  implication        | "→"
  equivalence        | "↔"
}

pub table Quantifier | symbol: Str {
  universal          | "∀"
  existential        | "∃"
}

pub type Formula =
  | truth(Bool)
  | atom(letter: Text, List<Term>)
  | equation(Term, Term)
  | negation(Formula)
  | binary(Connective, Formula, Formula)
  // The variable's name is only for showing the formula.
  | quantified(Quantifier, variable: Text, Formula)

// Says that the conclusion follows from the assumptions.
pub data Sequent { assumptions: List<Formula>, conclusion: Formula }

pub fn Sequent.formulas(self) -> List<Formula> { @assumptions + [@conclusion] }

pub fn Sequent.leaves(self) -> List<Term> {
  claim every leaf: Term { result.has(leaf) == sequent_has(self, leaf) }

  @assumptions.flat_map(formula => formula.leaves()) + @conclusion.leaves()
}

// Returns the variables, names and unknowns in the term, from left to right.
pub fn Term.leaves(self) -> List<Term> {
  claim every leaf: Term { result.has(leaf) == term_has(self, leaf) }

  if self is :apply(_, arguments) { arguments.flat_map(term => term.leaves()) } else { [self] }
}

pub fn Formula.leaves(self) -> List<Term> {
  claim every leaf: Term { result.has(leaf) == has(self, leaf) }

  match self {
    :truth(_) => []
    :atom(_, arguments) => arguments.flat_map(term => term.leaves())
    :equation(left, right) => left.leaves() + right.leaves()
    :negation(body) | :quantified(_, _, body) => body.leaves()
    :binary(_, left, right) => left.leaves() + right.leaves()
  }
}

pub fn Term.mentions(self, name: Str) -> Bool {
  claim result == meaning.occurs_in_term(name, self)
  claim result == term_has(self, :name(name))

  match self {
    :name(own) => own == name
    :apply(_, arguments) => arguments.any(term => term.mentions(name))
    :bound(_) | :unknown(_) => false
  }
}

pub fn Formula.mentions(self, name: Str) -> Bool {
  claim result == meaning.occurs(name, self)
  claim result == has(self, :name(name))

  match self {
    :truth(_) => false
    :atom(_, arguments) => arguments.any(term => term.mentions(name))
    :equation(left, right) => left.mentions(name) or right.mentions(name)
    :negation(body) | :quantified(_, _, body) => body.mentions(name)
    :binary(_, left, right) => left.mentions(name) or right.mentions(name)
  }
}

pub fn Formula.has_equation(self) -> Bool {
  match self {
    :equation(_, _) => true
    :truth(_) | :atom(_, _) => false
    :negation(body) | :quantified(_, _, body) => body.has_equation()
    :binary(_, left, right) => left.has_equation() or right.has_equation()
  }
}

// Counts the formula's symbols, leaving out function letters.
pub fn Formula.weight(self) -> Int {
  match self {
    :truth(_) => 1
    :atom(_, arguments) => 1 + arguments.sum(term => term.leaves().size)
    :equation(left, right) => 1 + left.leaves().size + right.leaves().size
    :negation(body) | :quantified(_, _, body) => 1 + body.weight()
    :binary(_, left, right) => 1 + left.weight() + right.weight()
  }
}
