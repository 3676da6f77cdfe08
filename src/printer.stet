// Writes formulas as a textbook does. The parser reads all of it back.
import ./formula { Connective, Formula, Sequent, Term }

// `variables` has the names of the quantifiers around the term, the outermost first.
pub fn show_term(term: Term, variables: [Text] = []) -> Text {
  match term {
    :bound(level) => variables[level]
    :name(name) => name
    :apply(function, arguments) => show_call(function, arguments, variables)
    :unknown(number) => "?{number}"
  }
}

pub fn show(formula: Formula, variables: [Text] = []) -> Text {
  match formula {
    :truth(is_true) => if is_true { "⊤" } else { "⊥" }
    :atom(letter, arguments) => show_call(letter, arguments, variables)
    :equation(left, right) => "{show_term(left, variables)} = {show_term(right, variables)}"
    :negation(:equation(left, right)) =>
      "{show_term(left, variables)} ≠ {show_term(right, variables)}"
    :negation(body) => "¬{show_operand(body, variables)}"
    :binary(connective, left, right) => {
      is_chain = right is :binary(inner, _, _) and inner == connective and is_tight(inner)
      right_text = if is_chain {
        show(right, variables)
      } else {
        show_side(connective, right, variables)
      }

      "{show_side(connective, left, variables)} {connective.symbol} {right_text}"
    }
    :quantified(quantifier, wanted, body) => {
      variable = unused_variable(wanted, body, variables)
      "{quantifier.symbol}{variable} {show_operand(body, variables + [variable])}"
    }
  }
}

pub fn show_sequent(sequent: Sequent) -> Text {
  if sequent.assumptions.is_empty() { return show(sequent.conclusion) }
  "{show_all(sequent.assumptions)} ⊢ {show(sequent.conclusion)}"
}

pub fn show_all(formulas: [Formula]) -> Text { formulas.map(formula => show(formula)).join(", ") }

pub table describe(formula: Formula) -> Str {
  :truth(true)                    => "the constant ⊤"
  :truth(false)                   => "a contradiction"
  :atom(_, _)                     => "atomic"
  :equation(_, _)                 => "an equation"
  :negation(_)                    => "a negation"
  :binary(:conjunction, _, _)     => "a conjunction"
  :binary(:disjunction, _, _)     => "a disjunction"
  :binary(:implication, _, _)     => "an implication"
  :binary(:equivalence, _, _)     => "a biconditional"
  :quantified(:universal, _, _)   => "a ∀ formula"
  :quantified(:existential, _, _) => "an ∃ formula"
}

// Adds primes until the variable can't be mistaken for an outer one, or for a name in its scope.
pub fn unused_variable(wanted: Str, body: Formula, variables: [Text]) -> Text {
  var variable: Text = wanted
  while variables.has(variable) or body.mentions(variable) { variable.add("'") }
  variable
}

fn show_call(head: Str, arguments: [Term], variables: [Text]) -> Text {
  if arguments.is_empty() { return head }
  "{head}({arguments.map(term => show_term(term, variables)).join(", ")})"
}

fn show_operand(formula: Formula, variables: [Text]) -> Text {
  if formula is :binary(_, _, _) or has_sign(formula) {
    "({show(formula, variables)})"
  } else {
    show(formula, variables)
  }
}

// A reader is only expected to know that ∧ and ∨ bind more tightly than the arrows.
fn show_side(outer: Connective, side: Formula, variables: [Text]) -> Text {
  is_clear =
    has_sign(side) or (side is :binary(inner, _, _) and is_tight(inner) and not is_tight(outer))
  if is_clear { show(side, variables) } else { show_operand(side, variables) }
}

fn has_sign(formula: Formula) -> Bool { formula is :equation(_, _) | :negation(:equation(_, _)) }

fn is_tight(connective: Connective) -> Bool { connective is :conjunction | :disjunction }
