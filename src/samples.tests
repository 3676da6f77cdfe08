// Helpers for tests. Generated formulas have few letters and names, so they often match or clash.
import random
import ./formula { Connective, Formula, Quantifier, Sequent, Term }
import ./kernel { Replacement }
import ./lemmas { Answer, Citation, Lemma }
import ./moves { Move }
import ./places { Route }
import ./printer { show_sequent }
import ./proof { Action, Proof }

pub type Name = a | x | y
pub type TermSketch = name(Name) | f(Name)

pub type Sketch =
  | truth(Bool)
  | p
  | q(TermSketch)
  | r(TermSketch, TermSketch)
  | equation(TermSketch, TermSketch)
  | negation(Sketch)
  | binary(Connective, Sketch, Sketch)
  | quantified(Quantifier, Name, Sketch)

pub fn Sketch.formula(self, variables: [Name] = []) -> Formula {
  match self {
    :truth(is_true) => :truth(is_true)
    :p => :atom("P", [])
    :q(only) => :atom("Q", [only.term(variables)])
    :r(first, second) => :atom("R", [first.term(variables), second.term(variables)])
    :equation(left, right) => :equation(left.term(variables), right.term(variables))
    :negation(body) => :negation(body.formula(variables))
    :binary(connective, left, right) =>
      :binary(connective, left.formula(variables), right.formula(variables))
    :quantified(quantifier, name, body) =>
      :quantified(quantifier, name.name, body.formula(variables + [name]))
  }
}

// The name a is never bound, so that a quantifier called a has a constant to clash with.
fn TermSketch.term(self, variables: [Name]) -> Term {
  match self {
    :name(name) => if name != :a and variables.find(name) is some(level) {
      :bound(level)
    } else {
      :name(name.name)
    }
    :f(name) => :apply("f", [TermSketch.name(name).term(variables)])
  }
}

// Returns the proof after these moves, each made at the first open goal.
pub fn proof_after(claimed: Str, steps: [Move]) -> Proof {
  var work = Proof.new(claimed)
  for move in steps { work.apply(Action { goal: work.open_goals()[0], move }) }
  work
}

// Closes the goal with the assumption at this position.
pub fn by(position: Size) -> Move { :on_assumption(:assumption, position) }

// =E from left to right.
pub fn replacing(equation: Size, target: Size?, routes: [Route]) -> Move {
  :replace(Replacement { equation, is_reversed: false, target, routes: copy routes })
}

// Gives these formulas for the lemma's first open letters, in terms of x, y and z.
pub fn with_answers(take citation: Citation, formulas: [Text]) -> Citation {
  letters = citation.open_letters()
  for at, formula in formulas {
    citation.answers.push(Answer { variables: letters[at].plain_variables(), formula })
  }

  citation
}

fn lemma(name: Str, claimed: Str, steps: [Move]) -> Lemma {
  Lemma.new(name, proof_after(claimed, steps).theorem else panic("{name} isn't finished"))
}

pub fn sample_lemma(name: Str) -> Lemma {
  sample_lemmas().first_where(own => own.name == name) else panic("there's no {name}")
}

pub fn sample_lemmas() -> List<Lemma> {
  [
    lemma("swap", "P & Q -> Q & P", [
      :on_goal(:implies_intro),
      :on_assumption(:and_elim, 0),
      :on_goal(:and_intro),
      by(2),
      by(1),
    ]),
    lemma("tollens", "P -> Q, ~Q |- ~P", [
      :on_goal(:not_intro),
      :on_assumption(:not_elim, 1),
      :on_assumption(:implies_elim, 0),
      by(2),
    ]),
    lemma("vacuous", "P <-> forall x P", [
      :on_goal(:iff_intro),
      :on_goal(:forall_intro),
      by(0),
      :on_assumption(:forall_elim, 0),
      by(1),
    ]),
    lemma("diagonal", "forall x y R(x, y) |- forall x R(x, x)", [
      :on_goal(:forall_intro),
      :on_assumption(:forall_elim, 0),
      :on_assumption(:forall_elim, 1),
      by(2),
    ]),
    lemma("witness", "P(a) |- exists x P(x)", [:on_goal(:exists_intro), by(0)]),
    lemma("both", "forall x. P(x) & Q(x) |- forall x P(x)", [
      :on_goal(:forall_intro),
      :on_assumption(:forall_elim, 0),
      :on_assumption(:and_elim, 1),
      by(2),
    ]),
    lemma("congruence", "a = b |- f(a) = f(b)", [
      replacing(0, none, [[0, 0]]),
      :on_goal(:equals_intro),
    ]),
    lemma("images", "forall x y R(x, h(y)) |- R(g(a), h(f(b)))", [
      :on_assumption(:forall_elim, 0),
      :on_assumption(:forall_elim, 1),
      by(2),
    ]),
    lemma("instance", "forall x P(x) -> P(f(a))", [
      :on_goal(:implies_intro),
      :on_assumption(:forall_elim, 0),
      by(1),
    ]),
  ]
}

// Returns a valid claim with no quantifier or equation, up to four letters and this many
// connectives.
pub fn valid_claim(connectives: Size, edit rng: random.Rng) -> Text {
  // Claims with few kinds of connective, such as just ↔, are harder than a mix of them all.
  kinds =
    List.filled_by(rng.below(6) + 1, _ => Connective.all.get(rng.below(5))) + [some(:equivalence)]
  letters = ["P", "Q", "R", "S"][rng.below(3)..].map(letter => Formula.atom(letter, []))
  loop {
    var formulas = List<Formula>(), left: Int = connectives
    for _ in 0..rng.below(4) {
      size = rng.below(left + 1)
      formulas.push(any_formula(size, kinds, letters, edit rng))
      left -= size
    }

    claimed = Sequent {
      assumptions: formulas,
      conclusion: any_formula(left, kinds, letters, edit rng),
    }

    is_valid = every row in 0..16 {
      is_true_in(row, claimed.conclusion) or not formulas.all(formula => is_true_in(row, formula))
    }

    if is_valid { return show_sequent(claimed) }
  }
}

// A kind that's none stands for ¬.
fn any_formula(
  size: Int,
  kinds: [Connective?],
  letters: [Formula],
  edit rng: random.Rng,
) -> Formula {
  if size == 0 {
    return if rng.below(30) == 0 {
      :truth(rng.below(2) == 0)
    } else {
      letters[rng.below(letters.size)]
    }
  }

  kind = kinds[rng.below(kinds.size)]
    else return :negation(any_formula(size - 1, kinds, letters, edit rng))
  on_left = rng.below(size)
  left = any_formula(on_left, kinds, letters, edit rng)
  :binary(kind, left, any_formula(size - 1 - on_left, kinds, letters, edit rng))
}

// The row's bits say which of P, Q, R and S are true.
fn is_true_in(row: Int, formula: Formula) -> Bool {
  match formula {
    :truth(is_true) => is_true
    :atom(letter, _) => (row >> (letter[0] - 'P')) & 1 == 1
    :negation(body) => not is_true_in(row, body)
    :binary(connective, left, right) => {
      (a, b) = (is_true_in(row, left), is_true_in(row, right))
      match connective {
        :conjunction => a and b
        :disjunction => a or b
        :implication => b or not a
        :equivalence => a == b
      }
    }
    :equation(_, _) | :quantified(_, _, _) => panic("it has only letters and connectives")
  }
}
