import ./printer { show, show_sequent }
import ./refusal { Refusal }
import ./samples { Sketch }

fn read_back(text: Str) -> Text {
  show_sequent(parse_claim(text)) catch Refusal(refusal) { refusal.reason }
}

test read_back {
  "P & Q -> Q | ~R"                   => "P ∧ Q → Q ∨ ¬R"
  "P -> Q -> R <-> S"                 => "(P → (Q → R)) ↔ S"
  "P | Q & R | S"                     => "P ∨ (Q ∧ R) ∨ S"
  "(P & Q) & R"                       => "(P ∧ Q) ∧ R"
  `not P and true or false /\ Q \/ R` => "(¬P ∧ ⊤) ∨ (⊥ ∧ Q) ∨ R"
  "P, P -> Q |- Q"                    => "P, P → Q ⊢ Q"
  "|- P"                              => "P"
  "forall x. P(x) -> Q(f(x, 0))"      => "∀x (P(x) → Q(f(x, 0)))"
  "forall x P(x) -> Q(x)"             => "∀x P(x) → Q(x)"
  "∀x∃yR(x,y)"                        => "∀x ∃y R(x, y)"
  "forall x y exists z. R(x, y, z)"   => "∀x ∀y ∃z R(x, y, z)"
  "forall x. P(x) & exists x. Q(x)"   => "∀x (P(x) ∧ ∃x' Q(x'))"
  ""                                  => "Expected a formula, such as P or R(a, b), at the end."
  "p & Q"                             => `Expected a formula, such as P or R(a, b), at "p & Q".`
  "(P & Q"                            => "Expected a connective or ) at the end."
  "P Q"                               => `Expected a connective or the end at "Q".`
  "P, Q"                              => "Expected |- and a conclusion at the end."
  "P(A)"                              => `Expected a term in lower case, such as a or f(x), at "A)".`
  "P(a b)"                            => `Expected a comma or ) at "b)".`
  "forall P"                          => `Expected a variable, such as x, at "P".`
  "P(?1)"                             => "A claim can't have an unknown in it."
}

test "an equation can stand wherever a predicate can" {
  for (typed, shown) in [
    ("~a = b", "a ≠ b"),
    ("a != b", "a ≠ b"),
    ("a ≠ b", "a ≠ b"),
    ("not a=b", "a ≠ b"),
    ("not(a = b)", "a ≠ b"),
    ("~a != b", "¬(a ≠ b)"),
    ("a = b & P -> f(a, 0) != b", "a = b ∧ P → f(a, 0) ≠ b"),
    ("a = b, 0 = a |- b = 0", "a = b, 0 = a ⊢ b = 0"),
    ("forall x y x = y", "∀x ∀y (x = y)"),
    ("forall x y (x = y)", "∀x ∀y (x = y)"),
    ("forall x y(f(x) = y) | P", "∀x ∀y (f(x) = y) ∨ P"),
    ("exists x f(x) = a", "∃x (f(x) = a)"),
    ("exists x y x != y", "∃x ∃y (x ≠ y)"),
    ("exists x x = a & P(x)", "∃x (x = a) ∧ P(x)"),
    ("forall x not(not(x)) = x", "∀x (not(not(x)) = x)"),
    ("true != false", "true ≠ false"),
  ] {
    expect read_back(typed) == shown and read_back(shown) == shown
  }
}

test "a wrong equation is refused with a reason" {
  expect read_back("a = b = c") == "An equation has just two sides. Join two equations with &."
  expect read_back("P = Q").starts_with("= goes between terms")
  expect read_back("P => Q") == `Expected a connective or the end at "=> Q".`
  expect read_back("a") == `Expected a formula, such as P or R(a, b), at "a".`
  expect read_back("a = P") == `Expected a term in lower case, such as a or f(x), at "P".`
  expect read_back("f(a b) = c") == `Expected a comma or ) at "b) = c".`
  expect read_back("?1 = a") == "A claim can't have an unknown in it."
}

test "a variable is shown under another name if its own would capture" {
  formula: Formula = :quantified(:universal, "x", :atom("R", [:bound(0), :name("x")]))
  expect show(formula) == "∀x' R(x', x)"
}

test "a formula that's nested too deeply is refused" {
  for start in ["(", "~", "P & ", "forall x ", "P(" + "f(".repeat(5000)] {
    expect read_back(start.repeat(5000)) == "That's nested too deeply to read."
  }
}

fn without_variable_names(formula: Formula) -> Formula {
  match formula {
    :truth(_) | :atom(_, _) | :equation(_, _) => formula
    :negation(body) => :negation(without_variable_names(body))
    :binary(connective, left, right) =>
      :binary(connective, without_variable_names(left), without_variable_names(right))
    :quantified(quantifier, _, body) => :quantified(quantifier, "", without_variable_names(body))
  }
}

test "what's shown reads back as the same formula" (sketch: Sketch) {
  formula = sketch.formula()
  expect without_variable_names(parse_formula(show(formula))) == without_variable_names(formula)
}

test "any text is either read or refused" (text: Text) { expect not read_back(text).is_empty() }
