import ./moves { Move }
import ./printer { show_sequent }
import ./proof { Proof }
import ./samples { Sketch, proof_after, sample_lemma, with_answers }

fn using(name: Str, reading: Size = 0, answers: [Text] = []) -> Move {
  :lemma(with_answers(sample_lemma(name).cite(reading), answers))
}

// Returns the goals that are left, or else the refusal.
fn left_by(claimed: Str, steps: [Move]) -> Text {
  work = proof_after(claimed, steps) catch refusal { return refusal.reason }
  work.open_goals().map(id => show(work.goal(id).conclusion)).join("; ")
}

test "a lemma can be read with its conclusion taken apart" {
  expect sample_lemma("vacuous").readings.map(theorem => show_sequent(theorem.statement))
    == ["P ↔ ∀x P", "P → ∀x P", "P ⊢ ∀x P", "P ⊢ P", "∀x P → P", "∀x P ⊢ P"]
}

test "letters stand for formulas" {
  expect proof_after("~A & (B | C) -> (B | C) & ~A", [using("swap")]).is_finished()
  expect left_by("A & ~B", [using("swap", 1)]) == "¬B ∧ A"
  expect left_by("exists y forall z. R(y, z) & Q(b)", [using("witness")]) == "∀z (R(?1, z) ∧ Q(b))"
  expect left_by("S(b, b)", [using("diagonal", 1)]) == "∀x ∀y S(x, y)"
}

test "letters stand for equations" {
  expect left_by("exists x x = c", [using("witness")]) == "?1 = c"
  expect left_by("a = b & c != d", [using("swap", 1)]) == "c ≠ d ∧ a = b"
  expect left_by("f(b) = f(b)", [using("diagonal", 1)]) == "∀x ∀y (x = y)"
}

// In these conclusions, each letter's arguments are different variables.
test "a lemma matches every instance of its conclusion" (p: Sketch, q: Sketch) {
  instance = Instance {
    definitions: [
      Definition { letter: "P", arity: 0, body: p.formula() },
      Definition { letter: "Q", arity: 0, body: q.formula() },
      Definition { letter: "P", arity: 1, body: p.formula([:x]) },
    ],
  }

  for name in ["swap", "tollens", "vacuous", "witness"] {
    lemma = sample_lemma(name)
    for reading, theorem in lemma.readings {
      goal = Proof.new(show(instance.apply(theorem.statement.conclusion)))
      expect moves.matches(lemma.cite(reading), goal.goal(0), goal.symbols)
    }
  }
}

test "the student says what the goal doesn't decide" {
  expect sample_lemma("both")
      .cite(0)
      .open_letters()
      .map(letter => letter.heading(letter.plain_variables()))
    == ["Q(x)"]
  expect left_by("~A", [using("tollens", 0, ["B & C"])]) == "A → B ∧ C; ¬(B ∧ C)"
  expect left_by("forall y A(y)", [using("both", 0, ["exists y R(x, y)"])])
    == "∀x (A(x) ∧ ∃y R(x, y))"
  expect left_by("~A", [using("tollens")]).contains("needs a formula for each letter")
}

test "a lemma settles unknowns, and its own are settled later" {
  expect proof_after("exists x. P(x) & Q -> Q & P(c)", [:on_goal(:exists_intro), using("swap")])
    .is_finished()
  expect proof_after("Q(f(c)) |- exists x Q(x)", [using("witness"), :on_assumption(:assumption, 0)])
    .is_finished()
}

test "a refusal says what didn't match" {
  expect left_by("A & B -> A & B", [using("swap")])
    == "swap concludes P ∧ Q → Q ∧ P, which doesn't match the goal: B isn't A."
  expect left_by("A | B", [using("swap", 1)])
    .ends_with("Q ∧ P is a conjunction, but A ∨ B is a disjunction.")
}

test "a lemma can't capture a variable, or let a name escape" {
  expect left_by("Q(x) |- forall x Q(x)", [using("vacuous", 2)])
    .ends_with("P would have to be Q(x), but it can't depend on x.")
  expect left_by("forall y Q(x)", [using("vacuous", 2)]) == "Q(x)"
  expect left_by("exists x forall y. P(x) & Q -> Q & P(y)", [
    :on_goal(:exists_intro),
    :on_goal(:forall_intro),
    using("swap"),
  ]).contains("would escape")
}

fn open_functions(name: Str, claimed: Str, steps: [Move] = []) -> List<Text> {
  work = proof_after(claimed, steps)
  goal = work.goal(work.open_goals()[0])
  var symbols = copy work.symbols
  instance = sample_lemma(name).cite(0).instance_for(goal.conclusion, goal.names, edit symbols)
  function_letters.left_open(instance).map(letter => letter.name)
}

test "a function letter stands for one letter with as many arguments" {
  expect left_by("S(h(c), g(g(d)))", [using("images")]) == "∀x ∀y S(x, g(y))"
  expect left_by("f(c) = f(f(d))", [using("images")]) == "∀x ∀y (x = f(y))"
  expect left_by("g(c) = h(d)", [using("congruence")]).ends_with("with g for f, g(?2) isn't h(d).")
  expect left_by("g(c, c) = g(d, d)", [using("congruence")]).ends_with("f(?1) isn't g(c, c).")
  expect left_by("c = d", [using("congruence")]).ends_with("f(?1) isn't c.")
}

test "a function letter isn't mistaken for the goal's own of that name" {
  expect left_by("forall x R(f(x), x) -> R(f(g(c)), g(c))", [using("instance")]) == ""
  expect left_by("forall x R(f(x), x) -> R(g(g(c)), g(c))", [using("instance")])
    .ends_with("f(f(?1)) isn't g(g(c)).")
}

test "an unknown doesn't decide a function letter, unless the match settles it" {
  any_term: List<Move> = [:on_goal(:exists_intro)]
  expect open_functions("congruence", "exists x x = g(c)", any_term).is_empty()
  expect open_functions("congruence", "exists x x = x", any_term) == ["f"]
  expect open_functions("images", "exists x S(x, k(k(c)))", any_term) == ["g"]
  expect open_functions("instance", "forall x Q -> Q") == ["f"]
  expect open_functions("instance", "exists y. forall x R(x, x) -> R(y, g(c))", any_term).is_empty()
  expect left_by("exists x x = x", any_term + [using("congruence")])
    == "congruence needs a letter for each function that the goal doesn't decide."

  // Here g has to be the same as h, so one answer does for both.
  expect open_functions("images", "exists x S(x, x)", any_term) == ["h", "f"]
}

type FunctionLetter = f | g | h

test "a lemma matches whatever its function letters are renamed to" (
  p: Sketch,
  letters: [FunctionLetter; 3],
) {
  instance = Instance {
    definitions: [Definition { letter: "P", arity: 1, body: p.formula([:x]) }],
    functions: List.filled_by(3, at => {
      Renaming { letter: FunctionLetter.all[at].name, arity: 1, stands_for: letters[at].name }
    }),
  }

  lemma = sample_lemma(each("congruence", "images", "instance"))
  goal = Proof.new(show(instance.apply(lemma.readings[0].statement.conclusion)))
  expect moves.matches(lemma.cite(0), goal.goal(0), goal.symbols)
}
