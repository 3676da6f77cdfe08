import ./formula { Sequent }
import ./printer { show_sequent }
import ./samples { replacing }

fn goal_of(statement: Sequent) -> Goal {
  Goal { assumptions: statement.assumptions, conclusion: statement.conclusion }
}

// Returns the subgoals with what each assumes, or else the refusal.
fn outcome(claimed: Str, move: Move) -> Text {
  statement = parser.parse_claim(claimed)
  step = attempt(move, goal_of(statement), Symbols.new(statement)) catch refusal {
    return refusal.reason
  }

  step.subgoals
    .map(subgoal => show_sequent(Sequent {
      assumptions: subgoal.assumes,
      conclusion: subgoal.conclusion,
    }))
    .join("; ")
}

test outcome {
  "true", :on_goal(:true_intro)                            => ""
  "P & Q", :on_goal(:and_intro)                            => "P; Q"
  "P | Q", :on_goal(:or_intro_left)                        => "P"
  "P | Q", :on_goal(:or_intro_right)                       => "Q"
  "P -> Q", :on_goal(:implies_intro)                       => "P ⊢ Q"
  "P <-> Q", :on_goal(:iff_intro)                          => "P ⊢ Q; Q ⊢ P"
  "~P", :on_goal(:not_intro)                               => "P ⊢ ⊥"
  "forall x R(x, a)", :on_goal(:forall_intro)              => "R(b, a)"
  "exists x P(x)", :on_goal(:exists_intro)                 => "P(?1)"
  "f(a) = f(a)", :on_goal(:equals_intro)                   => ""
  "P", :on_goal(:contradiction)                            => "¬P ⊢ ⊥"
  "P |- P", :on_assumption(:assumption, 0)                 => ""
  "false |- P", :on_assumption(:false_elim, 0)             => ""
  "P & Q |- R", :on_assumption(:and_elim, 0)               => "P, Q ⊢ R"
  "P | Q |- R", :on_assumption(:or_elim, 0)                => "P ⊢ R; Q ⊢ R"
  "P -> Q |- R", :on_assumption(:implies_elim, 0)          => "P; Q ⊢ R"
  "P -> Q |- Q", :on_assumption(:implies_elim, 0)          => "P"
  "P <-> Q |- R", :on_assumption(:iff_elim, 0)             => "P → Q, Q → P ⊢ R"
  "~P |- R", :on_assumption(:not_elim, 0)                  => "P"
  "forall x P(x) |- R", :on_assumption(:forall_elim, 0)    => "P(?1) ⊢ R"
  "exists x P(x) |- Q(a)", :on_assumption(:exists_elim, 0) => "P(b) ⊢ Q(a)"
  "P", :have("Q | R")                                      => "Q ∨ R; Q ∨ R ⊢ P"
}

test "a refusal says what didn't match" {
  expect outcome("P | Q", :on_goal(:and_intro))
    == "∧I needs a goal of the form A ∧ B, but P ∨ Q is a disjunction."
  expect outcome("~P |- Q", :on_assumption(:or_elim, 0))
    == "∨E needs an assumption of the form A ∨ B, but ¬P is a negation."
  expect outcome("P(a) |- P(b)", :on_assumption(:assumption, 0))
    == "Assumption 1 doesn't match the goal: a isn't b."
  expect outcome("P |- P", :on_assumption(:assumption, 1))
    == "That assumption isn't in scope at this goal."
  expect outcome("P", :on_goal(:equals_intro))
    == "=I needs a goal of the form t = t, but P is atomic."
  expect outcome("P", :have("Q(?1)")) == "There's no unknown ?1."
  expect outcome("P", :settle("?1")).starts_with("Write an unknown, = and a term")
  expect outcome("P", :settle("a = b")).starts_with("Write an unknown before the =")
}

test "=E leaves the changed goal, or adds the changed assumption" {
  expect outcome("a = b |- R(a, a)", replacing(0, none, [[1]])) == "R(a, b)"
  expect outcome("a = b |- R(a, a)", replacing(0, none, [[0], [1]])) == "R(b, b)"
  expect outcome("a = b, P(f(a)) |- Q", replacing(0, 1, [[0, 0]])) == "P(f(b)) ⊢ Q"
  expect outcome("a = x |- forall x R(x, a)", replacing(0, none, [[1]])) == "∀x' R(x', x)"
}

test "=E refuses what only an edited file could ask for" {
  claimed = "a = b, P(a) |- forall x R(x, a, c)"
  for (move, reason) in [
    (replacing(1, none, [[1]]), "That isn't an equation in scope at this goal."),
    (replacing(2, none, [[1]]), "That isn't an equation in scope at this goal."),
    (replacing(0, 0, [[0]]), "An equation can't be used on itself."),
    (replacing(0, 2, [[0]]), "That assumption isn't in scope at this goal."),
    (replacing(0, none, []), "=E needs a place."),
    (replacing(0, 1, [[]]), "There's no such place in P(a)."),
    (replacing(0, 1, [[0, 0]]), "There's no such place in P(a)."),
    (replacing(0, none, [[0]]), "That term holds a quantifier's variable."),
    (replacing(0, none, [[2]]), "a isn't c."),
    (replacing(0, none, [[1], [2]]), "Those places don't all hold the same term."),
    (replacing(0, none, [[1], [0]]), "Those places don't all hold the same term."),
  ] {
    expect outcome(claimed, move) == reason
  }
}

test "exactly the rules that fit are offered" {
  statement = parser.parse_claim("P & Q, P | R, P | Q |- P | Q")
  expected: List<Move> = [
    :on_goal(:or_intro_left),
    :on_goal(:or_intro_right),
    :on_goal(:contradiction),
    :on_assumption(:assumption, 2),
    :on_assumption(:and_elim, 0),
    :on_assumption(:or_elim, 1),
    :on_assumption(:or_elim, 2),
  ]
  expect offers(goal_of(statement), Symbols.new(statement)) == expected
}
