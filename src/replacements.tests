import ./moves { Move }
import ./samples { proof_after }

fn menu(claimed: Str, steps: [Move] = []) -> List<Choice> {
  work = proof_after(claimed, steps)
  choices(work.goal(work.open_goals()[0]), work.symbols)
}

fn results(claimed: Str) -> Text { menu(claimed).map(choice => choice.text).join("; ") }

test results {
  "a = b |- b = a"                 => "b = b; a = a"
  "a = b |- R(a, a)"               => "R(b, a); R(a, b); R(b, b)"
  "a = b |- P(a) & ~Q(g(c, f(a)))" => "P(b) ∧ ¬Q(g(c, f(a))); P(a) ∧ ¬Q(g(c, f(b))); P(b) ∧ ¬Q(g(c, f(b)))"
  "a = b, P(a) |- Q"               => "P(b)"
  "a = b, b = c |- a = c"          => "b = c; a = c; a = c; a = b"
  "a = f(a) |- P(f(a))"            => "P(f(f(a))); P(a)"
  "x = b |- forall x R(x, b)"      => "∀x' R(x', x)"
  "f(x) = b |- forall x P(f(x))"   => ""
  "a = b |- forall x P(f(x, a))"   => "∀x P(f(x, b))"
  "a = b |- P(c)"                  => ""
  "a != b, a = b -> Q |- P(a)"     => ""
}

test "each choice says where it comes from, and what it would settle" {
  listed = menu("forall x f(x) = x, P(b) |- R(f(a), f(a))", [:on_assumption(:forall_elim, 0)])
    .map(choice => "{choice.text} {choice.detail}")
  expect listed.size == 10
  expect listed[0] == "R(a, f(a)) from the goal, by 3 left to right, with a for ?1"
  expect listed[2] == "R(a, a) from the goal, by 3 left to right, in 2 places, with a for ?1"
  expect listed[9] == "P(f(b)) from assumption 2, by 3 right to left, with b for ?1"
}

test "a term that only the match makes the same is left as it is" {
  listed = menu("f(a) = b |- exists x T(f(a), f(a), f(x))", [:on_goal(:exists_intro)])
  expect listed[2].text == "T(f(a), f(a), b)" and listed[4].text == "T(b, b, f(?1))"
}
