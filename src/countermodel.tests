import ./exercises
import ./parser { parse_claim }

fn found(claimed: Str) -> Text { find(parse_claim(claimed)) else "none" }

test found {
  "P -> Q, Q |- P"                 => "when P is false, Q is true"
  "false"                          => "in every world"
  "P(a) |- P(f(a))"                => "in a world of just #1, #2, where a is #1, f(#1) is #2, P(#1) is true, P(#2) is false"
  "exists x P(x) |- forall x P(x)" => "in a world of just #1, #2, where P(#1) is false, P(#2) is true"
  "P | ~P"                         => "none"
}

test "= is true only of a thing and itself" {
  expect found("P(a), P(b) |- a = b")
    == "in a world of just #1, #2, where a is #1, b is #2, P(#1) is true, P(#2) is true"
  expect found("a = b, P(a) |- P(b)") == "none" and found("a = b |- f(a) = f(b)") == "none"
}

test "a world's size is given when an equation depends on it" {
  expect found("exists x y. x != y") == "in a world of just #1"
  expect found("forall x y x = y") == "in a world of just #1, #2"
  expect found("P |- exists x y. x != y") == "in a world of just #1, where P is true"
}

test "the quantifiers can't be swapped" {
  expect found("forall x exists y R(x, y) |- exists y forall x R(x, y)") != "none"
}

test "no exercise has a countermodel" {
  for exercise in exercises.all { expect found(exercise.source) == "none" }
}

test "it gives up on a claim with too many cases" {
  expect found("forall x ".repeat(40) + "true") == "none"
}
