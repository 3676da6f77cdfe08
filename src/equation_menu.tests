import ./moves { Move }
import ./instances
import ./samples { Sketch, proof_after }

fn choices_after(claimed: Str, steps: [Move] = []) -> List<Choice> {
  work = proof_after(claimed, steps)
  choices(work.goal(work.open_goals()[0]), work.symbols)
}

fn results(claimed: Str) -> Text { choices_after(claimed).map(choice => choice.text).join("; ") }

test results {
  "a = b |- b = a"                 => "b = b; a = a"
  "a = b |- R(a, a)"               => "R(b, a); R(a, b); R(b, b)"
  "a = b |- P(a) & ~Q(g(c, f(a)))" => "P(b) ∧ ¬Q(g(c, f(a))); P(a) ∧ ¬Q(g(c, f(b))); P(b) ∧ ¬Q(g(c, f(b)))"
  "a = b, P(a) |- Q"               => "P(b)"
  "a = b, b = c |- a = c"          => "b = c; a = c; a = c; a = b"
  "a = f(a) |- P(f(a))"            => "P(f(f(a))); P(a)"
  "x = b |- forall x R(x, b)"      => "∀x' R(x', x)"
  "f(x) = b |- forall x P(f(x))"   => ""
  "a = b |- forall x P(f(x, a))"   => "∀x P(f(x, b))"
  "a = b |- P(c)"                  => ""
  "a != b, a = b -> Q |- P(a)"     => ""
}

test "each choice says where it comes from, and what it would settle" {
  listed = choices_after("forall x f(x) = x, P(b) |- R(f(a), f(a))", [
    :on_assumption(:forall_elim, 0),
  ]).map(choice => "{choice.text} {choice.detail}")
  expect listed.size == 10
  expect listed[0] == "R(a, f(a)) from the goal, by 3 left to right, with a for ?1"
  expect listed[2] == "R(a, a) from the goal, by 3 left to right, in 2 places, with a for ?1"
  expect listed[9] == "P(f(b)) from assumption 2, by 3 right to left, with b for ?1"
}

test "a term that only the match makes the same is left as it is" {
  listed = choices_after("f(a) = b |- exists x T(f(a), f(a), f(x))", [:on_goal(:exists_intro)])
  expect listed[2].text == "T(f(a), f(a), b)" and listed[4].text == "T(b, b, f(?1))"
}

// A plain model, which works on text. Returns the text with `now` for each occurrence of `was` in
// turn, and then for all of them.
fn rewritings(text: Str, was: Str, now: Str) -> List<Text> {
  pieces = text.split_text(was).map(piece => "{piece}")
  singles = List.filled_by(pieces.size - 1, at => {
    pieces[..at + 1].join(was) + now + pieces[at + 1..].join(was)
  })

  if singles.size > 1 { singles + [pieces.join(now)] } else { singles }
}

// The formula is shown with the constant c where it had a, so that no variable is spelled like it.
test "the choices are those of a model that works on text" (sketch: Sketch) {
  instance = instances.Instance { constants: [instances.Constant { name: "a", term: :name("c") }] }
  formula = show(instance.apply(sketch.formula()))
  was = each("c", "f(c)")
  expected = rewritings(formula, was, "g(d)")

  // As an assumption the formula may be an equation too, with choices of its own.
  found = choices_after(each("{was} = g(d) |- {formula}", "g(d) = {was}, {formula} |- P"))
    .filter(choice => choice.move is :replace(use) and use.equation == 0)
  expect found.map(choice => choice.text) == expected
}
