import random
import ./editor { Editor }
import ./exercises
import ./instances { Constant, Instance }
import ./printer { show }
import ./samples { Sketch, proof_after, replacing, valid_claim }
import ./wandering { offered_action, wander }

fn hint(work: Proof, id: Size) -> Hint {
  var guide = Guide.new()
  guide.hint(work, id)
}

// Returns the last hint, or none if following them finished the proof. After each, Tab is pressed
// as many times as the next of `tabs` says.
fn follow_hints(
  claimed: Str,
  first_steps: [Move] = [],
  tabs: [Int] = [0],
  most_steps: Int = 100,
) -> Hint? {
  var editor = Editor.new(Proof.new(claimed)), guide = Guide.new()
  for move in first_steps { editor.apply(move) }
  while not editor.now.proof.is_finished() {
    expect editor.past.size < most_steps
    next = guide.hint(editor.now.proof.value, editor.now.selected)
    :try_move(move) = next else return next
    expect guide.hint(editor.now.proof.value, editor.now.selected) == next
    known = editor.now.proof.nodes.size
    editor.apply(move)
    for id in known..editor.now.proof.nodes.size { expect_progress(editor.now.proof.value, id) }
    for _ in 0..tabs[editor.past.size % tabs.size] { editor.select_open_goal(true) }
  }

  none
}

// The goal has to differ from each one on the way to it.
fn expect_progress(work: Proof, id: Size) {
  var at = id
  while work.nodes[at].parent is some(parent) {
    expect work.goal(id) != work.goal(parent)
    at = parent
  }
}

test "following the hints finishes every exercise" {
  set_time_limit(120s)
  for exercise in exercises.all {
    expect (exercise.name, follow_hints(exercise.source)) == (exercise.name, none)
  }
}

test "following the hints finishes a beginner's claims" {
  claimed = each(
    "P, P -> Q |- Q | R",
    "P -> Q, R -> S, P | R |- Q | S",
    "P -> Q |- P -> Q | R",
    "P -> Q, ~(P & Q) |- ~P",
    "P, P -> Q, Q | R -> S |- S",
    "P(a), P(a) -> Q(a) |- exists x Q(x)",
  )

  expect follow_hints(claimed) is none
}

test "following the hints finishes any valid claim of four letters and a dozen connectives" (
  seed: u16,
) {
  set_time_limit(120s)
  var rng = random.new(seed)
  claimed = valid_claim(rng.below(13), edit rng)
  expect (claimed, follow_hints(claimed, most_steps: 2000)) == (claimed, none)
}

test "hints finish a claim that needs more guesses in a row than the search makes" {
  set_time_limit(120s)
  expect follow_hints("P |- Q | Q | Q | Q | Q | Q | Q | Q | Q | Q | P") is none
}

test "hints finish an exercise that was begun in a roundabout way" {
  claimed = "forall x y z. R(x, y) & R(y, z) -> R(x, z), forall x ~R(x, x) |- R(a, b) -> ~R(b, a)"
  expect follow_hints(claimed, [
    :on_goal(:implies_intro),
    :on_goal(:contradiction),
    :on_assumption(:forall_elim, 1),
  ]) is none
}

// The first proof that's found for each of these settles an equation to one like b = b.
test "hints don't waste an equation, and then get it again for ever" {
  set_time_limit(120s)
  for claimed in [
    "exists x P(x), forall x y. P(x) & P(y) -> x = y |- exists x forall y. P(y) <-> y = x",
    "exists x. P(x) & forall y. P(y) -> y = x |- forall x y. P(x) & P(y) -> x = y",
  ] {
    expect follow_hints(claimed) is none
  }
}

test "following the hints finishes a claim about a symmetric, transitive relation" {
  set_time_limit(120s)
  rules = "forall x y. R(x, y) -> R(y, x), forall x y z. R(x, y) & R(y, z) -> R(x, z)"
  expect follow_hints("{rules}, R(a, b), R(c, b) |- R(a, c)") is none
}

test "hints finish or give up within 100 steps on claims where they could go round" {
  set_time_limit(120s)
  claimed = each(
    "exists x P(x), forall x y. P(x) & P(y) -> R(x, y), forall x y. R(x, y) -> P(x) |- exists x forall y. P(y) <-> R(y, x)",
    "Q(a) | Q(a), exists x0 (Q(x0) | P(x0)) |- ((P(a) & P(a)) | (Q(a) <-> P(a))) | ((P(a) <-> Q(a)) <-> forall x0 P(x0))",
  )

  expect follow_hints(claimed) is none | some(:nothing_found)
}

// The search closes the second goal of →E first, and so settles the unknown that =E works inside.
test "hints finish a proof whose goals the editor takes in another order than the search" {
  set_time_limit(120s)
  expect follow_hints(
    each(
      "forall x. P(x) -> Q(x), P(f(a)), a = b |- Q(f(b))",
      "forall x. P(x) & R(x) -> Q(x), P(f(a)), R(f(b)), a = b |- Q(f(b))",
      "forall x. P(x) -> x = f(x), Q(f(f(c))), P(f(a)), S(f(c)), b = a, a = c |- Q(f(c))",
    )
  ) is none
}

// The search ends a focus here with an =E that only settles an unknown, and leaves the same goal.
test "hints finish a claim whose first proof has a step that leads back" {
  set_time_limit(120s)
  claimed = "a = b, exists x. x = x <-> forall y f(x) = y |- forall x y Q(x) -> R(c, a) | c = f(a)"
  expect follow_hints(claimed) is none
}

test "hints drop their plan when the student does something else, or undoes" {
  var editor = Editor.new(Proof.new("P, Q |- (P | R) & (R | Q)")), guide = Guide.new()
  expect guide.hint(editor.now.proof.value, 0) == :try_move(:on_goal(:and_intro))
  editor.apply(:on_goal(:and_intro))
  editor.apply(:on_goal(:or_intro_right))
  expect guide.hint(editor.now.proof.value, 3) is :dead_end(_)
  expect guide.hint(editor.now.proof.value, 2) == :try_move(:on_goal(:or_intro_right))

  // Goal 2 is now another one.
  expect editor.undo() and editor.undo()
  editor.apply(:have("P"))
  expect guide.hint(editor.now.proof.value, 2) == :try_move(:on_goal(:and_intro))
}

// Each of these can be used again on what it gives, or on what another gives.
const rules_that_feed_each_other = [
  "forall x y. R(x, y) -> R(y, x)",
  "forall x y. R(x, y) -> P(x)",
  "forall x y. P(x) & P(y) -> R(x, y)",
  "forall x y. P(x) & R(x, y) -> P(y)",
]

test "following the hints comes to an end, whichever goal each is asked at" (seed: u16) {
  set_time_limit(120s)
  var rng = random.new(seed), rules = rules_that_feed_each_other.map(rule => "{rule}")
  rng.shuffle(edit rules)
  facts = List.filled_by(3, _ => "R({Char("abc"[rng.below(3)])}, {Char("abc"[rng.below(3)])})")
  claimed = "{(rules[..3] + facts[..2]).join(", ")} |- {facts[2]}"
  for tabs in [List.filled(1, 0), List.filled_by(7, _ => rng.below(3))] {
    expect follow_hints(claimed, [], tabs) is none | some(:false_claim(_) | :nothing_found)
  }
}

test "hints don't undo the student's =E with another" {
  expect follow_hints("a = b, P(a) |- P(a)", [replacing(0, none, [[0]])]) is none
  expect hint(proof_after("a = b |- a = a", [replacing(0, none, [[0], [1]])]), 1)
    == :try_move(:on_goal(:equals_intro))
}

test "a hint never calls it false that equals can replace equals" (sketch: Sketch) {
  instance = Instance { constants: [Constant { name: "a", term: :apply("f", [:name("c")]) }] }
  claimed = "f(c) = a, {show(sketch.formula())} |- {show(instance.apply(sketch.formula()))}"
  expect countermodel.find(Proof.new(claimed).statement) is none
}

test "however an exercise was begun, hints come to an end and never repeat a goal" {
  set_time_limit(120s)
  var rng = random.new(each(0..32))
  for exercise in exercises.all {
    var work = Proof.new(exercise.source)
    begun = wander(edit work, rng.below(7), now => offered_action(now, 0, u8(rng.below(256))))
    _ = follow_hints(exercise.source, begun.map(action => action.move))
  }
}

test "a hint tells a false claim from a wrong turn" {
  expect hint(Proof.new("P | Q -> P"), 0) == :false_claim("when P is false, Q is true")
  expect hint(proof_after("P | ~P", [:on_goal(:or_intro_left)]), 1) == :dead_end("when P is false")
}

test "a hint says to undo if the only way on is back" {
  expect hint(proof_after("P, ~P, ~Q |- P", [:on_assumption(:not_elim, 2)]), 1) == :detour
}

test "a hint doesn't settle an unknown in a way that spoils another goal" {
  work = proof_after("P(a), P(b), P(c), Q(b) |- exists x. P(x) & Q(x)", [
    :on_goal(:exists_intro),
    :on_goal(:and_intro),
  ])
  expect hint(work, 2) == :try_move(:on_assumption(:assumption, 1))
}

test "there's no hint after an unknown was made too early" {
  expect hint(proof_after("exists x P(x) |- exists x P(x)", [:on_goal(:exists_intro)]), 1)
    == :nothing_found
}

test "hints that start a proof never lead it into a dead end" (sketch: Sketch) {
  formula = show(sketch.formula())
  expect follow_hints("{formula} |- ~~({formula}) & true") is none
  expect follow_hints(formula) is not some(:dead_end(_))
}

test "the search gives up on a claim that's only false in an infinite world" {
  endless =
    "forall x exists y R(x, y), forall x y z. R(x, y) & R(y, z) -> R(x, z) |- exists x R(x, x)"
  set_time_limit(120s)
  expect hint(Proof.new(endless), 0) == :nothing_found
}
