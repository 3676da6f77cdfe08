import random
import ./lemmas { Lemma }
import ./moves { Move }
import ./printer { show }
import ./proof { Reason }
import ./refusal { Refusal }
import ./samples { by, proof_after, replacing, sample_lemma, sample_lemmas, with_answers }
import ./wandering { any_action, wander }

const and_intro: Move = :on_goal(:and_intro)
const exists_intro: Move = :on_goal(:exists_intro)
const forall_intro: Move = :on_goal(:forall_intro)

// The goals from the top of the page to the bottom, with a mark on those that are open.
fn lines(work: Proof) -> List<Text> {
  work.reading_order().map(id => {
    "{if work.is_open(id) { "○ " } else { "" }}{show(work.goal(id).conclusion)}"
  })
}

// Takes back the step on the first line that reads like this.
fn without(work: Proof, shown: Str) -> Proof {
  at = lines(work).find_where(line => line == shown) else panic("no {shown} in {lines(work)}")
  without_step(work, work.reading_order()[at]).proof
}

test "a step goes with those on its goals, and earlier and later steps stay" {
  work = proof_after("P, Q |- P & ((Q & Q) | R) & (R | P)", [
    and_intro,
    by(0),
    and_intro,
    :on_goal(:or_intro_left),
    and_intro,
    by(1),
    by(1),
    :on_goal(:or_intro_right),
    by(0),
  ])
  rest = without(work, "(Q ∧ Q) ∨ R")
  expect work.is_finished() and not rest.is_finished()
  expect lines(rest) == lines(work)[..3] + ["○ (Q ∧ Q) ∨ R", "R ∨ P", "P"]
}

test "an open goal has no step to take back" {
  expect without_step(Proof.new("P"), 0) fails Refusal {
    reason: "This line has no step to take back.",
  }
}

test "an unknown is unknown again, even in goals that were made after it was settled" {
  work =
    proof_after("P(a) |- exists x. P(x) & Q(x) & R(x)", [exists_intro, and_intro, by(0), and_intro])
  expect lines(without(work, "P(a)"))[2..] == ["○ P(?1)", "Q(?1) ∧ R(?1)", "○ Q(?1)", "○ R(?1)"]
}

test "an unknown stays settled if a match that stays settles it too" {
  work = proof_after("P(a), Q(a) |- exists x. P(x) & Q(x)", [exists_intro, and_intro, by(0), by(1)])
  expect lines(without(work, "P(a)"))[2..] == ["○ P(a)", "Q(a)"]
  expect lines(without(without(work, "P(a)"), "Q(a)"))[2..] == ["○ P(?1)", "○ Q(?1)"]
}

test "= goes with its line, and stays on the line whose step goes" {
  (claimed, settle) = ("exists x. P(x) & Q(x)", Move.settle("?1 = c"))
  below = proof_after(claimed, [exists_intro, and_intro, settle])
  expect lines(without(below, "P(c) ∧ Q(c)"))[1..] == ["○ P(?1) ∧ Q(?1)"]

  on_it = proof_after(claimed, [exists_intro, settle, and_intro])
  expect lines(without(on_it, "P(c) ∧ Q(c)"))[1..] == ["○ P(c) ∧ Q(c)"]
}

// Makes the move at the first open goal that reads like this.
fn make(edit work: Proof, shown: Str, move: Move) {
  at = lines(work).find("○ {shown}") else panic("no open {shown} in {lines(work)}")
  work.apply(Action { goal: work.reading_order()[at], move })
}

// Takes back the step on the left of a conjunction, which was made before the one on the right.
fn right_side_after(claimed: Str, left: Move, right: Move) -> List<Text> {
  var work = proof_after(claimed, [and_intro, left])
  work.apply(Action { goal: 2, move: right })
  lines(without_step(work, 1).proof)[3..]
}

test "a later step keeps its unknown's number" {
  expect right_side_after("exists x P(x) & exists x Q(x)", exists_intro, exists_intro)
    == ["○ Q(?2)"]
}

test "a later step keeps its arbitrary name" {
  left: Move = each(forall_intro, :have("P(a)"))
  expect right_side_after("forall x P(x) & forall x Q(x)", left, forall_intro) == ["○ Q(b)"]
}

test "the unknowns that a lemma makes are counted, whether it goes or stays" {
  use = Move.lemma(sample_lemma("images").cite(0))
  var work = proof_after("exists x P(x) & R(g(c), h(f(d))) & exists x Q(x)", [and_intro])
  make(edit work, "∃x P(x)", exists_intro)
  make(edit work, "R(g(c), h(f(d))) ∧ ∃x Q(x)", and_intro)
  make(edit work, "R(g(c), h(f(d)))", use)
  make(edit work, "∃x Q(x)", exists_intro)
  expect lines(without(work, each("∃x P(x)", "R(g(c), h(f(d)))"))).last() == "○ Q(?4)"
}

test "a number or a name is free again once no step comes after it" {
  var work = proof_after("forall x exists y P(x, y) & forall x exists y Q(x, y)", [and_intro])
  for goal in [1, 3, 2, 5] {
    work.apply(Action { goal, move: if goal < 3 { forall_intro } else { exists_intro } })
  }

  var rest = without(work, "∀x ∃y P(x, y)")
  expect lines(rest).last() == "○ Q(b, ?2)"
  rest = without(rest, "∀x ∃y Q(x, y)")
  expect rest.actions.size == 1
}

test "a typed unknown is the same one as before, though an earlier one has gone" {
  var work = proof_after("exists x P(x) & exists x y R(x, y)", [and_intro, exists_intro])
  make(edit work, "∃x ∃y R(x, y)", exists_intro)
  make(edit work, "∃y R(?2, y)", exists_intro)
  make(edit work, "R(?2, ?3)", :settle("?2 = c"))
  expect lines(without(work, "∃x P(x)")).last() == "○ R(c, ?3)"
}

// The left branch makes ?2 and puts it into ?1, which leaves Q(f(?2)) open on the right.
fn with_unknown_from_the_left() -> Proof {
  proof_after("forall x P(f(x)) |- exists x. P(x) & Q(x)", [
    exists_intro,
    and_intro,
    :on_assumption(:forall_elim, 0),
    by(1),
  ])
}

test "a step stays though the unknown that was typed in it came from one that goes" {
  var work = with_unknown_from_the_left()
  make(edit work, "Q(f(?2))", :have("R(?2)"))
  expect lines(without(work, "P(f(?2))"))[2..] == ["○ P(?1)", "Q(?1)", "○ R(?2)", "○ Q(?1)"]

  make(edit work, "R(?2)", :settle("?2 = c"))
  expect lines(without(work, "P(f(c))"))[2..] == ["○ P(?1)", "Q(?1)", "○ R(c)", "○ Q(?1)"]
}

test "so does a lemma with such an unknown in its answer" {
  var work = proof_after("exists x P(x) & ~Q", [and_intro, exists_intro])
  make(edit work, "¬Q", :lemma(with_answers(sample_lemma("tollens").cite(0), ["R(?1)"])))
  expect lines(without(work, "∃x P(x)"))[2..] == ["¬Q", "○ Q → R(?1)", "○ ¬R(?1)"]
}

test "an unknown that was typed in another branch still can't let a name escape there" {
  var work = proof_after("P(c) |- (forall y. P(y) -> exists x P(x)) & Q", [
    and_intro,
    forall_intro,
    :on_goal(:implies_intro),
    exists_intro,
    by(0),
  ])
  make(edit work, "Q", :have("R(?1)"))

  var rest = without(work, "P(c)")
  expect lines(rest).last_items(4) == ["○ P(?1)", "Q", "○ R(?1)", "○ Q"]
  expect make(edit rest, "P(?1)", by(1)) fails Refusal { .. }
  make(edit rest, "P(?1)", by(0))
}

// The claim is ∃x (P(x) ∧ …). Matching P with the first assumption settles ?1, then the move is
// made on the right, and then the match is taken back. Returns the lines from P down.
fn after_relying(claimed: Str, move: Move) -> List<Text> {
  work = proof_after(claimed, [exists_intro, and_intro, by(0), move])
  lines(without_step(work, 2).proof)[2..]
}

test "→E that ended in the goal still leaves just its antecedent" {
  expect after_relying("P(a), R -> Q(a) |- exists x. P(x) & Q(x)", :on_assumption(:implies_elim, 1))
    == ["○ P(a)", "Q(a)", "○ R"]
}

test "→E settles no more than it needs" {
  var work = proof_after("P(a, a), forall x. R -> Q(x) |- exists x y. P(x, y) & Q(x)", [
    exists_intro,
    exists_intro,
    and_intro,
    by(0),
    :on_assumption(:forall_elim, 1),
    :have("P(?3, ?3)"),
    by(0),
    :on_assumption(:implies_elim, 2),
  ])
  work = without(without(work, "P(a, a)"), "P(a, a)")
  expect lines(work)[3..] == ["○ P(?1, ?2)", "Q(?1)", "Q(?1)", "○ P(?1, ?1)", "Q(?1)", "○ R"]
}

test "=E keeps the term that its place is inside, and its places alike" {
  expect after_relying("P(f(a)), a = b |- exists x. P(x) & Q(x)", replacing(1, none, [[0, 0]]))
    == ["○ P(f(a))", "Q(f(a))", "○ Q(f(b))"]
  expect after_relying("P(a), a = b |- exists x. P(x) & R(a, x)", replacing(1, none, [[0], [1]]))
    == ["○ P(a)", "R(a, a)", "○ R(b, b)"]
}

test "=E that doesn't touch an unknown lets it be unknown again" {
  expect after_relying("P(a), a = b |- exists x. P(x) & R(a, x)", replacing(1, none, [[0]]))
    == ["○ P(?1)", "R(a, ?1)", "○ R(b, ?1)"]
}

test "a lemma keeps a function letter that the goal no longer decides" {
  expect after_relying(
    "P(g(c)) |- exists x. P(x) & x = x",
    :lemma(sample_lemma("congruence").cite(0)),
  ) == ["○ P(g(?2))", "g(?2) = g(?2)", "○ ?2 = ?2"]
}

test "what a step relied on goes when that step does" {
  work = proof_after("P(a), R -> Q(a) |- exists x. P(x) & Q(x)", [
    exists_intro,
    and_intro,
    by(0),
    :on_assumption(:implies_elim, 1),
  ])
  expect lines(without(without(work, "P(a)"), "Q(a)"))[2..] == ["○ P(?1)", "○ Q(?1)"]
}

test "a term that's too deep to be saved isn't kept, and the student is told" {
  (open, close) = ("f(".repeat(600), ")".repeat(600))
  work = proof_after("a = b |- exists x y. (true & true) & Q(y)", [
    exists_intro,
    exists_intro,
    and_intro,
    and_intro,
    :settle("?1 = {open}a{close}"),
    :settle("?2 = g(a, {open}?1{close})"),
    :on_goal(:true_intro),
    :on_goal(:true_intro),
    replacing(0, none, [[0, 0]]),
  ])
  expect without(work, "⊤ ∧ ⊤") fails Refusal {
    reason: "A step that would stay relies on what ?2 stands for. That's nested too deeply to read.",
  }
}

// In these, branches share unknowns, and →E, =E and lemmas can come to rely on them. Each assumes
// ⊥, so that any proof of it can be finished.
const tangled_claims = [
  "false, P(f(a)), P(b), R -> Q(f(a)), a = b |- exists x y. (P(x) & Q(x)) & (P(y) & R(x, y))",
  "false, forall x P(f(x)), forall x f(x) = x |- exists x y. P(x) & (x = y & forall z R(z, f(y)))",
  "false, forall x exists y R(x, y), Q(f(c)) |- exists x. (forall y exists z R(y, z)) & Q(x) & x = x",
  "false, P(a), P(g(a, b)), forall x. S -> Q(x), b = a |- exists x y. (P(x) & P(y)) & Q(x) & R(x, y)",
]

// Returns an action at random. It favors those that split the proof, and is never ⊥E.
fn tangling_action(work: Proof, lemmas: [Lemma], edit rng: random.Rng) -> Action? {
  action = try any_action(work, lemmas, edit rng)
  if action.move is :on_assumption(:false_elim, _) { return none }

  splitting = [exists_intro, and_intro, forall_intro].first_where(
    move => moves.fits(move, work.goal(action.goal), work.symbols)
  )
  if splitting is some(move) and rng.below(4) > 0 { Action { ..action, move } } else { action }
}

fn any_step(work: Proof, edit rng: random.Rng) -> Size? {
  closed = work.reading_order().filter(id => not work.is_open(id))
  if closed.is_empty() { none } else { closed[rng.below(closed.size)] }
}

// A lemma's instance and a formula that was had hold terms, which are checked in their subgoals.
fn is_same_step(step: Reason, earlier: Reason) -> Bool {
  match (step.rule, earlier.rule) {
    (:lemma(theorem, instance), :lemma(cited, first)) =>
      theorem == cited and instance.functions == first.functions
    (:cut(_), _) => step.move == earlier.move
    else => step.move == earlier.move and step.rule == earlier.rule
  }
}

// Goes down both trees together. `id` is a goal of `rest`, and `was` is the same one in `work`.
fn expect_same_but(line: Size, rest: Proof, id: Size, work: Proof, was: Size) {
  (goal, before) = (rest.goal(id), work.goal(was))

  // Settling the unknowns as they were gives back the same goal.
  expect goal.names == before.names
  expect (goal.assumptions + [goal.conclusion]).map(formula => work.symbols.fill(formula))
    == before.assumptions + [before.conclusion]

  expect rest.is_open(id) == (was == line or work.is_open(was))
  if rest.nodes[id].reason is some(reason) and work.nodes[was].reason is some(earlier) {
    expect is_same_step(reason, earlier) and reason.children.size == earlier.children.size
    for at, child in reason.children {
      expect_same_but(line, rest, child, work, earlier.children[at])
    }
  }
}

// Between random moves, tries taking back every step, and goes on from one of the results. Returns
// the kinds of remnant that were called for.
fn take_back_at_random(claimed: Str, lemmas: [Lemma], edit rng: random.Rng) -> List<Text> {
  var work = Proof.new(claimed), kinds = List<Text>()
  for _ in 0..3 {
    _ = wander(edit work, 24, now => tangling_action(now, lemmas, edit rng))
    for line in work.reading_order().filter(id => not work.is_open(id)) {
      rest = without_step(work, line).proof
      expect_same_but(line, rest, 0, work, 0)
      for action in rest.actions {
        if action.move is :restore(remnant) { kinds.push_unique("{remnant}".cut('(').0) }
      }
    }

    work = without_step(work, any_step(work, edit rng) else continue).proof
  }

  for goal in work.open_goals() {
    work.apply(Action { goal, move: :on_assumption(:false_elim, 0) })
  }

  expect work.is_finished()
  kinds
}

test "any step can be taken back, the others stay as they are, and the kernel accepts them" {
  set_time_limit(120s)
  var rng = random.new(1), kinds = Set<Text>()
  lemmas = sample_lemmas()
  for claimed in tangled_claims {
    for _ in 0..20 { kinds.extend(take_back_at_random(claimed, lemmas, edit rng)) }
  }

  expect kinds == Set<Text>.of(["unknown", "name", "confinement", "solution"])
}

test "a step that's taken back leaves no trace once the step above it goes too" (seed: u16) {
  var rng = random.new(seed), work = Proof.new(tangled_claims[seed % tangled_claims.size])
  lemmas = sample_lemmas()
  _ = wander(edit work, 30, now => tangling_action(now, lemmas, edit rng))
  line = any_step(work, edit rng) else return
  above = work.nodes[line].parent else return

  first = without_step(work, line)
  in_two = without_step(first.proof, first.new_ids[above] else panic("it stays")).proof
  at_once = without_step(work, above).proof

  // A term is kept as it was last settled, and after the first of the two, another step may have
  // settled it with unknowns of its own.
  expect keeps_a_solution(at_once) or lines(in_two) == lines(at_once)
}

fn keeps_a_solution(work: Proof) -> Bool {
  work.actions.any(action => action.move is :restore(:solution(_)))
}
