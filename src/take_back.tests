import ./lemmas { Citation }
import ./moves { Move }
import ./printer { show }
import ./refusal { Refusal }
import ./samples { proof_after, replacing, sample_lemmas }

const and_intro: Move = :on_goal(:and_intro)
const exists_intro: Move = :on_goal(:exists_intro)
const forall_intro: Move = :on_goal(:forall_intro)

fn by(position: Size) -> Move { :on_assumption(:assumption, position) }

fn cite(name: Str) -> Citation {
  (sample_lemmas().first_where(lemma => lemma.name == name) else panic("it's a sample")).cite(0)
}

// The goals from the top of the page to the bottom, with a mark on those that are open.
fn lines(work: Proof) -> List<Text> {
  work.reading_order().map(id => {
    "{if work.is_open(id) { "○ " } else { "" }}{show(work.goal(id).conclusion)}"
  })
}

// Takes back the step on the first line that reads like this.
fn without(work: Proof, shown: Str) -> Proof {
  at = lines(work).find_where(line => line == shown) else panic("no {shown} in {lines(work)}")
  without_step(work, work.reading_order()[at]).proof
}

test "a step goes with those on its goals, and earlier and later steps stay" {
  work = proof_after("P, Q |- P & ((Q & Q) | R) & (R | P)", [
    and_intro,
    by(0),
    and_intro,
    :on_goal(:or_intro_left),
    and_intro,
    by(1),
    by(1),
    :on_goal(:or_intro_right),
    by(0),
  ])
  rest = without(work, "(Q ∧ Q) ∨ R")
  expect work.is_finished() and not rest.is_finished()
  expect lines(rest) == lines(work)[..3] + ["○ (Q ∧ Q) ∨ R", "R ∨ P", "P"]
}

test "an open goal has no step to take back" {
  expect without_step(Proof.new("P"), 0) fails Refusal {
    reason: "This line has no step to take back.",
  }
}

test "an unknown is unknown again, even in goals that were made after it was settled" {
  work =
    proof_after("P(a) |- exists x. P(x) & Q(x) & R(x)", [exists_intro, and_intro, by(0), and_intro])
  expect lines(without(work, "P(a)"))[2..] == ["○ P(?1)", "Q(?1) ∧ R(?1)", "○ Q(?1)", "○ R(?1)"]
}

test "an unknown stays settled if a match that stays settles it too" {
  work = proof_after("P(a), Q(a) |- exists x. P(x) & Q(x)", [exists_intro, and_intro, by(0), by(1)])
  expect lines(without(work, "P(a)"))[2..] == ["○ P(a)", "Q(a)"]
  expect lines(without(without(work, "P(a)"), "Q(a)"))[2..] == ["○ P(?1)", "○ Q(?1)"]
}

test "= goes with its line, and stays on the line whose step goes" {
  (claimed, settle) = ("exists x. P(x) & Q(x)", Move.settle("?1 = c"))
  below = proof_after(claimed, [exists_intro, and_intro, settle])
  expect lines(without(below, "P(c) ∧ Q(c)"))[1..] == ["○ P(?1) ∧ Q(?1)"]

  on_it = proof_after(claimed, [exists_intro, settle, and_intro])
  expect lines(without(on_it, "P(c) ∧ Q(c)"))[1..] == ["○ P(c) ∧ Q(c)"]
}

// Makes the move at the first open goal that reads like this.
fn make(edit work: Proof, shown: Str, move: Move) {
  at = lines(work).find("○ {shown}") else panic("no open {shown} in {lines(work)}")
  work.apply(Action { goal: work.reading_order()[at], move })
}

// Takes back the step on the left of a conjunction, which was made before the one on the right.
fn right_side_after(claimed: Str, left: Move, right: Move) -> List<Text> {
  var work = proof_after(claimed, [and_intro, left])
  work.apply(Action { goal: 2, move: right })
  lines(without_step(work, 1).proof)[3..]
}

test "a later step keeps its unknown's number" {
  expect right_side_after("exists x P(x) & exists x Q(x)", exists_intro, exists_intro)
    == ["○ Q(?2)"]
}

test "a later step keeps its arbitrary name" {
  left: Move = each(forall_intro, :have("P(a)"))
  expect right_side_after("forall x P(x) & forall x Q(x)", left, forall_intro) == ["○ Q(b)"]
}

test "the unknowns that a lemma makes are counted, whether it goes or stays" {
  use = Move.lemma(cite("images"))
  var work = proof_after("exists x P(x) & R(g(c), h(f(d))) & exists x Q(x)", [and_intro])
  make(edit work, "∃x P(x)", exists_intro)
  make(edit work, "R(g(c), h(f(d))) ∧ ∃x Q(x)", and_intro)
  make(edit work, "R(g(c), h(f(d)))", use)
  make(edit work, "∃x Q(x)", exists_intro)
  expect lines(without(work, each("∃x P(x)", "R(g(c), h(f(d)))"))).last() == "○ Q(?4)"
}

test "a number or a name is free again once no step comes after it" {
  var work = proof_after("forall x exists y P(x, y) & forall x exists y Q(x, y)", [and_intro])
  for goal in [1, 3, 2, 5] {
    work.apply(Action { goal, move: if goal < 3 { forall_intro } else { exists_intro } })
  }

  var rest = without(work, "∀x ∃y P(x, y)")
  expect lines(rest).last() == "○ Q(b, ?2)"
  rest = without(rest, "∀x ∃y Q(x, y)")
  expect rest.actions.size == 1
}

test "a typed unknown is the same one as before, though an earlier one has gone" {
  var work = proof_after("exists x P(x) & exists x y R(x, y)", [and_intro, exists_intro])
  make(edit work, "∃x ∃y R(x, y)", exists_intro)
  make(edit work, "∃y R(?2, y)", exists_intro)
  make(edit work, "R(?2, ?3)", :settle("?2 = c"))
  expect lines(without(work, "∃x P(x)")).last() == "○ R(c, ?3)"
}

// The left branch makes ?2 and puts it into ?1, which leaves Q(f(?2)) open on the right.
fn with_unknown_from_the_left() -> Proof {
  proof_after("forall x P(f(x)) |- exists x. P(x) & Q(x)", [
    exists_intro,
    and_intro,
    :on_assumption(:forall_elim, 0),
    by(1),
  ])
}

test "a step stays though the unknown that was typed in it came from one that goes" {
  var work = with_unknown_from_the_left()
  make(edit work, "Q(f(?2))", :have("R(?2)"))
  expect lines(without(work, "P(f(?2))"))[2..] == ["○ P(?1)", "Q(?1)", "○ R(?2)", "○ Q(?1)"]

  make(edit work, "R(?2)", :settle("?2 = c"))
  expect lines(without(work, "P(f(c))"))[2..] == ["○ P(?1)", "Q(?1)", "○ R(c)", "○ Q(?1)"]
}

test "so does a lemma with such an unknown in its answer" {
  var work = proof_after("exists x P(x) & ~Q", [and_intro, exists_intro])
  make(edit work, "¬Q", :lemma(Citation { ..cite("tollens"), answers: ["R(?1)"] }))
  expect lines(without(work, "∃x P(x)"))[2..] == ["¬Q", "○ Q → R(?1)", "○ ¬R(?1)"]
}

test "an unknown that was typed in another branch still can't let a name escape there" {
  var work = proof_after("P(c) |- (forall y. P(y) -> exists x P(x)) & Q", [
    and_intro,
    forall_intro,
    :on_goal(:implies_intro),
    exists_intro,
    by(0),
  ])
  make(edit work, "Q", :have("R(?1)"))

  var rest = without(work, "P(c)")
  expect lines(rest).last_items(4) == ["○ P(?1)", "Q", "○ R(?1)", "○ Q"]
  expect make(edit rest, "P(?1)", by(1)) fails Refusal { .. }
  make(edit rest, "P(?1)", by(0))
}

// The claim is ∃x (P(x) ∧ …). Matching P with the first assumption settles ?1, then the move is
// made on the right, and then the match is taken back. Returns the lines from P down.
fn after_relying(claimed: Str, move: Move) -> List<Text> {
  work = proof_after(claimed, [exists_intro, and_intro, by(0), move])
  lines(without_step(work, 2).proof)[2..]
}

test "→E that ended in the goal still leaves just its antecedent" {
  expect after_relying("P(a), R -> Q(a) |- exists x. P(x) & Q(x)", :on_assumption(:implies_elim, 1))
    == ["○ P(a)", "Q(a)", "○ R"]
}

test "→E settles no more than it needs" {
  var work = proof_after("P(a, a), forall x. R -> Q(x) |- exists x y. P(x, y) & Q(x)", [
    exists_intro,
    exists_intro,
    and_intro,
    by(0),
    :on_assumption(:forall_elim, 1),
    :have("P(?3, ?3)"),
    by(0),
    :on_assumption(:implies_elim, 2),
  ])
  work = without(without(work, "P(a, a)"), "P(a, a)")
  expect lines(work)[3..] == ["○ P(?1, ?2)", "Q(?1)", "Q(?1)", "○ P(?1, ?1)", "Q(?1)", "○ R"]
}

test "=E keeps the term that its place is inside, and its places alike" {
  expect after_relying("P(f(a)), a = b |- exists x. P(x) & Q(x)", replacing(1, none, [[0, 0]]))
    == ["○ P(f(a))", "Q(f(a))", "○ Q(f(b))"]
  expect after_relying("P(a), a = b |- exists x. P(x) & R(a, x)", replacing(1, none, [[0], [1]]))
    == ["○ P(a)", "R(a, a)", "○ R(b, b)"]
}

test "=E that doesn't touch an unknown lets it be unknown again" {
  expect after_relying("P(a), a = b |- exists x. P(x) & R(a, x)", replacing(1, none, [[0]]))
    == ["○ P(?1)", "R(a, ?1)", "○ R(b, ?1)"]
}

test "a lemma keeps a function letter that the goal no longer decides" {
  expect after_relying("P(g(c)) |- exists x. P(x) & x = x", :lemma(cite("congruence")))
    == ["○ P(g(?2))", "g(?2) = g(?2)", "○ ?2 = ?2"]
}

test "what a step relied on goes when that step does" {
  work = proof_after("P(a), R -> Q(a) |- exists x. P(x) & Q(x)", [
    exists_intro,
    and_intro,
    by(0),
    :on_assumption(:implies_elim, 1),
  ])
  expect lines(without(without(work, "P(a)"), "Q(a)"))[2..] == ["○ P(?1)", "○ Q(?1)"]
}

test "a term that's too deep to be saved isn't kept, and the student is told" {
  (open, close) = ("f(".repeat(600), ")".repeat(600))
  work = proof_after("a = b |- exists x y. (true & true) & Q(y)", [
    exists_intro,
    exists_intro,
    and_intro,
    and_intro,
    :settle("?1 = {open}a{close}"),
    :settle("?2 = g(a, {open}?1{close})"),
    :on_goal(:true_intro),
    :on_goal(:true_intro),
    replacing(0, none, [[0, 0]]),
  ])
  expect without(work, "⊤ ∧ ⊤") fails Refusal {
    reason: "A step that would stay relies on what ?2 stands for. That's nested too deeply to read.",
  }
}
