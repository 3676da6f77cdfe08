import ./moves { Move }
import ./printer { show }
import ./refusal { Refusal }
import ./samples { proof_after }

const and_intro: Move = :on_goal(:and_intro)
const exists_intro: Move = :on_goal(:exists_intro)

fn by(position: Size) -> Move { :on_assumption(:assumption, position) }

// The goals from the top of the page to the bottom, with a mark on those that are open.
fn lines(work: Proof) -> List<Text> {
  work.reading_order().map(id => {
    "{if work.is_open(id) { "○ " } else { "" }}{show(work.goal(id).conclusion)}"
  })
}

// Takes back the step on the first line that reads like this.
fn without(work: Proof, shown: Str) -> Proof {
  at = lines(work).find_where(line => line == shown) else panic("no {shown} in {lines(work)}")
  without_step(work, work.reading_order()[at]).proof
}

test "a step goes with those on its goals, and earlier and later steps stay" {
  work = proof_after("P, Q |- P & ((Q & Q) | R) & (R | P)", [
    and_intro,
    by(0),
    and_intro,
    :on_goal(:or_intro_left),
    and_intro,
    by(1),
    by(1),
    :on_goal(:or_intro_right),
    by(0),
  ])
  rest = without(work, "(Q ∧ Q) ∨ R")
  expect work.is_finished() and not rest.is_finished()
  expect lines(rest) == lines(work)[..3] + ["○ (Q ∧ Q) ∨ R", "R ∨ P", "P"]
}

test "an open goal has no step to take back" {
  expect without_step(Proof.new("P"), 0) fails Refusal {
    reason: "This line has no step to take back.",
  }
}

test "an unknown is unknown again, even in goals that were made after it was settled" {
  work =
    proof_after("P(a) |- exists x. P(x) & Q(x) & R(x)", [exists_intro, and_intro, by(0), and_intro])
  expect lines(without(work, "P(a)"))[2..] == ["○ P(?1)", "Q(?1) ∧ R(?1)", "○ Q(?1)", "○ R(?1)"]
}

test "an unknown stays settled if a match that stays settles it too" {
  work = proof_after("P(a), Q(a) |- exists x. P(x) & Q(x)", [exists_intro, and_intro, by(0), by(1)])
  expect lines(without(work, "P(a)"))[2..] == ["○ P(a)", "Q(a)"]
  expect lines(without(without(work, "P(a)"), "Q(a)"))[2..] == ["○ P(?1)", "○ Q(?1)"]
}

test "= goes with its line, and stays on the line whose step goes" {
  (claimed, settle) = ("exists x. P(x) & Q(x)", Move.settle("?1 = c"))
  below = proof_after(claimed, [exists_intro, and_intro, settle])
  expect lines(without(below, "P(c) ∧ Q(c)"))[1..] == ["○ P(?1) ∧ Q(?1)"]

  on_it = proof_after(claimed, [exists_intro, settle, and_intro])
  expect lines(without(on_it, "P(c) ∧ Q(c)"))[1..] == ["○ P(c) ∧ Q(c)"]
}
