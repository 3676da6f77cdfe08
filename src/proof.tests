import random
import ./lemmas { Lemma }
import ./printer { show }
import ./refusal { Refusal }
import ./samples { Sketch, proof_after, sample_lemmas }
import ./wandering { any_action, some_action, wander }

fn open_conclusions(work: Proof) -> List<Text> {
  work.open_goals().map(id => show(work.goal(id).conclusion))
}

test "a proof is finished when its last goal closes, and not before" {
  var work = proof_after("P & Q -> Q & P", [
    :on_goal(:implies_intro),
    :on_assumption(:and_elim, 0),
    :on_goal(:and_intro),
    :on_assumption(:assumption, 2),
  ])
  expect not work.is_finished() and open_conclusions(work) == ["P"]
  work.apply(Action { goal: 4, move: :on_assumption(:assumption, 1) })
  expect work.is_finished()
  expect work.apply(Action { goal: 4, move: :on_goal(:contradiction) }) fails Refusal {
    reason: "That isn't an open goal.",
  }
}

test "an assumption stays in its branch" {
  steps: List<Move> = [
    :on_goal(:and_intro),
    :on_goal(:implies_intro),
    :on_assumption(:assumption, 0),
  ]
  expect proof_after("(P -> P) & P", steps).goal(2).assumptions.is_empty()
  expect proof_after("(P -> P) & P", steps + [:on_assumption(:assumption, 0)]) fails Refusal { .. }
}

test "an unknown that one branch settles fills in the others" {
  start: List<Move> = [:on_goal(:exists_intro), :on_goal(:and_intro)]
  claimed = "P(f(a)) |- exists x. P(x) & Q(x)"
  expect open_conclusions(proof_after(claimed, start)) == ["P(?1)", "Q(?1)"]
  expect open_conclusions(proof_after(claimed, start + [:on_assumption(:assumption, 0)]))
    == ["Q(f(a))"]
  expect open_conclusions(proof_after(claimed, start + [:settle("?1 = c")])) == ["P(c)", "Q(c)"]
  expect proof_after(claimed, start + [:settle("?1 = c"), :settle("?1 = d")]) fails Refusal {
    reason: "?1 is settled already.",
  }
}

test "an unknown may be left unsettled" {
  expect proof_after("forall x P(x) |- exists x P(x)", [
    :on_goal(:exists_intro),
    :on_assumption(:forall_elim, 0),
    :on_assumption(:assumption, 1),
  ]).is_finished()
}

test "the quantifiers can't be swapped, in whatever order the rules are used" {
  claimed = "forall x exists y R(x, y) |- exists y forall x R(x, y)"
  (exists_intro, forall_intro) = (Move.on_goal(:exists_intro), Move.on_goal(:forall_intro))
  (forall_elim, exists_elim) =
    (Move.on_assumption(:forall_elim, 0), Move.on_assumption(:exists_elim, 1))
  orders = [
    [exists_intro, forall_intro, forall_elim, exists_elim],
    [exists_intro, forall_elim, forall_intro, exists_elim],
    [exists_intro, forall_elim, exists_elim, forall_intro],
    [forall_elim, exists_intro, forall_intro, exists_elim],
    [forall_elim, exists_intro, exists_elim, forall_intro],
    [forall_elim, exists_elim, exists_intro, forall_intro],
  ]
  for order in orders {
    var work = proof_after(claimed, order), reason = ""
    work.apply(Action { goal: 4, move: :on_assumption(:assumption, 2) }) catch refusal {
      reason = refusal.reason
    }

    expect reason.contains("would escape") and not work.is_finished()
  }
}

fn keeps_names_in_scope(work: Proof) -> Bool {
  arbitrary = work.nodes.filter_map(node => node.name)
  every id in 0..work.nodes.size {
    goal = work.goal(id)
    outside = arbitrary.filter(name => not goal.names.has(name))
    (goal.assumptions + [goal.conclusion]).all(
      formula => not outside.any(name => formula.mentions(name))
    )
  }
}

const true_claims = [
  "exists x forall y R(x, y) |- forall y exists x R(x, y)",
  "forall x. P(x) & Q(f(x)) |- forall x exists y. Q(y) & P(x)",
  "~exists x P(x) |- forall x ~P(x)",
  "exists x. x = a & P(f(x)) |- exists y. P(f(a)) & y = a",
]

const false_claims = [
  "forall x exists y R(x, y) |- exists y forall x R(x, y)",
  "exists x P(x), exists x Q(x) |- exists x. P(x) & Q(x)",
  "forall x R(x, f(x)) |- exists y forall x R(x, y)",
  "forall x. P(x) | Q(x) |- forall x P(x) | forall x Q(x)",
  "exists x forall y. P(x) <-> P(y)",
  "forall x exists y x = y |- exists y forall x x = y",
  "forall x exists y f(x) = y, P(f(a)) |- forall x P(f(x))",
]

// Makes moves at random, and returns whether they finished the proof.
fn finishes_by_chance(claimed: Str, edit rng: random.Rng) -> Bool {
  var work = Proof.new(claimed)
  _ = wander(edit work, 16, now => some_action(now, edit rng))
  expect keeps_names_in_scope(work)
  work.is_finished()
}

test "random moves keep names in scope, and finish true claims but never false ones" {
  var rng = random.new(1)
  for claimed in true_claims {
    var finished = 0
    for _ in 0..150 {
      if finishes_by_chance(claimed, edit rng) { finished += 1 }
    }

    expect finished > 0
  }

  for claimed in false_claims {
    for _ in 0..150 { expect not finishes_by_chance(claimed, edit rng) }
  }
}

test "lemmas and typed terms let no name escape either" {
  var rng = random.new(2), finished = 0
  lemmas = sample_lemmas()
  for claimed in true_claims[..] + false_claims {
    for _ in 0..100 {
      var work = Proof.new(claimed)

      // A third of the moves are typed or use a lemma, so that enough of the proofs get finished.
      _ = wander(edit work, 24, now => {
        if rng.below(3) == 0 {
          some_action(now, edit rng)
        } else {
          any_action(now, lemmas, edit rng)
        }
      })

      expect keeps_names_in_scope(work)
      expect true_claims.has(claimed) or not work.is_finished()
      if work.is_finished() and work.actions.any(action => action.move is :lemma(_)) {
        finished += 1
      }
    }
  }

  expect finished > 0
}

test "a formula that was had is filled in when a later step settles its unknown" {
  expect proof_after("P(a) |- exists x P(x)", [
    :on_goal(:exists_intro),
    :have("P(?1)"),
    :on_assumption(:assumption, 0),
    :on_assumption(:assumption, 1),
  ]).is_finished()
}

// The claim assumes ⊥, so that ⊥E can close whatever the random moves leave. The kernel then has to
// accept every one of them, with the unknowns as later moves settled them.
fn finishes_after_any_moves(claimed: Str, lemmas: [Lemma], edit rng: random.Rng) -> Bool {
  var work = Proof.new("false, {claimed}")
  _ = wander(edit work, 24, now => {
    expect keeps_names_in_scope(now)
    action = try any_action(now, lemmas, edit rng)
    if action.move is :on_assumption(:false_elim, 0) { none } else { action }
  })

  expect keeps_names_in_scope(work)
  for goal in work.open_goals() {
    work.apply(Action { goal, move: :on_assumption(:false_elim, 0) })
  }

  work.is_finished()
}

test "the kernel accepts any proof whose last goal closes" {
  set_time_limit(120s)
  var rng = random.new(3)
  lemmas = sample_lemmas()
  for claimed in (true_claims[..] + false_claims).filter(claimed => claimed.contains("|-")) {
    for _ in 0..40 { expect finishes_after_any_moves(claimed, lemmas, edit rng) }
  }
}

test "the kernel accepts any closed proof of a generated claim" (
  assumed: Sketch,
  wanted: Sketch,
  seed: u16,
) {
  var rng = random.new(seed)
  premise = Sketch.quantified(:universal, :x, :quantified(:universal, :y, assumed))
  conclusion = Sketch.quantified(:existential, :x, wanted)
  claimed = "{show(premise.formula())} |- {show(conclusion.formula())}"
  expect finishes_after_any_moves(claimed, sample_lemmas(), edit rng)
}
