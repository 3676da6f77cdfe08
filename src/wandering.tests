// Helpers for tests that make moves at random.
import random
import ./function_letters
import ./instances { Renaming }
import ./lemmas { Citation, Lemma }
import ./moves { Goal, Move }
import ./printer { show }
import ./proof { Action, Proof }
import ./refusal { Refusal }
import ./replacements
import ./samples { Sketch, with_answers }

// Asks `choose` for an action this many times, or until the proof is finished, and makes each that
// it returns. Only one that's typed or uses a lemma may be refused. Returns all that were tried.
pub fn wander(edit work: Proof, count: Size, choose: fn(Proof) -> Action?) -> List<Action> {
  var tried = List<Action>()
  for _ in 0..count {
    if work.is_finished() { break }

    action = choose(work) else continue
    work.apply(action) catch Refusal(refusal) {
      if action.move is not :have(_) | :settle(_) | :lemma(_) { fail refusal }
    }

    tried.push(action)
  }

  tried
}

// Each pair chooses a goal and a move. Unlike a seed, these shrink when a test fails.
pub type Choices = List<(u8, u8)> where it.size <= 12

// Returns the proof after the moves on offer that these numbers choose.
pub fn proof_chosen_by(claimed: Sketch, choices: [(u8, u8)]) -> Proof {
  var work = Proof.new(show(claimed.formula()))
  _ = wander(edit work, choices.size, now => {
    (goal_choice, move_choice) = choices[now.actions.size]
    offered_action(now, goal_choice, move_choice)
  })

  work
}

// Returns an action that's on offer, chosen by the two numbers. It closes a goal if it can.
pub fn offered_action(work: Proof, goal_choice: u8, move_choice: u8) -> Action? {
  open = work.open_goals()
  if open.is_empty() { return none }

  goal = open[goal_choice % open.size]
  offered = moves.offers(work.goal(goal), work.symbols)
    + replacements.offers(work.goal(goal), work.symbols).map(use => Move.replace(use))
  closing = offered.filter(move => move is :on_assumption(:assumption, _) | :on_goal(:equals_intro))
  choices = if closing.is_empty() { offered } else { closing }
  Action { goal, move: choices[move_choice % choices.size] }
}

// Returns an action that's on offer, at any goal.
pub fn some_action(work: Proof, edit rng: random.Rng) -> Action? {
  offered_action(work, u8(rng.below(256)), u8(rng.below(256)))
}

// Returns an action of any kind. Half are typed or use a lemma, and those may well be refused.
pub fn any_action(work: Proof, lemmas: [Lemma], edit rng: random.Rng) -> Action? {
  offered = try some_action(work, edit rng)
  if rng.below(2) == 0 { return offered }

  goal = work.goal(offered.goal)
  (unknown, term) = (any_unknown(goal, edit rng), any_term(goal, edit rng))
  formulas = (goal.assumptions + [goal.conclusion]).map(formula => show(formula))
    + ["R({unknown}, {term})", "exists y R(y, {term})", "forall y. Q(y) -> Q({unknown})"]
    + ["P({term})", "P({term}) -> P({unknown})"]
  formula = formulas[rng.below(formulas.size)]
  lemma = lemmas[rng.below(lemmas.size)]
  citation = with_some_functions(lemma.cite(rng.below(lemma.readings.size)), edit rng)
  move: Move = match rng.below(4) {
    0 => :have(formula)
    1 => :settle("{unknown} = {term}")
    else => :lemma(with_answers(citation, citation.open_letters().map(_ => formula)))
  }

  Action { ..offered, move }
}

// Chooses f or g for some of the lemma's function letters, and leaves the others to the goal.
fn with_some_functions(take citation: Citation, edit rng: random.Rng) -> Citation {
  for own in function_letters.as_themselves(citation.theorem.statement) {
    if ["f", "g"].get(rng.below(3)) is some(stands_for) {
      citation.functions.push(Renaming { ..own, stands_for })
    }
  }

  citation
}

// It's one of the goal's, or else one that may be another branch's or nobody's.
fn any_unknown(goal: Goal, edit rng: random.Rng) -> Text {
  numbers = goal.unknowns() + [rng.below(4) + 1]
  "?{numbers[rng.below(numbers.size)]}"
}

fn any_term(goal: Goal, edit rng: random.Rng) -> Text {
  leaves = goal.names + ["a", "b", "c", any_unknown(goal, edit rng)]
  leaf = leaves[rng.below(leaves.size)]
  if rng.below(3) == 0 { "f({leaf})" } else { leaf }
}
