import random
import ./goldens { golden_library }
import ./printer { show }
import ./refusal { Refusal }
import ./samples { Sketch, proof_after }
import ./take_back
import ./wandering { Choices, any_action, proof_chosen_by, wander }

fn identity(name: Str, steps: Size = 2) -> Record {
  moves: List<Move> = [:on_goal(:implies_intro), :on_assumption(:assumption, 0)]
  Record.of(name, proof_after("P -> P", moves[..steps]))
}

fn with_lemma_and_user() -> Library {
  var library = Library.new()
  library.put(identity("same"), none)
  lemma = library.entries[0].lemma else panic("it's finished")
  library.put(Record.of("user", proof_after("A & B -> A & B", [:lemma(lemma.cite(0))])), none)
  library
}

fn loaded(text: Str) -> Text {
  library = Library.from_json(text) catch refusal { return refusal.reason }
  "{library.entries.count(entry => entry.lemma is not none)} lemmas"
}

test "an edited file can't forge a lemma" {
  saved = json.encode(Records { proofs: with_lemma_and_user().entries.map(entry => entry.record) })
  expect loaded(saved) == "2 lemmas"
  expect loaded(saved.replace("P -> P", "P -> Q"))
    == `Step 2 of "same" is wrong: Assumption 1 doesn't match the goal: P isn't Q.`
  expect loaded(saved.replace(`["same",0`, `["user",0`))
    .ends_with(`There's no lemma called "user".`)
  expect loaded(saved.replace(`["same",0`, `["same",9`)).ends_with("can't be read in that way.")
  expect loaded(saved.replace(`"goal":1`, `"goal":7`)).ends_with("That isn't an open goal.")
  expect loaded(saved.replace(`,{"goal":1,"move":{"on_assumption":["assumption",0]}}`, ""))
    .ends_with("isn't finished.")
  expect loaded(saved.replace("P -> P", "P ->")).starts_with(`The claim of "same" can't be read`)
  expect loaded("shopping list").starts_with("It isn't a library of proofs")
}

test "only the draft that was continued is replaced" {
  var library = Library.new()
  library.put(identity("mine", 0), none)
  library.put(identity("mine", 1), identity("mine", 0))
  expect library.put(identity("mine"), identity("mine", 0)) fails Refusal {
    reason: `Other work is saved as "mine".`,
  }

  library.put(identity("mine"), identity("mine", 1))
  expect library.put(identity("mine", 1), identity("mine")) fails Refusal {
    reason: `There's already a lemma called "mine".`,
  }

  expect library.put(identity(" "), none) fails Refusal { .. }
  expect library.entries.size == 1 and library.free_name("mine") == "mine 2"
}

test "a lemma can't be deleted while another proof uses it" {
  var library = with_lemma_and_user()
  expect library.remove(identity("same")) fails Refusal {
    reason: `"same" can't be deleted, because "user" uses it.`,
  }

  library.remove(library.entries[1].record)
  library.remove(identity("same"))
  expect library.entries.is_empty()
}

test "any proof comes back as it was saved" (claimed: Sketch, choices: Choices) {
  work = proof_chosen_by(claimed, choices)
  var library = Library.new()
  library.put(Record.of("work", work), none)

  again = Library.from_json(library.to_json())
  editor = again.open(again.entries[0].record)
  expect editor.now.proof.nodes == work.nodes
    and editor.now.proof.is_finished() == work.is_finished()
  expect editor.past.size == work.actions.size
}

test "a proof with lemmas and typed moves comes back with every goal as it was" (seed: u16) {
  claimed = each("R(x, y)", "f(x) = y")
  var work = Proof.new("forall x exists y {claimed} |- exists y forall x. R(x, y) & Q(x)")
  var library = Library.from_json(golden_library(1)), rng = random.new(seed)
  lemmas = library.lemmas()
  _ = wander(edit work, 16, now => any_action(now, lemmas, edit rng))
  library.put(Record.of("work", work), none)

  again = Library.from_json(library.to_json())
  reopened = again.open((again.find("work") else panic("it was saved")).record).now.proof
  expect reopened.nodes == work.nodes and reopened.symbols.unsettled() == work.symbols.unsettled()
  for id in 0..work.nodes.size { expect reopened.goal(id) == work.goal(id) }
}

test "a proof comes back as it was whichever steps were taken back" (seed: u16) {
  var work =
    Proof.new("forall x exists y f(x) = y, P(f(c)) |- exists x. P(x) & forall y. R(x, y) & Q(x)")
  var library = Library.from_json(golden_library(1)), rng = random.new(seed)
  lemmas = library.lemmas()
  for _ in 0..3 {
    _ = wander(edit work, 8, now => any_action(now, lemmas, edit rng))
    line = rng.below(work.nodes.size)
    if not work.is_open(line) { work = take_back.without_step(work, line).proof }
  }

  library.put(Record.of("work", work), none)

  again = Library.from_json(library.to_json())
  editor = again.open((again.find("work") else panic("it was saved")).record)
  expect editor.now.proof.nodes == work.nodes
  for id in 0..work.nodes.size { expect editor.now.proof.goal(id) == work.goal(id) }
  expect editor.past.size == work.actions.count(action => action.move is not :restore(_))
}

// The left branch's name and unknown have gone, and the right branch has the next ones.
fn with_remnants() -> Proof {
  var work = proof_after("forall x exists y P(x, y) & forall x exists y Q(x, y)", [
    :on_goal(:and_intro),
    :on_goal(:forall_intro),
    :on_goal(:exists_intro),
  ])
  work.apply(Action { goal: 2, move: :on_goal(:forall_intro) })
  work.apply(Action { goal: 5, move: :on_goal(:exists_intro) })
  take_back.without_step(work, 1).proof
}

test "a proof with a step taken back comes back with just the student's steps to undo" {
  var library = Library.new(), selected = List<Text>()
  library.put(Record.of("work", with_remnants()), none)

  again = Library.from_json(library.to_json())
  var editor = again.open(again.entries[0].record)
  expect editor.now.proof.nodes == with_remnants().nodes
  while editor.undo() {
    selected.push(show(editor.now.proof.goal(editor.now.selected).conclusion))
  }

  expect selected == ["∃y Q(b, y)", "∀x ∃y Q(x, y)", "∀x ∃y P(x, y) ∧ ∀x ∃y Q(x, y)"]
}

test "an edited file can't ask for any number of unknowns" {
  saved = json.encode(Records { proofs: [Record.of("work", with_remnants())] })
  expect loaded(saved.replace(`"unknown":1`, `"unknown":1000000000000`))
    == `Step 4 of "work" is wrong: ?1000000000000 isn't the next unknown.`
}
