import random
import ./printer { show }
import ./refusal { Refusal }
import ./samples { Sketch, sample_lemmas }
import ./wandering { Choices, any_action, proof_chosen_by, wander }

// Everything that a student can see of the proof.
fn visible(editor: Editor) -> Text { "{goals_shown(editor)} {editor.now.selected}" }

fn goals_shown(editor: Editor) -> Text {
  work = editor.now.proof.value
  goals = work.reading_order().map(id => "{work.goal(id)} {work.is_open(id)}")
  "{goals} {work.symbols.unsettled()} {work.is_finished()}"
}

fn selected_goal(editor: Editor) -> Text {
  show(editor.now.proof.goal(editor.now.selected).conclusion)
}

test "undo takes a settled unknown back out of the other branches" {
  var editor = Editor.new(Proof.new("P(a) |- exists x. P(x) & Q(x)"))
  editor.apply(:on_goal(:exists_intro))
  editor.apply(:on_goal(:and_intro))
  editor.apply(:on_assumption(:assumption, 0))
  expect selected_goal(editor) == "Q(a)"

  expect editor.undo() and selected_goal(editor) == "P(?1)"
  editor.select_open_goal(true)
  expect selected_goal(editor) == "Q(?1)"
  expect editor.redo() and selected_goal(editor) == "Q(a)" and not editor.redo()
}

test "a move that fails halfway through unifying settles nothing" {
  var editor = Editor.new(Proof.new("R(a, b) |- exists x R(x, x)"))
  editor.apply(:on_goal(:exists_intro))
  expect editor.apply(:on_assumption(:assumption, 0)) fails Refusal { .. }
  expect selected_goal(editor) == "R(?1, ?1)"
}

test "the selection goes round the open goals in both directions" {
  var editor = Editor.new(Proof.new("(P & Q) & R")), seen = List<Text>()
  editor.apply(:on_goal(:and_intro))
  editor.apply(:on_goal(:and_intro))
  for is_forward in [true, true, true, false, false] {
    editor.select_open_goal(is_forward)
    seen.push(selected_goal(editor))
  }

  expect seen == ["Q", "R", "P", "R", "Q"]
}

test "a line whose step is taken back stays selected, and that's one thing to undo" {
  var editor = Editor.new(Proof.new("(P & Q) & (R & S)"))
  for goal in [0, 2, 1] {
    editor.select(goal)
    editor.apply(:on_goal(:and_intro))
  }

  editor.select(2)
  before = visible(editor)
  editor.take_back()
  after = visible(editor)
  expect selected_goal(editor) == "R ∧ S" and editor.now.proof.open_goals().size == 3
  expect editor.take_back() fails Refusal { .. }
  expect editor.undo() and visible(editor) == before
  expect editor.redo() and visible(editor) == after
}

test "undo retraces any moves exactly" (claimed: Sketch, choices: Choices) {
  work = proof_chosen_by(claimed, choices)
  var editor = Editor.new(work.without_moves()), seen = List<Text>()
  for action in work.actions {
    editor.select(action.goal)
    seen.push(visible(editor))
    editor.apply(action.move)
  }

  for before in reverse seen { expect editor.undo() and visible(editor) == before }
  expect not editor.undo()
}

test "undo and redo retrace lemmas and typed moves, and a refusal changes nothing" (seed: u16) {
  claimed = each("R(x, y)", "f(x) = y")
  var work = Proof.new("forall x exists y {claimed} |- exists y forall x. R(x, y) | Q(x)")
  var editor = Editor.new(work), rng = random.new(seed), steps = List<(Text, Text)>()
  lemmas = sample_lemmas()
  for action in wander(edit work, 16, now => any_action(now, lemmas, edit rng)) {
    editor.select(action.goal)
    before = visible(editor)
    editor.apply(action.move) catch Refusal(refusal) {
      expect visible(editor) == before and not refusal.reason.is_blank()
      continue
    }

    steps.push((before, goals_shown(editor)))
  }

  for (before, _) in reverse steps { expect editor.undo() and visible(editor) == before }
  for (_, after) in steps { expect editor.redo() and goals_shown(editor) == after }
  expect not editor.redo()
}
