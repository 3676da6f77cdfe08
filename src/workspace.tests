// The claims say which moves and lemmas fit. These tests go on from there to the commands that the
// keys run, and to the questions that those ask.
import random
import system { FakeDisk, FakeLog }
import ./moves { GoalRule }
import ./printer { show }
import ./replacements
import ./samples { sample_lemmas }
import ./wandering { any_action, wander }

with Fs, Disk, FileInfo, FileControl = FakeDisk.new(), Log = FakeLog.new()

const claims = [
  "forall x exists y R(x, y), ~Q(a) | false |- exists y forall x. R(x, y) <-> true",
  "forall x. Q(x) -> R(x, f(x)), Q(a) & (P <-> Q(b)) |- exists x y. R(x, y) & ~Q(y)",
  "forall x f(x) = x, exists x. x = a & Q(x) |- exists x forall y. R(f(y), a) & x = f(a)",
]

// Returns the workspace after some random moves, at an open goal.
fn wandered(seed: u16) -> Workspace {
  var rng = random.new(seed), work = Proof.new(claims[seed % claims.size])
  var editor = Editor.new(work)
  lemmas = sample_lemmas()
  for action in wander(edit work, rng.below(14), now => any_action(now, lemmas, edit rng)) {
    editor.select(action.goal)
    editor.apply(action.move) catch Refusal(_) {}
  }

  if editor.now.proof.is_finished() { _ = editor.undo() }
  Workspace { editor, filing: Filing { title: "proof" } }
}

// Runs the command, takes the first choice of any menu, and answers ⊤ or g for any letter. Returns
// whether that made a step. If it didn't, the student has to be told why, and nothing may change.
fn makes_a_step(start: Workspace, command: Command) -> Bool {
  var space = copy start, shelf = Shelf.load("library.json")
  space.run(command, edit shelf)
  while space.notice.tone != :bad and space.mode is :choosing(_) | :asking(:about_lemma(_)) {
    is_function = space.mode is :asking(:about_lemma(asked)) and asked.subject is :function(_)
    space.typed = if is_function { "g" } else { "true" }
    space.run(:answer, edit shelf)
  }

  if space.editor.past.size == start.editor.past.size + 1 { return true }

  (now, before) = (space.proof(), start.proof())
  expect space.notice.tone == :bad and not space.notice.text.is_blank()
  expect now.nodes == before.nodes and now.symbols.unsettled() == before.symbols.unsettled()
  false
}

test "a rule's key works just when the rule is offered" (seed: u16) {
  space = wandered(seed)
  offered = moves.offers(space.open_goal(), space.proof().symbols)
  for rule in GoalRule.all {
    expect makes_a_step(space, :move(:on_goal(rule))) == offered.has(:on_goal(rule))
  }

  for rule in AssumptionRule.all {
    expect makes_a_step(space, :use_assumption(rule))
      == offered.any(move => move is :on_assumption(own, _) and own == rule)
  }
}

test "D works just when =E is offered" (seed: u16) {
  space = wandered(seed)
  usable = replacements.usable_equations(space.open_goal(), space.proof().symbols)
  expect makes_a_step(space, :use_equation) == not usable.is_empty()
}

test "each choice of =E gives the result that was shown, and changes nothing else" (seed: u16) {
  start = wandered(seed)
  before = start.open_goal()
  for choice in equation_menu.choices(before, start.proof().symbols) {
    var space = copy start, shelf = Shelf.load("library.json")
    space.run(:move(choice.move), edit shelf)
    :replace(use) = choice.move else panic("it lists uses of =E")

    (after, symbols) = (space.open_goal(), space.proof().symbols)
    kept = before.assumptions.map(formula => symbols.fill(formula))
    expected = if use.target is none {
      kept.map(formula => show(formula)) + [choice.text]
    } else {
      kept.map(formula => show(formula)) + [choice.text, show(symbols.fill(before.conclusion))]
    }

    expect (after.assumptions + [after.conclusion]).map(formula => show(formula)) == expected
  }
}

test "a lemma works, once its letters are given, just when it's marked as fitting" (seed: u16) {
  space = wandered(seed)
  for choice in lemma_menu.choices(sample_lemmas(), space.open_goal(), space.proof().symbols) {
    expect makes_a_step(space, :move(choice.move)) == choice.fits
  }
}

type Happening = step | undo | redo | take_back | save | disk_fills

test "undo and redo ask nothing, and say when a finished proof isn't saved" (seed: u16) {
  var rng = random.new(seed), shelf = Shelf.load("library.json")
  var space = Workspace.new(Proof.new("true & true"), "proof")
  for _ in 0..40 {
    happening = [
      Happening.step,
      :step,
      :undo,
      :undo,
      :redo,
      :redo,
      :take_back,
      :save,
      :disk_fills,
    ][rng.below(9)]
    had_name = space.filing.saved is :draft(_)
    was_finished = space.proof().is_finished()
    match happening {
      :step => {
        space.run(:next_goal, edit shelf)
        space.run(
          :move(:on_goal(if space.proof().nodes.size == 1 { :and_intro } else { :true_intro })),
          edit shelf,
        )
        if not was_finished and space.proof().is_finished() and space.has_unsaved_work() {
          expect space.mode is :asking(:name_to_save(_))
        }
      }
      :undo | :redo => {
        space.run(if happening == :undo { :undo } else { :redo }, edit shelf)
        expect space.mode is :editing
        if not was_finished {
          is_unsaved = space.proof().is_finished() and space.has_unsaved_work()
          expect space.notice.text.contains("Press s to save it.") == is_unsaved

          // A draft needs no name, so it still becomes a lemma as soon as it's finished.
          if had_name and is_unsaved { expect space.notice.tone == :bad }
        }
      }
      :take_back => {
        space.editor.select(rng.below(space.proof().nodes.size))
        space.run(:take_back, edit shelf)
      }
      :save => {
        space.run(:save(false), edit shelf)
        space.run(:answer, edit shelf)
      }
      :disk_fills => if rng.below(4) == 0 { Fs.free_bytes = 0 }
    }

    space.run(:cancel, edit shelf)
  }
}
