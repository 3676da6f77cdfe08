// The screen where a proof is edited, and its keys.
import extra/term_ui as ui
import extra/tui { Run }
import ./keymap
import ./lemma_menu
import ./lemma_questions { LemmaQuestion }
import ./library { Library }
import ./menu { Menu }
import ./moves { AssumptionRule, Goal, GoalRule, Move }
import ./outline
import ./printer
import ./replacements
import ./shelf { Shelf }
import ./styles { formula_runs, run }
import ./workspace { Question, Workspace }

pub fn show(edit space: Workspace, edit shelf: Shelf) {
  if space.mode is :reading_help { return help_page(edit space, edit shelf) }

  goal = space.proof().goal(space.editor.now.selected)
  ui.row(height: :fill, () => {
    ui.panel(
      title(space),
      width: :fill,
      height: :fill,
      () => ui.canvas((edit frame) => outline.draw(edit frame, space.editor.now)),
    )
    ui.panel("In scope", width: :percent(36), height: :fill, () => scope(space, goal))
  })

  match space.mode {
    :choosing(menu) => menu_panel(edit space, edit shelf, menu)
    :asking(question) => question_panel(edit space, edit shelf, question)
    :leaving => leaving_panel(edit space, edit shelf)
    :reading_help | :closed => {}
    :editing => {
      if space.is_at_open_goal() {
        ui.panel(
          "Rules that fit",
          () => ui.styled_text(offer_runs(space, goal, shelf.library.value)),
        )
      } else {
        styles.key_line([("Backspace", "take back this step")])
      }

      editing_keys(edit space, edit shelf)
    }
  }

  styles.show_notice(space.notice)
  match space.mode {
    :editing => styles.key_line(editing_help)
    :leaving => styles.key_line([("y", "save"), ("n", "discard"), ("Esc", "stay")])
    else => styles.key_line([("Enter", "accept"), ("Esc", "cancel")])
  }
}

const editing_help = [
  ("Tab", "next goal"),
  ("u", "undo"),
  ("U", "redo"),
  ("?", "hint"),
  ("s", "save"),
  ("k", "keys"),
  ("q", "back"),
]

fn title(space: Workspace) -> Text {
  if space.proof().is_finished() {
    "Proof: finished"
  } else {
    "Proof: {space.proof().open_goals().size.with_noun("open goal", "open goals")}"
  }
}

fn scope(space: Workspace, goal: Goal) {
  var lines = List<(Text, Text)>()
  for position, formula in goal.assumptions {
    lines.push(("{position + 1}.", printer.show(formula)))
  }

  if lines.is_empty() { lines.push(("", "No assumptions")) }
  if not goal.names.is_empty() { lines.push(("", "Arbitrary: {goal.names.join(", ")}")) }
  if not goal.names.is_empty() {
    for number in goal.unknowns() {
      barred = goal.names.filter(name => not space.proof().symbols.may_use(number, name))
      if not barred.is_empty() { lines.push(("", "?{number} can't use {barred.join(", ")}")) }
    }
  }

  // The list is named after the goal, so that each goal's starts at its newest assumptions.
  ui.scroll_list(
    "scope {space.editor.now.selected}",
    lines.size,
    follows_end: true,
    takes_focus: false,
    at => {
      (mark, text) = lines[at]
      if mark.is_empty() {
        ui.styled_text(formula_runs(text, styles.muted))
      } else {
        styles.marked(mark, formula_runs(text))
      }
    },
  )
}

fn offer_runs(space: Workspace, goal: Goal, library: Library) -> List<Run> {
  offered = moves.offers(goal, space.proof().symbols)
  var entries = List<(Text, Text)>()
  for rule in AssumptionRule.all {
    positions = offered.filter_map(
      move => if move is :on_assumption(own, position) and own == rule {
        some(position)
      } else {
        none
      }
    )

    if not positions.is_empty() {
      entries.push((keymap.assumption_key_name(rule), "{rule.label} {numbers(positions)}"))
    }
  }

  equations = replacements.usable_equations(goal, space.proof().symbols)
  if not equations.is_empty() {
    entries.push(("{keymap.replace_key}", "=E {numbers(equations)}"))
  }

  for move in offered {
    if move is :on_goal(rule) { entries.push(("{keymap.goal_key(rule)}", rule.label)) }
  }

  if lemma_menu.has_one_that_fits(library.lemmas(), goal, space.proof().symbols) {
    entries.push(("L", "lemma"))
  }

  entries.push(("h", "have"))
  if not goal.unknowns().is_empty() { entries.push(("=", "settle")) }
  entries.flat_map(((key, text)) => styles.key_runs(key, text))
}

fn numbers(positions: [Size]) -> Text {
  listed = positions.first_items(4).map(position => "{position + 1}").join(",")
  if positions.size > 4 { "{listed},…" } else { listed }
}

fn editing_keys(edit space: Workspace, edit shelf: Shelf) {
  for rule in GoalRule.all {
    if ui.is_pressed(:char(keymap.goal_key(rule))) { space.run(:move(:on_goal(rule)), edit shelf) }
  }

  for rule in AssumptionRule.all {
    key: tui.Key = if keymap.assumption_key(rule) is some(letter) { :char(letter) } else { :enter }
    if ui.is_pressed(key) { space.run(:use_assumption(rule), edit shelf) }
  }

  if ui.is_pressed(:char(keymap.replace_key)) { space.run(:use_equation, edit shelf) }
  if ui.is_pressed(:char('L')) { space.run(:choose_lemma, edit shelf) }
  if ui.is_pressed(:char('h')) { space.run(:ask(:formula_to_have), edit shelf) }
  if ui.is_pressed(:char('=')) { space.run(:ask(:unknown_to_settle), edit shelf) }
  if ui.is_pressed(:char('u')) { space.run(:undo, edit shelf) }
  if ui.is_pressed(:char('U')) { space.run(:redo, edit shelf) }
  if ui.is_pressed(:char('?')) { space.run(:hint, edit shelf) }
  if ui.is_pressed(:char('k')) { space.run(:help, edit shelf) }
  if ui.is_pressed(:char('s')) { space.run(:save(false), edit shelf) }
  if ui.is_pressed(:char('q')) { space.run(:leave, edit shelf) }
  if ui.is_pressed(:up) { space.run(:move_by(-1), edit shelf) }
  if ui.is_pressed(:down) { space.run(:move_by(1), edit shelf) }
  if ui.is_pressed(:tab) { space.run(:next_goal, edit shelf) }
  if ui.is_pressed(:right) { space.run(:next_goal, edit shelf) }
  if ui.is_pressed(:tab, mods: :shift) { space.run(:previous_goal, edit shelf) }
  if ui.is_pressed(:left) { space.run(:previous_goal, edit shelf) }

  // Some terminals send Ctrl-H for Backspace.
  if ui.is_pressed(:backspace) or ui.is_pressed(:char('h'), mods: :ctrl) {
    space.run(:take_back, edit shelf)
  }
}

fn menu_panel(edit space: Workspace, edit shelf: Shelf, menu: Menu) {
  ui.panel(menu.title, () => {
    selected = ui.list("menu", menu.choices.size, menu.selected, height: :at_most(8), at => {
      choice = menu.choices[at]
      text = formula_runs(choice.text, if choice.fits { styles.plain } else { styles.muted })
      styles.marked(
        "{choice.number}.",
        if choice.detail.is_empty() {
          text
        } else {
          text + formula_runs("\n{choice.detail}", styles.muted)
        },
      )
    })

    if selected != menu.selected { space.run(:highlight(selected), edit shelf) }
  })

  for digit in "0123456789".chars {
    if ui.is_pressed(:char(digit)) { space.run(:type_number("{space.digits}{digit}"), edit shelf) }
  }

  if ui.is_pressed(:enter) { space.run(:answer, edit shelf) }
  if ui.is_pressed(:escape) { space.run(:cancel, edit shelf) }
}

fn question_panel(edit space: Workspace, edit shelf: Shelf, question: Question) {
  prompt: Text = match question {
    :formula_to_have => "Have: a formula to prove first, and then assume"
    :unknown_to_settle => "Settle an unknown"
    :about_lemma(asked) => asked.prompt()
    :name_to_save(_) => if space.proof().is_finished() {
      "Name your new lemma"
    } else {
      "Name this unfinished proof"
    }
  }

  placeholder = if question is :name_to_save(_) {
    space.filing.suggested_name(shelf.library.value)
  } else {
    ""
  }

  ui.panel(prompt, () => {
    if question is :about_lemma(asked) { lemma_reminder(asked) }
    if ui.text_input("answer", edit space.typed, placeholder: placeholder) {
      space.run(:answer, edit shelf)
    }
  })

  if ui.is_pressed(:escape) { space.run(:cancel, edit shelf) }
}

fn lemma_reminder(question: LemmaQuestion) {
  ui.text(printer.show_sequent(question.citation.theorem.statement), style: styles.muted)
  if question.subject is :function(letter) {
    arguments = letter.arity.with_noun("argument", "arguments")
    ui.text("Type a function letter, such as g. It will take {arguments}.", style: styles.muted)
  }
}

fn leaving_panel(edit space: Workspace, edit shelf: Shelf) {
  ui.panel("Leaving", () => ui.text("Save this proof first?", style: styles.open))
  if ui.is_pressed(:char('y')) { space.run(:save(true), edit shelf) }
  if ui.is_pressed(:char('n')) { space.run(:discard, edit shelf) }
  if ui.is_pressed(:escape) { space.run(:cancel, edit shelf) }
}

const help_text: Str = embed "help.txt"

fn help_page(edit space: Workspace, edit shelf: Shelf) {
  ui.panel("Keys", height: :fill, () => ui.scroll("help", () => ui.text(help_text.trim_end())))
  styles.key_line([("↑↓", "scroll"), ("Esc", "back")])
  if ui.is_pressed(:escape) or ui.is_pressed(:char('k')) or ui.is_pressed(:char('q')) {
    space.run(:cancel, edit shelf)
  }
}
