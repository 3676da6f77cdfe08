// The state of the screen where a proof is edited, and what the student can do there.
import ./editor { Editor }
import ./moves { AssumptionRule, Goal, Move }
import ./printer { show }
import ./proof { Proof }
import ./refusal { Refusal, refuse }
import ./substitution { is_same }

pub type Tone = plain | good | bad
pub data Notice { text: Text = "", tone: Tone = :plain }

// Pressing its number chooses it.
pub data Choice { number: Size, text: Text, move: Move }
pub data Menu { title: Text, choices: List<Choice>, selected: Size = 0 }

pub type Question = formula_to_have | unknown_to_settle

pub type Mode = editing | choosing(Menu) | asking(Question) | reading_help

pub data Workspace {
  editor: Editor,
  mode: Mode = :editing,
  typed: Text = "",
  notice: Notice = Notice {},
}

pub type Command =
  | move(Move)
  // Finds the assumptions that the rule fits, and asks which to use if there are several.
  | use_assumption(AssumptionRule)
  | ask(Question)
  | answer
  | cancel
  | undo
  | redo
  | next_goal
  | previous_goal
  | move_by(lines: Int)
  | help

pub fn Workspace.proof(self) -> read Proof { @editor.now.proof.value }

pub fn Workspace.is_at_open_goal(self) -> Bool { @proof().is_open(@editor.now.selected) }

pub fn Workspace.run(edit self, command: Command) {
  @notice = Notice {}
  @try_to_run(command) catch Refusal(refusal) {
    @notice = Notice { text: refusal.reason, tone: :bad }
  }
}

fn Workspace.try_to_run(edit self, command: Command) {
  match command {
    :move(move) => @make(move)
    :use_assumption(rule) => @use_assumption(rule)
    :ask(question) => @ask(question)
    :answer => @answer()
    :cancel => @mode = :editing
    :undo => if not @editor.undo() { refuse("There's nothing to undo.") }
    :redo => if not @editor.redo() { refuse("There's nothing to redo.") }
    :next_goal => @editor.select_open_goal(true)
    :previous_goal => @editor.select_open_goal(false)
    :move_by(lines) => {
      order = @proof().reading_order()
      at = order.find(@editor.now.selected) else panic("every node is in the tree")
      if order.get(at + lines) is some(id) { @editor.select(id) }
    }
    :help => @mode = :reading_help
  }
}

fn Workspace.open_goal(self) -> Goal {
  if @proof().is_finished() { refuse("The proof is finished.") }
  if not @is_at_open_goal() {
    refuse("This line has its step already. Tab goes to an open goal.")
  }

  @proof().goal(@editor.now.selected)
}

fn Workspace.make(edit self, move: Move) {
  _ = @open_goal()
  unsettled = @proof().symbols.unsettled()
  @editor.apply(move)
  @mode = :editing
  @notice = if @proof().is_finished() {
    Notice { text: "Proved. Every step has been checked.", tone: :good }
  } else {
    Notice {
      text: unsettled.filter_map(number => @proof().symbols.describe_solution(number)).join(" "),
    }
  }
}

fn Workspace.use_assumption(edit self, rule: AssumptionRule) {
  goal = @open_goal()

  // An exact match settles nothing, so no other choice could be better.
  if rule == :assumption
      and goal.assumptions.find_where(formula => is_same(formula, goal.conclusion))
        is some(position) {
    return @make(:on_assumption(rule, position))
  }

  var choices = List<Choice>()
  for position, formula in goal.assumptions {
    move = Move.on_assumption(rule, position)
    if moves.fits(move, goal, @proof().symbols) {
      choices.push(Choice { number: position + 1, text: show(formula), move })
    }
  }

  match choices {
    [] => refuse(moves.why_no_assumption_fits(rule, goal, @proof().symbols))
    [only] => @make(only.move)
    else => @mode = :choosing(Menu {
      title: if rule == :assumption {
        "Match which assumption?"
      } else {
        "{rule.label} on which assumption?"
      },
      choices,
    })
  }
}

fn Workspace.ask(edit self, question: Question) {
  goal = @open_goal()
  @typed = match question {
    :formula_to_have => ""
    :unknown_to_settle =>
      "?{goal.unknowns().first() else refuse("There's no unknown at this goal.")} = "
  }

  @mode = :asking(question)
}

// A refused answer stays on the screen, to be corrected.
fn Workspace.answer(edit self) {
  match @mode {
    :choosing(menu) => @make(menu.choices[menu.selected].move)
    :asking(:formula_to_have) => @make(:have(@typed))
    :asking(:unknown_to_settle) => @make(:settle(@typed))
    :editing | :reading_help => @mode = :editing
  }
}
