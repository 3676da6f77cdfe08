// The state of the screen where a proof is edited, and what the student can do there.
import cores
import ./advice
import ./assumption_menu
import ./editor { Editor }
import ./equation_menu
import ./hints { Guide }
import ./lemma_menu
import ./lemma_questions { LemmaQuestion }
import ./library { Entry, Library }
import ./menu { Menu }
import ./moves { AssumptionRule, Goal, Move }
import ./notice { Notice }
import ./proof { Proof }
import ./refusal { Refusal, refuse }
import ./saving { Filing, Occasion, Outcome }
import ./shelf { Shelf }

pub type Question =
  | formula_to_have
  | unknown_to_settle
  | about_lemma(LemmaQuestion)
  | name_to_save(then_leave: Bool)

pub type Mode = editing | choosing(Menu) | asking(Question) | reading_help | leaving | closed

pub data Workspace {
  editor: Editor,
  filing: Filing,
  mode: Mode = :editing,
  typed: Text = "",
  // The start of a menu's number. Like the notice, it lasts until the next command.
  digits: Text = "",
  notice: Notice = Notice {},
  guide: Guide = Guide.new(),
}

pub type Command =
  | move(Move)
  // Finds the assumptions that the rule fits, and asks which to use if there are several.
  | use_assumption(AssumptionRule)
  // Finds the ways to use =E, and asks which if there are several.
  | use_equation
  | choose_lemma
  | highlight(position: Size)
  | type_number(digits: Text)
  | ask(Question)
  | answer
  | cancel
  | take_back
  | undo
  | redo
  | next_goal
  | previous_goal
  | move_by(lines: Int)
  | hint
  | help
  | save(then_leave: Bool)
  | leave
  | discard

pub fn Workspace.new(take start: Proof, title: Str) -> Workspace {
  Workspace { editor: Editor.new(start), filing: Filing { title } }
}

pub fn Workspace.resume(entry: Entry, library: Library) -> Workspace {
  Workspace {
    editor: library.open(entry.record),
    filing: Filing.of(entry.record, entry.lemma is not none),
    guide: Guide.for_reopened_proof(),
  }
}

pub fn Workspace.has_unsaved_work(self) -> Bool { @filing.lacks(@proof()) }

pub fn Workspace.proof(self) -> read Proof { @editor.now.proof.value }

pub fn Workspace.is_at_open_goal(self) -> Bool { @proof().is_open(@editor.now.selected) }

pub fn Workspace.run(edit self, command: Command, edit shelf: Shelf) {
  (@notice, @digits) = (Notice {}, "")
  @try_to_run(command, edit shelf) catch Refusal(refusal) {
    @notice = Notice { text: refusal.reason, tone: :bad }
  }
}

fn Workspace.try_to_run(edit self, command: Command, edit shelf: Shelf) {
  match command {
    :move(move) => @choose(move, edit shelf)
    :choose_lemma =>
      @mode = :choosing(lemma_menu.build(shelf.library.lemmas(), @open_goal(), @proof().symbols))
    :use_assumption(rule) =>
      @offer(assumption_menu.build(rule, @open_goal(), @proof().symbols), edit shelf)
    :use_equation => {
      (goal, symbols) = (@open_goal(), @proof().symbols)
      @offer(cores.compute(() => equation_menu.build(goal, symbols)) else stopped(), edit shelf)
    }
    :highlight(position) => if edit @mode is :choosing(menu) { menu.selected = position }
    :type_number(digits) => @type_number(digits, edit shelf)
    :ask(question) => @ask(question)
    :answer => @answer(edit shelf)
    :cancel => @mode = :editing
    :take_back => @take_back()
    :undo => {
      if not @editor.undo() { refuse("There's nothing to undo.") }
      @save(:undid_or_redid, edit shelf)
    }
    :redo => {
      if not @editor.redo() { refuse("There's nothing to redo.") }
      @save(:undid_or_redid, edit shelf)
    }
    :next_goal => @editor.select_open_goal(true)
    :previous_goal => @editor.select_open_goal(false)
    :move_by(lines) => @move_by(lines)
    :hint => @hint()
    :help => @mode = :reading_help
    :save(then_leave) => @save(:asked_to_save, edit shelf, then_leave)
    :leave => @mode = if @has_unsaved_work() { :leaving } else { :closed }
    :discard => @mode = :closed
  }
}

fn Workspace.move_by(edit self, lines: Int) {
  order = @proof().reading_order()
  at = order.find(@editor.now.selected) else panic("every node is in the tree")
  if order.get(at + lines) is some(id) { @editor.select(id) }
}

fn Workspace.hint(edit self) {
  goal = @open_goal()
  (work, id) = (@proof(), @editor.now.selected)
  (guide, text) = cores.compute(() => {
    var guide = copy @guide
    words = advice.text(guide.hint(work, id), goal, work.symbols)
    (guide, words)
  }) else stopped()

  (@guide, @notice) = (guide, Notice { text })
}

// A signal only arrives at a wait, and leaves a few seconds to rescue the student's work. So a long
// search goes through `cores.compute`, which returns none as soon as there's a signal.
fn stopped() -> never { refuse("The program is stopping.") }

fn Workspace.open_goal(self) -> Goal {
  if @proof().is_finished() { refuse("The proof is finished.") }
  if not @is_at_open_goal() {
    refuse("This line has its step already. Tab goes to an open goal.")
  }

  @proof().goal(@editor.now.selected)
}

// Makes the move, unless it's a lemma that needs an answer first.
fn Workspace.choose(edit self, move: Move, edit shelf: Shelf) {
  if move is :lemma(citation)
      and lemma_questions.next(citation, @open_goal(), @proof().symbols) is some(question) {
    @ask(:about_lemma(question))
  } else {
    @make(move, edit shelf)
  }
}

// Makes the menu's move at once if it has only one.
fn Workspace.offer(edit self, take menu: Menu, edit shelf: Shelf) {
  if menu.choices is [only] { @make(only.move, edit shelf) } else { @mode = :choosing(menu) }
}

// Chooses as soon as the digits can only mean one number of the menu.
fn Workspace.type_number(edit self, digits: Str, edit shelf: Shelf) {
  if edit @mode is :choosing(menu) {
    is_complete = menu.select_number(digits)
    choice = menu.selected_choice()
    if is_complete { return @choose(choice.move, edit shelf) }

    @digits = digits
    @notice = Notice { text: "Type another digit, or press Enter for {choice.number}." }
  }
}

fn Workspace.make(edit self, move: Move, edit shelf: Shelf) {
  _ = @open_goal()
  unsettled = @proof().symbols.unsettled()
  @editor.apply(move)
  @mode = :editing
  @notice = if @proof().is_finished() {
    Notice { text: "Proved. Every step has been checked.", tone: :good }
  } else {
    Notice {
      text: unsettled.filter_map(number => @proof().symbols.describe_solution(number)).join(" "),
    }
  }

  @save(:made_step, edit shelf)
}

fn Workspace.take_back(edit self) {
  before = @proof().step_count()
  @editor.take_back()
  gone = before - @proof().step_count()
  them = if gone == 1 { "it" } else { "them" }
  @notice = Notice {
    text: "Took back {gone.with_noun("step", "steps")}. Press u to bring {them} back.",
  }
}

fn Workspace.ask(edit self, question: Question) {
  @typed = match question {
    :formula_to_have => {
      _ = @open_goal()
      ""
    }
    :unknown_to_settle =>
      "?{@open_goal().unknowns().first() else refuse("There's no unknown at this goal.")} = "
    :about_lemma(_) | :name_to_save(_) => ""
  }

  @mode = :asking(question)
}

// A refused answer stays on the screen, to be corrected.
fn Workspace.answer(edit self, edit shelf: Shelf) {
  match @mode {
    :choosing(menu) => @choose(menu.selected_choice().move, edit shelf)
    :asking(:formula_to_have) => @make(:have(@typed), edit shelf)
    :asking(:unknown_to_settle) => @make(:settle(@typed), edit shelf)
    :asking(:about_lemma(question)) => @choose(:lemma(question.with_answer(@typed)), edit shelf)
    :asking(:name_to_save(then_leave)) =>
      @report(@filing.save_as(@typed, @editor.now.proof.value, edit shelf), then_leave)
    :editing | :reading_help | :leaving | :closed => {}
  }
}

fn Workspace.save(edit self, occasion: Occasion, edit shelf: Shelf, then_leave: Bool = false) {
  @report(@filing.save(occasion, @editor.now.proof.value, edit shelf), then_leave)
}

fn Workspace.report(edit self, outcome: Outcome, then_leave: Bool) {
  match outcome {
    :not_due => {}
    :written(notice) => (@mode, @notice) = (if then_leave { :closed } else { :editing }, notice)
    :not_written(notice) => @notice = notice
    :needs_name(refusal) => {
      @ask(:name_to_save(then_leave))
      if refusal is some(problem) { fail problem }
    }
  }
}
