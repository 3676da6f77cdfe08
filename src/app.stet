// The state of the interface, and what the student can do on its first screen.
import ./exercises { Exercise }
import ./formula { Sequent }
import ./library { Entry }
import ./notice { Notice }
import ./parser
import ./proof { Proof }
import ./records { Record }
import ./refusal { Refusal, refuse }
import ./shelf { Shelf }
import ./workspace { Workspace }

pub table Tab | title: Str   | when_empty: Str {
  exercises   | "Exercises"  | ""
  drafts      | "Unfinished" | "Work that you save before it's finished is kept here."
  lemmas      | "Lemmas"     | "Proofs that you finish are kept here, for use in later proofs."
}

pub type Mode = browsing | typing_claim | confirming_removal(Record)

// The workspace is there while a proof is open.
pub data App {
  shelf: Shelf,
  tab: Tab = :exercises,
  selected: Size = 0,
  mode: Mode = :browsing,
  typed: Text = "",
  notice: Notice = Notice {},
  workspace: Workspace? = none,
}

pub type Command = show(Tab) | open | new_claim | start_claim | ask_to_remove | remove | cancel

// One row of a list. An exercise's entry is the student's saved work on it.
pub data Item { name: Text, source: Text, statement: Sequent, entry: Frozen<Entry>? }

pub fn App.items(self) -> List<Item> {
  entries = @shelf.library.entries
  if @tab == :exercises {
    return exercises.all.map(exercise => exercise_item(exercise, entries))
  }

  entries.filter(entry => (entry.lemma is not none) == (@tab == :lemmas)).map(entry => {
    Item { name: entry.record.name, source: entry.record.source, statement: entry.statement, entry }
  })
}

fn exercise_item(exercise: Exercise, entries: [Frozen<Entry>]) -> Item {
  statement = parser.parse_claim(exercise.source) catch _ { panic("an exercise can be read") }
  attempts = entries.filter(entry => entry.statement == statement)
  entry = attempts.last_where(attempt => attempt.lemma is not none) else attempts.last()
  Item { name: exercise.name, source: exercise.source, statement, entry }
}

pub fn App.run(edit self, command: Command) {
  @notice = Notice {}
  @try_to_run(command) catch Refusal(refusal) {
    @notice = Notice { text: refusal.reason, tone: :bad }
  }
}

fn App.try_to_run(edit self, command: Command) {
  match command {
    :show(tab) => (@tab, @selected) = (tab, 0)
    :open => if @items().get(@selected) is some(item) {
      @workspace = if item.entry is some(entry) {
        Workspace.resume(entry.value, @shelf.library.value)
      } else {
        Workspace.new(Proof.new(item.source), item.name)
      }
    }
    :new_claim => @mode = :typing_claim
    :start_claim => {
      @workspace = Workspace.new(Proof.new(@typed), "proof")
      (@mode, @typed) = (:browsing, "")
    }
    :ask_to_remove => if @items().get(@selected) is some(item) {
      entry = item.entry else refuse("You've saved no work on this exercise.")
      @mode = :confirming_removal(entry.record)
    }
    :remove => if replace(edit @mode, :browsing) is :confirming_removal(record) {
      @shelf.change(:remove(record))
    }
    :cancel => @mode = :browsing
  }
}
