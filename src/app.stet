// The state of the interface, and what the student can do on its first screen.
import ./editor { Editor }
import ./library { Entry }
import ./proof { Proof }
import ./records { Record }
import ./refusal { Refusal }
import ./shelf { Shelf }
import ./workspace { Notice, Workspace }

pub table Tab | title: Str   | when_empty: Str {
  drafts      | "Unfinished" | "Work that you save before it's finished is kept here."
  lemmas      | "Lemmas"     | "Proofs that you finish are kept here, for use in later proofs."
}

pub type Mode = browsing | typing_claim | confirming_removal(Record)

// The workspace is there while a proof is open.
pub data App {
  shelf: Shelf,
  tab: Tab = :drafts,
  selected: Size = 0,
  mode: Mode = :browsing,
  typed: Text = "",
  notice: Notice = Notice {},
  workspace: Workspace? = none,
}

pub type Command = show(Tab) | open | new_claim | start_claim | ask_to_remove | remove | cancel

pub fn App.entries(self) -> List<Frozen<Entry>> {
  @shelf.library.entries.filter(entry => (entry.lemma is not none) == (@tab == :lemmas))
}

pub fn App.run(edit self, command: Command) {
  @notice = Notice {}
  @try_to_run(command) catch Refusal(refusal) {
    @notice = Notice { text: refusal.reason, tone: :bad }
  }
}

fn App.try_to_run(edit self, command: Command) {
  match command {
    :show(tab) => (@tab, @selected) = (tab, 0)
    :open => if @entries().get(@selected) is some(entry) {
      @workspace = Workspace.resume(entry.value, @shelf.library.value)
    }
    :new_claim => @mode = :typing_claim
    :start_claim => {
      @workspace = Workspace { editor: Editor.new(Proof.new(@typed)), title: "proof" }
      (@mode, @typed) = (:browsing, "")
    }
    :ask_to_remove => if @entries().get(@selected) is some(entry) {
      @mode = :confirming_removal(entry.record)
    }
    :remove => if replace(edit @mode, :browsing) is :confirming_removal(record) {
      @shelf.change(:remove(record))
    }
    :cancel => @mode = :browsing
  }
}
