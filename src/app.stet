// The state of the interface, and what the student can do on its first screen.
import ./editor { Editor }
import ./proof { Proof }
import ./workspace { Notice, Workspace }

pub data App { typed: Text = "", notice: Notice = Notice {}, workspace: Workspace? = none }

pub fn App.new() -> App { App {} }

pub fn App.start_typed_claim(edit self) {
  @notice = Notice {}
  work = Proof.new(@typed) catch refusal {
    @notice = Notice { text: refusal.reason, tone: :bad }
    return
  }

  @typed.clear()
  @workspace = Workspace { editor: Editor.new(work) }
}
