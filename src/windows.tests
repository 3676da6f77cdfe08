// Helpers for tests that type keys into the program. They use whichever disk the test provides.
import extra/term_ui as ui
import ./app { App }
import ./shelf { Shelf }
import ./view { show }
import ./workspace { Workspace }

pub const up = "\x1b[A"
pub const down = "\x1b[B"
pub const right = "\x1b[C"
pub const left = "\x1b[D"
pub const page_up = "\x1b[5~"
pub const shift_tab = "\x1b[Z"
pub const backspace = "\x7f"

// Type it last, since the keys that followed it could be read as a part of it.
pub const escape = "\x1b"

// One run of the program, with no terminal. `screen` is what it last drew.
pub data Window { app: App, screen: Text = "" }

// Starts the program on the library so far, and types these keys.
pub fn open_window(keys: Str = "") -> Window {
  var window = Window { app: App { shelf: Shelf.load("library.json") } }
  _ = window.press(keys)
  window
}

// Starts a new claim, which the keys begin with.
pub fn screen_after(keys: Str) -> Text { open_window("n{keys}").screen }

// Types the keys, and returns the screen.
pub fn Window.press(edit self, keys: Str) -> Text {
  var session = ui.Session.new((80, 24))
  session.send_keys(keys, uses_alt: false)
  frame = session.render((edit provider) => with ui.View = edit provider { show(edit @app) })
  @screen = frame.text().replace("\u{a0}", " ")
  @screen
}

pub fn Window.workspace(self) -> read Workspace { @app.workspace else panic("no proof is open") }

pub fn Window.has_menu(self) -> Bool { @workspace().mode is :choosing(_) }

// Lists what the library's file holds.
pub fn saved_proofs() -> List<Text> {
  Shelf.load("library.json").library.entries
    .map(entry => "{entry.record.name}: {entry.open_goals} open")
}
