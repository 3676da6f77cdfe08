// A helper for tests. A Session runs the view with no terminal.
import extra/term_ui as ui
import ./app { App }
import ./view { show }

// Returns the screen after these keys are typed.
pub fn type_into(edit app: App, keys: Str) -> Text {
  var session = ui.Session.new((80, 24))
  session.send_keys(keys, uses_alt: false)
  frame = session.render((edit provider) => with ui.View = edit provider { show(edit app) })
  frame.text().replace("\u{a0}", " ")
}
