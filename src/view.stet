// The first screen, where a claim is typed.
import extra/term_ui as ui
import ./app { App }
import ./parser
import ./printer
import ./proof_view
import ./styles

// This runs again after every key, so it changes the state only inside a handler.
pub fn show(edit app: App) {
  if edit app.workspace is some(space) {
    is_editing = space.mode is :editing
    proof_view.show(edit space)
    if is_editing and ui.is_pressed(:char('q')) { app.workspace = none }
    return
  }

  ui.panel("Claim", height: :fill, () => {
    if ui.text_input("claim", edit app.typed) { app.start_typed_claim() }
    ui.text(printer.show_sequent(parser.parse_claim(app.typed)) catch refusal { refusal.reason })
  })

  if ui.is_pressed(:escape) { ui.quit() }
  styles.show_notice(app.notice)
  styles.key_line([("Enter", "prove it"), ("Esc", "quit")])
}
