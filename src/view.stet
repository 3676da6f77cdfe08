// What the screen shows, and what each key does.
import extra/term_ui as ui
import ./app { App }
import ./parser
import ./printer

// This runs again after every key, so it changes the state only inside a handler.
pub fn show(edit app: App) {
  ui.panel("Claim", height: :fill, () => {
    _ = ui.text_input("claim", edit app.typed)
    ui.text(printer.show_sequent(parser.parse_claim(app.typed)) catch refusal { refusal.reason })
  })

  if ui.is_pressed(:escape, help: "quit") { ui.quit() }
  ui.key_help()
}
