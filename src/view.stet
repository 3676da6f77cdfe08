// The first screen, which lists the exercises and the saved proofs, and its keys.
import extra/term_ui as ui
import ./app { App, Item, Tab }
import ./parser
import ./printer { show_sequent }
import ./proof_view
import ./records { Record }
import ./styles { run }

// This runs again after every key, so it changes the state only inside a handler.
pub fn show(edit app: App) {
  if edit app.workspace is some(space) {
    proof_view.show(edit space, edit app.shelf)
    if space.mode is :closed { app.workspace = none }
    return
  }

  ui.panel("Natural deduction", height: :fill, () => {
    ui.row(
      gap: 1,
      () => for tab in Tab.all {
        ui.label(" {tab.title} ", style: if tab == app.tab { styles.current } else { styles.muted })
      },
    )
    ui.separator()
    if app.mode is :browsing { proof_list(edit app) }
    if app.mode is :typing_claim { claim_form(edit app) }
    if app.mode is :confirming_removal(record) { removal_question(edit app, record) }
  })

  styles.show_notice(app.notice)
  match app.mode {
    :browsing => browsing_keys(edit app)
    :typing_claim => styles.key_line([("Enter", "prove it"), ("Esc", "cancel")])
    :confirming_removal(_) => styles.key_line([("y", "delete"), ("n", "keep")])
  }

  if ui.is_pressed(:escape) { app.run(:cancel) }
}

fn proof_list(edit app: App) {
  items = app.items()
  if items.is_empty() { return ui.text(app.tab.when_empty, style: styles.muted) }

  app.selected = ui.list(app.tab.name, items.size, app.selected, at => {
    item = items[at]
    ui.row(gap: 1, () => {
      ui.label(progress_mark(item), style: styles.good, width: :fixed(1))
      ui.label(item.name, width: :fixed(20))
      ui.label(show_sequent(item.statement), width: :fill)
      if item.entry is some(entry) and entry.open_goals > 0 {
        ui.label("{entry.open_goals} open", style: styles.muted, width: :fit)
      }
    })
  })
}

fn progress_mark(item: Item) -> Str {
  entry = item.entry else return " "
  if entry.lemma is none { "…" } else { "✓" }
}

fn browsing_keys(edit app: App) {
  styles.key_line([
    ("Enter", "open"),
    ("←→", "lists"),
    ("n", "new claim"),
    ("d", "delete"),
    ("q", "quit"),
  ])
  (at, count) = (Int(app.tab), Tab.all.size)
  if ui.is_pressed(:right) { app.run(:show(Tab.all[(at + 1) % count])) }
  if ui.is_pressed(:left) { app.run(:show(Tab.all[(at + count - 1) % count])) }
  if ui.is_pressed(:enter) { app.run(:open) }
  if ui.is_pressed(:char('n')) { app.run(:new_claim) }
  if ui.is_pressed(:char('d')) { app.run(:ask_to_remove) }
  if ui.is_pressed(:char('q')) { ui.quit() }
}

const notation: Str = embed "notation.txt"

fn claim_form(edit app: App) {
  ui.label("What do you want to prove?")
  if ui.text_input("claim", edit app.typed, placeholder: "P & Q -> Q & P") { app.run(:start_claim) }

  preview = run(show_sequent(parser.parse_claim(app.typed)), styles.good) catch refusal {
    run(refusal.reason, styles.muted)
  }

  ui.column(height: :fixed(3), () => if not app.typed.is_blank() { ui.styled_text([preview]) })
  ui.text(notation.trim_end())
}

fn removal_question(edit app: App, record: Record) {
  ui.text("Delete \"{record.name}\"? This can't be undone.", style: styles.open)
  if ui.is_pressed(:char('y')) { app.run(:remove) }
  if ui.is_pressed(:char('n')) { app.run(:cancel) }
}
