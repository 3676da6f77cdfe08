// The colors and small widgets that the screens share.
import extra/term_ui as ui
import extra/tui { Run, Style }
import ./notice { Notice }

pub const plain = Style {}
pub const muted = Style { dim: true }
pub const key = Style { color: :cyan, bold: true }
pub const current = Style { color: :cyan, bold: true, underline: true }
pub const open = Style { color: :yellow, bold: true }
pub const good = Style { color: :green }
pub const bad = Style { color: :red, bold: true }
pub const unknown = Style { color: :magenta, bold: true }

pub fn run(text: Str, style: Style = plain) -> Run { Run { text, style } }

// Picks out the unknowns in a formula's text.
pub fn formula_runs(text: Str, style: Style = plain) -> List<Run> {
  var runs = List<Run>(), rest = text
  while rest.find('?') is some(start) {
    end = rest.skip(start + 1, digits)
    runs.push(run(rest[..start], style))
    runs.push(run(rest[start..end], Style { ..unknown, reverse: style.reverse }))
    rest = rest[end..]
  }

  runs + [run(rest, style)]
}

const digits = ascii_set("0123456789")

// Text that wraps beside its mark.
pub fn marked(mark: Str, take text: List<Run>) {
  ui.row(gap: 1, () => {
    ui.label(mark, style: key, width: :fit)
    ui.styled_text(text, width: :fill)
  })
}

// The spaces don't break, so a key stays on the same row as its words.
pub fn key_runs(name: Str, words: Str) -> List<Run> {
  [run(name, key), run(" {words}".replace(" ", "\u{a0}") + "   ")]
}

pub fn key_line(keys: [(Str, Str)]) {
  ui.styled_text(keys.flat_map(((name, words)) => key_runs(name, words)))
}

pub fn show_notice(notice: Notice) {
  style = match notice.tone {
    :plain => plain
    :good => good
    :bad => bad
  }

  if not notice.text.is_empty() {
    ui.column(height: :at_most(6), () => ui.text(notice.text, style: style))
  }
}
