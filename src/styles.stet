// The colors that the screens share.
import extra/tui { Run, Style }

pub const plain = Style {}
pub const muted = Style { dim: true }
pub const key = Style { color: :cyan, bold: true }
pub const open = Style { color: :yellow, bold: true }
pub const good = Style { color: :green }
pub const bad = Style { color: :red, bold: true }
pub const unknown = Style { color: :magenta, bold: true }

pub fn run(text: Str, style: Style = plain) -> Run { Run { text, style } }

// Picks out the unknowns in a formula's text.
pub fn formula_runs(text: Str, style: Style = plain) -> List<Run> {
  var runs = List<Run>(), rest = text
  while rest.find('?') is some(start) {
    end = rest.skip(start + 1, digits)
    runs.push(run(rest[..start], style))
    runs.push(run(rest[start..end], Style { ..unknown, reverse: style.reverse }))
    rest = rest[end..]
  }

  runs + [run(rest, style)]
}

const digits = ascii_set("0123456789")
