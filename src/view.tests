// A Session runs the view with no terminal.

const up = "\x1b[A"
const down = "\x1b[B"
const shift_tab = "\x1b[Z"
const escape = "\x1b"

// Returns the text on the screen after these keys are typed.
fn screen_after(keys: Str) -> Text {
  var app = App.new(), session = ui.Session.new((80, 24))
  session.send_keys(keys, uses_alt: false)
  frame = session.render((edit provider) => with ui.View = edit provider { show(edit app) })
  frame.text().replace("\u{a0}", " ")
}

test "a claim is shown as it was understood" { expect screen_after("P & Q").contains("P ∧ Q") }

test "each rule has its key" {
  for keys in [
    "P & Q -> Q & P\riAa\r\r",
    "P | Q -> Q | P\riOr\rl\r",
    "P <-> Q, ~Q |- ~P\rnNBI4\r",
    "true <-> (false -> P)\rbiXt",
    "~~P |- P\rcN1\r",
    "exists x forall y R(x, y) |- forall y exists x R(x, y)\rfEFe\r",
    "P |- P\rhP | P\rl\r\r",
  ] {
    expect screen_after(keys).contains("Proof: finished")
  }
}

test "the selected goal has its own assumptions and rules" {
  start = "P | Q |- R & (S -> S)\raO"
  expect screen_after(start).contains("│2. P") and screen_after(start).contains("O ∨E 1   c RAA")
  expect screen_after(start + "\t").contains("│2. Q")
  expect not screen_after(start + shift_tab).contains("│2.")
  expect screen_after(start + shift_tab).contains("i →I")
  expect screen_after(start + up + "i").contains("This line has its step already.")
}

test "a menu asks which assumption, and Esc leaves it" {
  start = "P(a), P(b) |- exists x P(x)\re\r"
  expect screen_after(start).contains("Match which assumption?")
  expect screen_after(start + down + "\r").contains("by ∃I with b")
  expect screen_after(start + "1").contains("by ∃I with a")
  expect screen_after(start + escape).contains("▸ P(?1)")
}

test "refusals are explained" {
  expect screen_after("P\r\r").contains("There are no assumptions in scope")
  expect screen_after("Q |- P\r\r").contains("The goal P is atomic with the letter P, and no")
  expect screen_after("Q |- P\rA").contains("∧E needs an assumption of the form A ∧ B")
  expect screen_after("exists x forall y. P(y) -> P(x)\refi\r")
    .contains("?1 can't be a, because the arbitrary name a")
  expect screen_after("exists x forall y. P(y) -> P(x)\refi").contains("?1 can't use a")
  expect screen_after("P\rhQ &\r").contains("Expected a formula")
}

test "an unknown is settled by hand, and undo unsettles it" {
  start = "exists x. P(x) & Q(x)\rea=f(c)\r"
  expect screen_after(start).contains("○ Q(f(c))")
    and screen_after(start).contains("?1 is now f(c).")
  expect screen_after(start + "u").contains("○ Q(?1)")
  expect screen_after(start + "uU").contains("○ Q(f(c))")
}

test "k lists the keys" { expect screen_after("P\rk").contains("argue by cases") }
