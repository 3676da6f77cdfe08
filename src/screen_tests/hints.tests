// What the hints say, and pressing the keys that they name.
import system { FakeDisk, FakeLog }
import ../windows { Window, open_window, right, saved_proofs, screen_after }

with Fs, Disk, FileInfo, FileControl = FakeDisk.new(), Log = FakeLog.new()

// Returns the hint after these keys, which the screen has to show in full, though it may wrap.
fn hint_after(keys: Str) -> Text {
  window = open_window("n{keys}?")
  advice = copy window.workspace().notice.text
  expect window.screen.words().list().join(" ").contains(advice)
  advice
}

// Asks for a hint, and presses the key and the assumption's number that it names.
fn press_as_hinted(edit window: Window) {
  _ = window.press("?")
  advice = copy window.workspace().notice.text
  (_, some(rest)) = advice.cut_text("(press ") else panic("it has no step: {advice}")
  (key, _) = rest.cut(')')
  _ = window.press(if key == "Enter" { "\r" } else { key })
  if window.has_menu() {
    (_, some(number)) = advice.cut_text("assumption ") else panic("it names one")
    _ = window.press(number.cut(',').0)
  }

  if window.has_menu() { _ = window.press("\r") }
}

const relation = "forall x y. R(x, y) -> R(y, x), forall x y z. R(x, y) & R(y, z) -> R(x, z), R(a, b), R(c, b) |- R(a, c)"

test "? gives a hint" {
  expect screen_after("P -> P\r?").contains("Try →I (press i)")
  expect screen_after("P & Q |- P\r?").contains("Try ∧E on assumption 1, P ∧ Q (press A).")
  expect screen_after("P | ~P\rl?").contains("dead end, so undo. It fails when P is false.")
  expect screen_after("P\r?").contains("The claim itself can't be proved.")
}

test hint_after {
  "P | ~P\r"                          => "Try RAA (press c): suppose that the goal is false."
  "exists x P(x) |- exists x P(x)\re" => "No short proof was found. If an unknown came before a name that it needs, undo, and use ∀I and ∃E first."
  "P, ~P, ~Q |- P\rN3"                => "The only proof that was found leads back to a goal above this one, so undo."
}

test "pressing the keys that the hints name finishes a proof, with undo and redo between" {
  set_time_limit(120s)
  var window = open_window("n{relation}\r")
  for _ in 0..100 {
    press_as_hinted(edit window)
    if window.workspace().proof().is_finished() { break }
    _ = window.press("uU")
  }

  expect window.screen.contains("Proof: finished")
}

test "so does pressing them if the proof is saved and reopened after every step" {
  set_time_limit(120s)
  _ = screen_after("{relation}\rs\r")
  for _ in 0..100 {
    var window = open_window(right + "\r")
    press_as_hinted(edit window)
    if window.press("s").contains("Proof: finished") { break }
  }

  expect saved_proofs() == ["proof: 0 open"]
}

test "? uses both rules of identity, and shows worlds in which = is identity" {
  expect screen_after("a = b, P(a) |- P(b)\r?")
    .contains("Try =E with assumption 1, a = b, to get P(a) (press D). It's choice 2.")
  expect screen_after("a = b, P(a) |- P(b)\rD2").contains("▸ P(a)  open")
  expect screen_after("P(a), P(b) |- a = b\r?")
    .contains("It fails in a world of just #1, #2, where")
  expect screen_after("exists x y. x != y\r?").contains("It fails in a world of just #1.")
}
