// Moving about a proof and applying its rules, as the student sees it.
import system { FakeDisk, FakeLog }
import ../windows { escape, left, open_window, page_up, right, screen_after, shift_tab, up }

with Fs, Disk, FileInfo, FileControl = FakeDisk.new(), Log = FakeLog.new()

test "¬I on a ≠ b assumes a = b" {
  screen = screen_after(each("~a = b", "a != b", "a ≠ b") + "\rn")
  expect screen.contains("⊢ a ≠ b  by ¬I") and screen.contains("│1. a = b")
  expect screen.contains("▸ ⊥  open")
}

test "each rule has its key" {
  for keys in [
    "P & Q -> Q & P\riAa\r\r",
    "P | Q -> Q | P\riOr\rl\r",
    "P <-> Q, ~Q |- ~P\rnNBI4\r",
    "true <-> (false -> P)\rbiXt",
    "~~P |- P\rcN1\r",
    "exists x forall y R(x, y) |- forall y exists x R(x, y)\rfEFe\r",
    "P |- P\rhP | P\rl\r\r",
  ] {
    expect screen_after(keys).contains("Proof: finished")
  }
}

test "the selected goal has its own assumptions and rules" {
  start = "P | Q |- R & (S -> S)\raO"
  expect screen_after(start).contains("│2. P") and screen_after(start).contains("O ∨E 1   c RAA")
  expect screen_after(start + "\t").contains("│2. Q")
  expect not screen_after(start + shift_tab).contains("│2.")
  expect screen_after(start + shift_tab).contains("i →I")
  expect screen_after(start + up + "i").contains("This line has its step already.")
}

test "the arrows go to the next open goal and the one before" {
  start = "P & Q & R\ra{right}a"
  expect screen_after(start).contains("▸ Q  open")
  expect screen_after(start + left).contains("▸ P  open")
  expect screen_after(start + left + right + right).contains("▸ R  open")
}

test "a rule that fits many assumptions is listed with the first four" {
  expect screen_after("A & B, B & C, C & D, D & E, E & F |- G\r").contains("│A ∧E 1,2,3,4,… ")
}

test "arbitrary names go on from e to a1, and are listed beside the proof" {
  screen = screen_after("forall u v w x y z R(u, v, w, x, y, z)\rffffff")
  expect screen.contains("▸ R(a, b, c, d, e, a1)  open")
  expect screen.contains("││Arbitrary: a, b, c, d, e,") and screen.contains("││a1 ")
}

test "refusals are explained" {
  expect screen_after("P\r\r").contains("There are no assumptions in scope")
  expect screen_after("Q |- P\r\r").contains("The goal P is atomic with the letter P, and no")
  expect screen_after("Q |- P\rA").contains("∧E needs an assumption of the form A ∧ B")
  expect screen_after("exists x forall y. P(y) -> P(x)\refi\r")
    .contains("?1 can't be a, because the arbitrary name a")
  expect screen_after("exists x forall y. P(y) -> P(x)\refi").contains("?1 can't use a")
  expect screen_after("P\rhQ &\r").contains("Expected a formula")
}

test "Enter explains the three newest assumptions that nearly match" {
  screen = screen_after("P(a), P(b), P(c), P(d) |- P(e)\r\r")
  expect screen.lines().filter(line => line.contains("Assumption")).map(line => line.trim()) == [
    "Assumption 4 doesn't match the goal: d isn't e.",
    "Assumption 3 doesn't match the goal: c isn't e.",
    "Assumption 2 doesn't match the goal: b isn't e.",
  ]
}

test "= needs an unknown, and ? needs an open goal" {
  expect screen_after("P -> P\r=").contains("There's no unknown at this goal.")

  var window = open_window("nP -> P\ri\r{escape}")
  expect window.press("?").contains("The proof is finished.")
}

test "a match says what each unknown that it settled is now" {
  expect screen_after("R(a, f(b)), S |- exists x y. R(x, y) & S\reea\r")
    .contains("?1 is now a. ?2 is now f(b).")
}

test "an unknown is settled by hand, and undo unsettles it" {
  start = "exists x. P(x) & Q(x)\rea=f(c)\r"
  expect screen_after(start).contains("○ Q(f(c))")
    and screen_after(start).contains("?1 is now f(c).")
  expect screen_after(start + "u").contains("○ Q(?1)")
  expect screen_after(start + "uU").contains("○ Q(f(c))")
}

test "k lists the keys, and they all fit on the screen" {
  screen = screen_after("P\rk")
  for words in [
    "To prove the goal",
    "argue by cases",
    "d =I  t = t  match the two sides       D =E  s = t  replace equals by equals",
    "Backspace  take back the selected line's step, and those on the goals it left",
    "so use f and E first.",
  ] {
    expect screen.contains(words)
  }
}

test "many assumptions scroll, starting from the newest" {
  start = List.filled_by(30, at => "P{at + 1}").join(", ") + " |- Q\r"
  expect screen_after(start).contains("││30. P30") and not screen_after(start).contains("││1. P1 ")
  expect screen_after(start + page_up + page_up).contains("││1. P1 ")
}
