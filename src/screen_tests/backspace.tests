// Taking back a step, as the student sees it.
import system { FakeDisk, FakeLog }
import ../windows { backspace, down, escape, open_window, screen_after, up }

with Fs, Disk, FileInfo, FileControl = FakeDisk.new(), Log = FakeLog.new()

const wrong_side = "P | Q, R |- (Q | P) & R\ral\t\r{up}{backspace}"

test "Backspace takes back one wrong step, and keeps the later ones" {
  screen = screen_after(wrong_side)
  expect screen.contains("Took back 1 step. Press u to bring it back.")
  expect screen.contains("▸ Q ∨ P  open") and screen.contains("Proof: 1 open goal")
  expect not screen.contains("Q  open") and screen.contains("⊢ R  by 2")
  expect screen_after(wrong_side + "Or\rl\r").contains("Proof: finished")
}

test "it works on a terminal that sends Ctrl-H for Backspace" {
  expect screen_after("P -> P\ri" + up + "\x08").contains("Took back 1 step.")
}

test "u brings the step back, and U takes it back again" {
  screen = screen_after(wrong_side + "u")
  expect screen.contains("▸ Q ∨ P  by ∨I left") and screen.contains("○ Q  open")
  expect screen.contains("⊢ R  by 2")
  expect screen_after(wrong_side + "uU") == screen_after(wrong_side + "\t")
}

test "Backspace counts the steps that go, and takes their assumptions with them" {
  start = "P & Q -> Q & P\riAa\r" + up.repeat(3) + backspace
  screen = screen_after(start)
  expect screen.contains("Took back 3 steps. Press u to bring them back.")
  expect screen.contains("▸ Q ∧ P  open") and screen.contains("││1. P ∧ Q")
  expect not screen.contains("2. P")
  expect screen_after(start + up + backspace + "\t") == screen_after("P & Q -> Q & P\r")
}

test "Backspace on a match makes its unknown unknown again" {
  start = "P(a), P(b), Q(b) |- exists x. P(x) & Q(x)\rea\r1"
  expect screen_after(start).contains("▸ Q(a)  open")

  screen = screen_after(start + up + backspace)
  expect screen.contains("▸ P(?1)  open") and screen.contains("○ Q(?1)  open")
  expect screen_after(start + up + backspace + "\r2\r").contains("Proof: finished")
}

test "= is taken back only with its line, and isn't counted" {
  start = "exists x. P(x) & Q(x)\re"
  screen = screen_after(start + "a=c\r" + up + backspace)
  expect screen.contains("▸ P(?1) ∧ Q(?1)  open") and screen.contains("Took back 1 step.")
  expect screen_after(start + "=c\ra" + up + backspace).contains("▸ P(c) ∧ Q(c)  open")
}

test "Backspace makes a finished proof unfinished" {
  var window = open_window("nP -> P\ri\r{escape}")
  screen = window.press(down + backspace)
  expect screen.contains("Proof: 1 open goal") and not screen.contains("finished")
  expect window.press("\r").contains("Proof: finished")
}

test "Backspace is refused on an open goal, and deletes a character in an answer" {
  start = "P -> P\riu" + backspace
  expect screen_after(start).contains("This line has no step to take back.")
  expect screen_after(start + "U").contains("by →I")

  screen = screen_after(start + "UhPQ" + backspace + "\r")
  expect screen.contains("by →I") and screen.contains("⊢ P  by have")
  expect screen.contains("├ ▸ P  open")
}

test "Backspace takes back no step in a menu or a question, or in the list of keys" {
  start =
    each("P(a), P(b) |- exists x P(x)\re\r", "P -> P\ri\r", "P -> P\ri{up}q", "P -> P\ri{up}k")
  expect screen_after(start + backspace) == screen_after(start)
}

test "the screen offers Backspace just when it would take back a step" {
  offer = "Backspace take back this step"
  expect screen_after("P -> P\ri" + up).contains(offer)
  expect screen_after("P -> P\ri\r" + escape).contains(offer)
  expect not screen_after("P -> P\ri").contains(offer)
  expect not screen_after("P -> P\ri\r").contains(offer)
}
