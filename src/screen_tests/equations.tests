// The keys for =I and =E, as the student sees them.
import system { FakeDisk, FakeLog }
import ../windows { open_window, right, screen_after }

with Fs, Disk, FileInfo, FileControl = FakeDisk.new(), Log = FakeLog.new()

test "neither Enter nor d turns an equation round" {
  start = "a = b |- b = a\r"
  expect screen_after(start + "\r").contains("Assumption 1 doesn't match the goal: a isn't b.")
  expect screen_after(start + "d").contains("The sides of b = a don't match: b isn't a.")
  expect screen_after(start + "\rdu").contains("There's nothing to undo.")
  expect not screen_after(start).contains("d =I")
}

test "d settles unknowns as any match does" {
  expect screen_after("exists x x = f(a)\re").contains("d =I")
  expect screen_after("exists x x = f(a)\re?").contains("Try =I (press d)")
  expect screen_after("exists x x = f(a)\red").contains("Proof: finished")
  expect screen_after("exists x x = f(x)\red")
    .contains("?1 can't be f(?1), because it would contain")
  expect screen_after("exists y forall x x = y\refd").contains("the arbitrary name a")
  expect screen_after("exists y forall x x = y\refd").contains("▸ a = ?1  open")
}

test "D asks which result, unless there's only one" {
  start = "a = b |- b = a\r"
  expect screen_after(start).contains("D =E 1")
  expect screen_after(start + "D").contains("which of these 2 results?")
  expect screen_after(start + "D").contains("1. b = b")
    and screen_after(start + "D").contains("2. a = a")
  expect screen_after(start + "D1d").contains("Proof: finished")
  expect screen_after(start + "D2d").contains("Proof: finished")
  expect screen_after("a = b |- R(a, a)\rD3").contains("▸ R(b, b)  open")
  expect screen_after("x = b |- forall x R(x, b)\rD").contains("▸ ∀x' R(x', x)  open")

  screen = screen_after("a = b, P(a) |- Q\rD")
  expect screen.contains("││2. P(a)") and screen.contains("││3. P(b)")
  expect screen.contains("by =E 1 on 2")
}

test "an equation with no place isn't offered, and D says what wasn't found" {
  expect not screen_after("a = b |- P(c)\r").contains("=E")
  expect screen_after("a = b |- P(c)\rD").contains("neither a nor b was found.")
  expect screen_after("c = d, a = b |- P(a)\r").contains("D =E 2 ")
  expect screen_after("P |- Q\rD").contains("=E needs an assumption of the form s = t")
}

test "D settles an unknown, which is saved and can be undone" {
  screen = screen_after("forall x f(x) = x, P(a) |- P(f(a))\rFD1s\r")
  reopened = open_window(right + "\r").screen
  for shown in [screen, reopened] {
    expect shown.contains("▸ P(a)  open") and shown.contains("││3. f(a) = a")
  }

  undone = open_window(right + "\ru").screen
  expect undone.contains("▸ P(f(a))  open") and undone.contains("││3. f(?1) = ?1")
}

test "an equation frees no variable, and lets no name escape" {
  start = "forall x f(x) = x |- forall y P(f(y))\r"
  expect screen_after(start + "FD").contains("neither f(?1) nor ?1 was found.")
  expect screen_after(start + "FD").contains("holds a quantifier's variable is never a place.")
  expect screen_after(start + "FfD").contains("neither f(?1) nor ?1 was found.")
  expect screen_after(start + "FfD").contains("the arbitrary name a would escape")
  expect screen_after(start + "fFD1").contains("▸ P(a)  open")
}
