// The first screen, and any keys at all. screen_tests/ has the tests of what can be done in a
// proof.
import random
import system { FakeDisk, FakeLog }
import ./exercises
import ./windows { backspace, down, escape, left, open_window, saved_proofs, screen_after, up }

with Fs, Disk, FileInfo, FileControl = FakeDisk.new(), Log = FakeLog.new()

// Each answer leaves any question that was open, so that the keys after it are commands again.
const any_keys = [
  "a",
  "l",
  "r",
  "i",
  "b",
  "n",
  "f",
  "e",
  "c",
  "t",
  "A",
  "O",
  "I",
  "B",
  "N",
  "F",
  "E",
  "X",
  "D",
  "\r",
  "\r",
  "\t",
  up,
  down,
  left,
  "u",
  "U",
  backspace,
  up + backspace,
  "1",
  "2",
  "L",
  "k",
  "q",
  "y",
  "d",
  escape,
  "s\r",
  "=f(a)\r" + escape,
  "hP(?1) | Q(a)\r" + escape,
]

test "a claim is shown as it was understood" { expect screen_after("P & Q").contains("P ∧ Q") }

test "the notation's help shows equations" {
  expect screen_after("")
    .contains("f(a) = b   a != b                 two terms are the same thing, or aren't")
}

test "README.md's first proof runs as it's shown" {
  var window = open_window(down + "\riAa\r\r")
  shown = window.screen.lines()[1..9].map(line => line.split_text("│").list()[1].trim_end())
  expect shown.join("\n") == """
    ▸ P ∧ Q → Q ∧ P  by →I
    └ 1. P ∧ Q
      ⊢ Q ∧ P  by ∧E 1
      2. P
      3. Q
      ⊢ Q ∧ P  by ∧I
      ├ ⊢ Q  by 3
      └ ⊢ P  by 2
    """

  expect window.screen.contains("Name your new lemma")
  expect window.press("\rq").contains("✓ and commutes")
}

test "an exercise is resumed where it was left, and ticked when it's proved" {
  expect open_window("d").screen.contains("You've saved no work on this exercise.")
  expect open_window("\riqy\r").screen.contains("… identity")
  expect open_window("\r\rq").screen.contains("✓ identity")
    and saved_proofs() == ["identity: 0 open"]
}

test "no keys cause a panic at any size, or spoil the library" (seed: u8) {
  var rng = random.new(seed)
  var app = open_window(down.repeat(seed % exercises.all.size)).app
  var session = ui.Session.new((rng.below(100), rng.below(30)))
  session.send_keys("\r")
  for _ in 0..60 {
    session.send_keys(any_keys[rng.below(any_keys.size)], uses_alt: false)
    _ = session.render((edit provider) => with ui.View = edit provider { show(edit app) })
  }

  expect saved_proofs().size == app.shelf.library.entries.size
}
