// Choosing from a menu, by its arrows and its numbers.
import random
import system { FakeDisk, FakeLog }
import ../moves { Move }
import ../records { Record }
import ../samples { proof_after }
import ../windows { Window, down, escape, open_window, screen_after }

with Fs, Disk, FileInfo, FileControl = FakeDisk.new(), Log = FakeLog.new()

// Types the keys at a menu, and Enter if it's still waiting. Returns the moves that were made.
fn moves_chosen(take window: Window, keys: Str) -> List<Move> {
  _ = window.press(keys)
  if window.has_menu() { _ = window.press("\r") }
  window.workspace().proof().actions.map(action => action.move)
}

test "a menu asks which assumption, and Esc leaves it" {
  start = "P(a), P(b) |- exists x P(x)\re\r"
  expect screen_after(start).contains("Match which assumption?")
  expect screen_after(start + down + "\r").contains("by ∃I with b")
  expect screen_after(start + "1").contains("by ∃I with a")
  expect screen_after(start + escape).contains("▸ P(?1)")
}

test "12 in a menu chooses the twelfth assumption, and not the second" {
  start = "P, A & B, P, P, P, P, P, P, P, P, P, C & D |- C\rA"
  expect screen_after(start + "12").contains("by ∧E 12")
}

test "a menu waits for another digit only if one could follow" {
  start = "A & B, C & D, P, P, P, P, P, P, P, P, P, E & F |- C\rA"
  expect screen_after(start + "2").contains("by ∧E 2")
  expect screen_after(start + "1").contains("Type another digit, or press Enter for 1.")
  expect screen_after(start + "1\r").contains("by ∧E 1 ")
  expect screen_after(start + "13").contains("There's no number 13 in this list.")

  // A wrong number or an arrow starts the number again.
  expect screen_after(start + "132").contains("by ∧E 2")
  expect screen_after(start + "1" + down + "2").contains("by ∧E 2")
}

test "any number in a menu chooses what's listed beside it" (seed: u16) {
  var rng = random.new(seed)
  premises = List.filled_by(rng.below(130), _ => if rng.below(4) == 0 { "A & B" } else { "P" })
  var window = open_window()
  window.app.typed = "A & B, {(premises + ["A & B"]).join(", ")} |- true"
  if seed % 2 == 0 {
    truth = proof_after("true", [:on_goal(:true_intro)])
    for number in 0..=rng.below(25) {
      window.app.shelf.change(:put(Record.of("{number}", truth), [], none))
    }
  }

  _ = window.press(if seed % 2 == 0 { "n\rL" } else { "n\rA" })
  :choosing(menu) = window.workspace().mode else panic("there's a menu")
  choice = menu.choices[rng.below(menu.choices.size)]
  expect moves_chosen(window, "{choice.number}") == [choice.move]
}
