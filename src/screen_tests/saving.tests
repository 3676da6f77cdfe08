// Saving, leaving and deleting, in one window or several.
import random
import system { FakeDisk, FakeLog }
import ../records { Record }
import ../shelf { Shelf }
import ../windows {
  backspace, down, escape, left, open_window, right, saved_proofs, screen_after, up,
}

with Fs, Disk, FileInfo, FileControl = FakeDisk.new(), Log = FakeLog.new()

const offer_to_save = "Press s to save it."

test "undo finishes a proof without asking for its name, so U still redoes" {
  var window = open_window("nP -> P\ri\r{escape}")
  screen = window.press(down + backspace + "u")
  expect screen.contains("Proof: finished") and screen.contains(offer_to_save)
  expect not screen.contains("Name your new lemma")
  expect window.press("U").contains("▸ P  open")
  expect window.press("us").contains("Name your new lemma")
}

test "nor does redo ask, and q then offers to save" {
  var window = open_window("nP -> P\ri\r{escape}")
  screen = window.press("uU")
  expect screen.contains("Proof: finished") and screen.contains(offer_to_save)
  expect not screen.contains("Name your new lemma")
  expect window.press("q").contains("Save this proof first?")
}

test "a draft that redo finishes becomes a lemma, since it has its name" {
  var window = open_window("nP -> P\ri\r{escape}")
  expect window.press("usmine\rU").contains(`saved as the lemma "mine"`)
}

test "a finished proof is named, and listed among the lemmas" {
  expect screen_after("P -> P\ri\r").contains("Name your new lemma")
  expect screen_after("P -> P\ri\rsame\r").contains(`saved as the lemma "same"`)
  expect screen_after("Q -> Q\ri\rsame\r").contains(`There's already a lemma called "same".`)
  expect open_window(left).screen.contains("✓ same") and saved_proofs() == ["same: 0 open"]
}

test "a draft is resumed with its undo, and becomes a lemma when it's finished" {
  _ = screen_after("P -> P & P\riasmine\r")
  expect saved_proofs() == ["mine: 2 open"] and open_window(right).screen.contains("2 open")
  expect open_window(right + "\ru").screen.contains("▸ P ∧ P  open")
  _ = open_window(right + "\r\rs")
  expect saved_proofs() == ["mine: 1 open"]
  expect open_window(right + "\r\r").screen.contains("saved as the lemma")
    and saved_proofs() == ["mine: 0 open"]
}

test "leaving asks about unsaved work" {
  expect screen_after("P -> Q\rq").contains("new claim")
  expect screen_after("P -> Q\riq").contains("Save this proof first?")
  expect screen_after("P -> Q\riqn").contains("new claim") and saved_proofs().is_empty()
  expect screen_after("P -> Q\riqy\r" + right).contains("… proof")
    and saved_proofs() == ["proof: 1 open"]
}

test "changing a lemma saves a copy, and deleting one asks first" {
  _ = screen_after("P -> P\ri\rsame\r")
  expect open_window(left + "\ruuq").screen.contains("new claim")
  _ = open_window(left + "\rucs\r")
  _ = open_window(left + "dn")
  expect saved_proofs() == ["same: 0 open", "same 2: 1 open"]
  _ = open_window(left + "dy")
  expect saved_proofs() == ["same 2: 1 open"]
}

test "taking back a step of a lemma leaves the lemma as it is" {
  _ = screen_after("P, Q |- P & Q\ra\r\rboth\r")
  start = left + "\r" + down + backspace
  expect open_window(start + "q").screen.contains("Save this proof first?")
  expect open_window(start + "uq").screen.contains("new claim")
  _ = open_window(start + "s\r")
  expect saved_proofs() == ["both: 0 open", "both 2: 1 open"]
}

test "a lemma can be deleted once its use has been taken back and that's saved" {
  _ = screen_after("P -> P\ri\rsame\r")
  _ = screen_after("(A -> A) & (B -> C)\raL1ismine\r")
  expect open_window(left + "dy").screen.contains(`"same" can't be deleted`)
  _ = open_window(right + "\r" + up + up + backspace + "s")
  _ = open_window(left + "dy")
  expect saved_proofs() == ["mine: 2 open"] and open_window(right + "\r").screen.contains("by →I")
}

test "a save that fails says so, and the work stays on the screen" {
  Fs.free_bytes = 0
  screen = screen_after("P -> P\ri\r\r")
  expect screen.contains("The library can't be changed") and screen.contains("by →I")
}

test "work isn't saved on top of a lemma that another window has swapped for a different one" {
  _ = screen_after("P |- P | Q\rl\rside\r")
  var window = open_window("nA | B\rL1")
  expect window.screen.contains("▸ A  open")

  _ = open_window(left + "dy")
  _ = screen_after("Q |- P | Q\rr\rside\r")

  // Saved, it would come back with B to prove. The second try comes after the file has been reread.
  for keys in ["smine\r", "\r"] {
    expect window.press(keys).contains(`The lemma "side" was deleted in another window.`)
  }

  expect saved_proofs() == ["side: 0 open"]
  expect window.press(escape).contains("▸ A  open")
  expect window.press("uL1smine\r").contains(`Saved as "mine".`)
}

test "a lemma that another window has deleted can be saved again" {
  var window = open_window("nP -> P\ri\rsame\rs")
  expect window.screen.contains("This is saved already.")

  _ = open_window(left + "dy")
  expect window.press("s").contains("Name your new lemma")
  expect window.press("\r").contains("saved as the lemma") and saved_proofs() == ["same: 0 open"]
}

test "a draft isn't deleted if another window has changed it since the question" {
  var first = open_window("nP -> P & P\ris")
  expect first.screen.contains("Name this unfinished proof")
  _ = first.press("mine\r")

  var second = open_window(right + "d")
  expect second.screen.contains(`Delete "mine"?`)
  _ = first.press("as")
  screen = second.press("y")
  expect screen.contains(`"mine" was changed in another window.`)
  expect screen.contains("… mine") and screen.contains("2 open")
}

test "when s says that a proof is saved, the file has it" (seed: u16) {
  var rng = random.new(seed), window = open_window(["nP -> P\ri\r\r", "nP -> P\ris\r"][seed % 2])
  elsewhere = ["", left + "dy", right + "dy", "nQ -> Q\ri\r\r", right + "\rcs"]
  for _ in 0..6 {
    if rng.below(2) == 0 { _ = window.press(["\r", "u", "U"][rng.below(3)] + escape) }

    _ = open_window(elsewhere[rng.below(elsewhere.size)])
    _ = window.press("s")
    if window.workspace().mode is :asking(_) { _ = window.press("\r") }

    space = copy window.workspace()
    if space.notice.tone != :bad {
      expect Shelf.load("library.json").library.find(space.filing.title)?.record
        == some(Record.of(space.filing.title, space.proof()))
    }

    _ = window.press(escape)
  }
}
