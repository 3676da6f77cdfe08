// These tests run the real main on a fake terminal. Time is simulated, so waiting takes no time.
import random
import sockets { FakeSignals }
import system { FakeDisk, FakeEnv, FakeLog, FakeStdin, FakeStdout }
import unix { FakeTerminal }
import ./goldens { golden_library }
import ./library { Library }
import ./printer { show }
import ./windows { down, escape, left, open_window }

with Env = FakeEnv { vars: Map(), arguments: ["library.json"] },
  Fs, Disk, FileInfo, FileControl = FakeDisk.new(),
  Log = FakeLog.new(),
  Signals = FakeSignals.new(),
  Stdin = FakeStdin { input: [], stays_open: true },
  Stdout, Console = FakeStdout.new(),
  Terminal = FakeTerminal.new()

fn saved_names() -> List<Text> {
  Shelf.load("library.json").library.entries.map(entry => entry.record.name)
}

test "q quits, and the terminal is put back" {
  // If the q were lost, the program would rightly keep running.
  run_as_written()
  Stdin.after(1s, "nP -> P\ri\rsame\r")
  Stdin.after(2s, "qq")
  expect main() == 0 and Terminal.mode is :normal
  expect saved_names() == ["same"]
}

test "Ctrl-C isn't a success, and keeps unsaved work" {
  run_as_written()
  Stdin.after(1s, "nP -> P\ri\x03")
  expect main() == 130 and saved_names() == ["proof (recovered)"]
}

test "after SIGTERM the terminal is put back, and unsaved work is kept" {
  run_as_written()  // If the signal were lost, the program would rightly keep running.
  Stdin.after(1s, "nP -> P\rsmine\ri")
  Signals.after(2s, :term)
  _ = main()
  expect Terminal.mode is :normal and Signals.exit_signal == :term
  expect saved_names() == ["mine", "mine (recovered)"]
}

test "work that can't be saved at the end is printed" {
  run_as_written()
  Fs.free_bytes = 0
  Stdin.after(1s, "nP -> P\ri\x03")
  expect main() == 130 and Stdout.out.contains(`"source":"P -> P"`)
}

fn printed_library() -> Library {
  Library.from_json(Stdout.out[Stdout.out.find_bytes(`{"proofs"`) else panic("it was printed")..])
}

test "printed work comes with the lemmas that it needs, so it opens as a library" {
  run_as_written()
  Fs.files["library.json"] = golden_library(1).into_bytes()
  Fs.free_bytes = 0
  Stdin.after(1s, "nT(e, e) |- exists x y T(x, y)\rL2\x03")
  expect main() == 130
  expect printed_library().entries.map(entry => entry.record.name)
    == ["pair", "pair used", "proof (recovered)"]
}

test "printed work has the lemma that was used, though a refused save has seen it swapped" {
  run_as_written()
  var window = open_window("nP |- P | Q\rl\rside\rqnA | B\rL1")
  _ = open_window(left + "dynQ |- P | Q\rr\rside\r")
  expect window.press("smine\r").contains("was deleted in another window")
  rescue(edit window.app)

  library = printed_library()
  work = library.open(library.entries[1].record).now.proof
  expect show(work.goal(1).conclusion) == "A"
}

test "printed work keeps apart two lemmas that had one name" {
  run_as_written()
  var window = open_window("nP |- P | Q\rl\rside\rqn(A | B) & (C | D)\raL1\t")
  _ = open_window(left + "dynQ |- P | Q\rr\rside\r")
  _ = window.press("s\r" + escape)
  _ = window.press("L1")
  rescue(edit window.app)
  expect printed_library().entries.map(entry => "{entry.record.name}: {entry.record.source}")
    == ["side: P |- P | Q", "side': Q |- P | Q", "proof (recovered): (A | B) & (C | D)"]
}

// Deletes the lemmas if it can, and proves two that take this side of a disjunction. The second
// uses the first.
fn replace_lemmas(side: Str, key: Str) {
  _ = open_window(left + down + "dydy")
  if not saved_names().is_empty() { return }

  _ = open_window("n{side} |- P | Q\r{key}\rinner\rqn{side} |- P | Q\rL1\router\r")
}

test "rescued work opens with every goal as it was, whatever other windows have done" (seed: u16) {
  run_as_written()
  var rng = random.new(seed)
  replace_lemmas("P", "l")
  var window = open_window("n(A | B) & (C | D) & (E | F)\ra\ta")
  for _ in 0..=rng.below(3) {
    _ = window.press(["L1", "L2", "L2u"][rng.below(3)] + escape)
    match rng.below(4) {
      0 => replace_lemmas("P", "l")
      1 => replace_lemmas("Q", "r")
      2 => _ = open_window(left + down + "dy")
      else => {}
    }

    _ = window.press(["", "s\r" + escape][rng.below(2)])
    _ = window.press(["\t", "U\t"][rng.below(2)])
  }

  space = copy window.workspace()
  if not space.has_unsaved_work() { return }

  rescue(edit window.app)
  library = if Stdout.out.is_empty() {
    Shelf.load("library.json").library.value
  } else {
    printed_library()
  }

  rescued = library.open(library.entries[library.entries.size - 1].record).now.proof
  expect rescued.nodes.size == space.proof().nodes.size
  for id in 0..rescued.nodes.size { expect rescued.goal(id) == space.proof().goal(id) }
}

test "a file that isn't a library is left alone" {
  run_as_written()
  Fs.files["library.json"] = copy "shopping list".bytes
  expect main() == 1 and Fs.files["library.json"] == "shopping list"
}

test "it says so if there's no terminal" {
  Terminal.attached = false
  expect main() == 1 and Log.lines.any(line => line.contains("can't use the terminal"))
}

test "with no FILE, the library is under the home folder" {
  run_as_written()
  Env.arguments = []
  Env.vars["HOME"] = "/home/ada"
  Stdin.after(1s, "\ri\r\rqq")
  expect main() == 0 and Fs.files.has("/home/ada/.local/share/deduce/library.json")
}
