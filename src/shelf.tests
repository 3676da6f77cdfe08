import sim
import system { FakeDisk, FakeLog }
import tasks
import ./moves { Move }
import ./refusal { Refusal }
import ./samples { proof_after }

with Fs, Disk, FileInfo, FileControl = FakeDisk.new(), Log = FakeLog.new()

fn draft(name: Str, steps: Size) -> Record {
  Record.of(name, proof_after("P", List.filled(steps, Move.on_goal(:contradiction))))
}

fn saved() -> List<Record> {
  Shelf.load("library.json").library.entries
    .map(entry => entry.record)
    .sorted_by(record => record.name[..])
}

// Returns whether a window that was opened on the file could make the change.
fn try_change(change: Change) -> Bool {
  var shelf = Shelf.load("library.json")
  shelf.change(change) catch Refusal(_) { return false }
  true
}

test "windows that save at the same time all keep their work" {
  names = ["a", "b", "c"]
  simulate(only: [], () => {
    expect tasks.map_index(3, at => try_change(:put(draft(names[at], 1), [], none)))
      == [true, true, true]
  })

  expect saved() == names.map(name => draft(name, 1))
}

test "of windows that continue one draft, just one replaces it" {
  expect try_change(:put(draft("mine", 0), [], none))
  simulate(only: [], () => {
    results =
      tasks.map_index(3, at => try_change(:put(draft("mine", at + 1), [], draft("mine", 0))))
    expect results.count(is_saved => is_saved) == 1
    expect saved() == [draft("mine", (results.find(true) else panic("one won")) + 1)]
  })
}

test "a crash or a power cut leaves the old library or the new one" {
  expect try_change(:put(draft("old", 1), [], none))
  is_saved = simulate(
    () => sim.with_crashes(() => try_change(:put(draft("new", 1), [], none)) catch _ { false })
  )

  Disk.restart(Sim.below(9))
  expect saved() == [draft("new", 1), draft("old", 1)]
    or (not is_saved and saved() == [draft("old", 1)])
}
