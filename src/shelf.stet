// The library, and the file that it's kept in.
import io
import ./lemmas { Citation }
import ./library { Library }
import ./records { Record }
import ./refusal { refuse }

// `library` is what the file held when it was last read or changed.
pub type Shelf { path: Path, pub readonly library: Frozen<Library> }

// `uses` has the lemmas as the student saw them, since the record has only their names.
pub type Change =
  | put(Record, uses: List<Citation>, continues: Record?)
  // If the record's name is taken, it gets a number.
  | put_beside(Record, uses: List<Citation>)
  | remove(Record)

pub fn Shelf.load(path: Path) -> Shelf {
  bytes = io.read(path) catch io.Error { reason: :missing, .. } {
    return Shelf { path, library: Frozen.of(Library.new()) }
  }

  Shelf { path, library: Frozen.of(Library.from_json(bytes)) }
}

// Another window may have saved since, so the change is made to what the file holds now.
pub fn Shelf.change(edit self, change: Change) {
  var library = Library.new()
  io.update(@path, wait: 5s, contents => {
    library = if contents is some(bytes) { Library.from_json(bytes) } else { Library.new() }
    @library = Frozen.of(library)
    if change is :put(_, citations, _) | :put_beside(_, citations) {
      library.check_lemmas(citations)
    }

    match change {
      :put(record, _, continues) => library.put(record, continues)
      :put_beside(record, _) =>
        library.put(Record { ..record, name: library.free_name(record.name) }, none)
      :remove(record) => library.remove(record)
    }

    library.to_json().into_bytes()
  }) catch io.Error(problem) {
    refuse("The library can't be changed: {problem}")
  }

  @library = Frozen.of(library)
}
