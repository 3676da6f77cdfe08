// The library, and the file that it's kept in.
import io
import ./lemmas { Citation }
import ./library { Library }
import ./proof { Proof }
import ./records { Record, Records }
import ./refusal { refuse }

// `library` is what the file held when it was last read or changed. `earlier` has each version that
// another window took a lemma from, since the open proof may use that lemma.
pub type Shelf {
  path: Path,
  pub readonly library: Frozen<Library>,
  earlier: List<Frozen<Library>> = [],
}

// `uses` has the lemmas as the student saw them, since the record has only their names.
pub type Change =
  | put(Record, uses: List<Citation>, continues: Record?)
  // If the record's name is taken, it gets a number.
  | put_beside(Record, uses: List<Citation>)
  | remove(Record)

pub fn Shelf.load(path: Path) -> Shelf { Shelf { path, library: Frozen.of(read_library(path)) } }

pub fn Shelf.reread(edit self) {
  library = read_library(@path) catch io.Error(problem) {
    refuse("The library can't be read: {problem}")
  }

  @catch_up(library)
}

fn read_library(path: Path) -> Library {
  bytes = io.read(path) catch io.Error { reason: :missing, .. } { return Library.new() }
  Library.from_json(bytes)
}

// Another window may have saved since, so the change is made to what the file holds now.
pub fn Shelf.change(edit self, change: Change) {
  var library = Library.new()
  io.update(copy @path, wait: 5s, contents => {
    library = if contents is some(bytes) { Library.from_json(bytes) } else { Library.new() }
    @catch_up(library)
    if change is :put(_, citations, _) | :put_beside(_, citations) {
      library.check_lemmas(citations)
    }

    match change {
      :put(record, _, continues) => library.put(record, continues)
      :put_beside(record, _) =>
        library.put(Record { ..record, name: library.free_name(record.name) }, none)
      :remove(record) => library.remove(record)
    }

    library.to_json().into_bytes()
  }) catch io.Error(problem) {
    refuse("The library can't be changed: {problem}")
  }

  @library = Frozen.of(library)
}

fn Shelf.catch_up(edit self, take library: Library) {
  before = replace(edit @library, Frozen.of(library))
  kept = Set.of(@library.entries.map(entry => entry.record))
  if before.entries.any(entry => entry.lemma is not none and not kept.has(entry.record)) {
    @earlier.push(before)
  }
}

// Returns the proof as a library of its own, with the lemmas that it needs as the student saw them.
pub fn Shelf.export(self, name: Str, work: Proof) -> Records {
  var exported = Records {}, record = Record.of(name, work)
  versions = @earlier + [@library]
  for position, action in work.actions {
    :lemma(citation) = action.move else continue
    source = versions.last_where(library => library.has_lemma(citation))
      else panic("a lemma is chosen from the shelf")
    var new_names = Map<Text, Text>()
    for lemma in take source.needed_for(citation.name) {
      steps = lemma.steps.map(step => step.renaming(new_names))
      new_names[lemma.name] = exported.add(Record { ..lemma, steps })
    }

    record.steps[position] = record.steps[position].renaming(new_names)
  }

  _ = exported.add(record)
  exported
}
