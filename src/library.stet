// The student's saved proofs. The finished ones are lemmas, and the others are drafts.
import json
import ./editor { Editor }
import ./formula { Sequent }
import ./lemmas { Citation, Lemma }
import ./moves { Move }
import ./proof { Action, Proof }
import ./records { Record, Records }
import ./refusal { refuse }
import ./saved_moves { SavedMove }

pub data Entry { record: Record, statement: Sequent, open_goals: Size, lemma: Lemma? }

pub type Library { pub readonly entries: List<Frozen<Entry>> = [] }

pub fn Library.new() -> Library { Library {} }

// Checks every proof again.
pub fn Library.from_json(bytes: [u8]) -> Library {
  saved = json.decode_saved<Records>(bytes) catch problem {
    refuse("It isn't a library of proofs: {problem}")
  }

  var library = Library {}
  for record in saved.proofs { library.put(record, none) }
  library
}

pub fn Library.to_json(self) -> Text {
  json.pretty(json.encode(Records { proofs: @entries.map(entry => entry.record) })) + "\n"
}

// Returns the lemma of this name, after those that it needs.
pub fn Library.needed_for(self, name: Str) -> List<Record> {
  var needed = List<Record>()
  for entry in reverse @entries {
    if entry.record.name == name or needed.any(user => user.cites(entry.record.name)) {
      needed.push(entry.record)
    }
  }

  needed.reversed()
}

pub fn Library.lemmas(self) -> List<Lemma> { @entries.filter_map(entry => entry.lemma) }

pub fn Library.find(self, name: Str) -> Frozen<Entry>? {
  @entries.first_where(entry => entry.record.name == name)
}

// Another window may have deleted a lemma, and given its name to a different one. The same moves
// would then come back as another proof.
pub fn Library.has_lemma(self, citation: Citation) -> Bool {
  reading = @find(citation.name)?.lemma?.readings.get(citation.reading)
  reading?.statement == some(citation.theorem.statement)
}

pub fn Library.check_lemmas(self, citations: [Citation]) {
  for citation in citations {
    if not @has_lemma(citation) {
      refuse(
        "The lemma \"{citation.name}\" was deleted in another window. Undo its use, or prove it again there."
      )
    }
  }
}

// Adds a proof. It only takes the place of another if that's the draft which it was continued from.
pub fn Library.put(edit self, record: Record, continues: Record?) {
  // No lemma is lost, and nor is any draft but that one.
  claim every entry in old @entries {
    @entries.has(entry) or (entry.lemma is none and continues == some(entry.record))
  }

  claim if succeeds { @entries.last() is some(entry) and entry.record == record }
  claim if fails { @entries == old @entries }

  if record.name.is_blank() { refuse("A proof needs a name.") }

  entry = @replay(record)
  if @entries.find_where(own => own.record.name == record.name) is some(at) {
    if @entries[at].lemma is not none {
      refuse("There's already a lemma called \"{record.name}\".")
    }

    if continues != some(@entries[at].record) {
      refuse("Other work is saved as \"{record.name}\".")
    }

    @entries.remove(at)
  }

  @entries.push(Frozen.of(entry))
}

// Removes the proof, if it's still as the student saw it and no other uses it.
pub fn Library.remove(edit self, record: Record) {
  claim every entry in old @entries { @entries.has(entry) or entry.record == record }

  at = @entries.find_where(entry => entry.record == record)
    else refuse("\"{record.name}\" was changed in another window.")
  if @entries.first_where(entry => entry.record.cites(record.name)) is some(user) {
    refuse("\"{record.name}\" can't be deleted, because \"{user.record.name}\" uses it.")
  }

  @entries.remove(at)
}

// Returns the name, or else the name with a number that makes it free.
pub fn Library.free_name(self, wanted: Str) -> Text {
  var name: Text = wanted, number = 1
  while @find(name) is not none {
    number += 1
    name = "{wanted} {number}"
  }

  name
}

// Opens one of this library's proofs, with its steps ready to undo.
pub fn Library.open(self, record: Record) -> Editor {
  var editor = Editor.new(Proof.new(record.source))
  for position, step in record.steps {
    editor.select(step.goal)

    // The student never sees a remnant, so it's undone together with the step that needs it.
    if position > 0 and record.steps[position - 1].move is :restore(_) {
      editor.amend(@move(step.move))
    } else {
      editor.apply(@move(step.move))
    }
  }

  editor
}

fn Library.replay(self, record: Record) -> Entry {
  var work = Proof.new(record.source) catch problem {
    refuse("The claim of \"{record.name}\" can't be read: {problem.reason}")
  }

  for position, step in record.steps {
    work.apply(Action { goal: step.goal, move: @move(step.move) }) catch problem {
      refuse("Step {position + 1} of \"{record.name}\" is wrong: {problem.reason}")
    }
  }

  Entry {
    record,
    statement: work.statement,
    open_goals: work.open_goals().size,
    lemma: work.theorem.map(theorem => Lemma.new(record.name, theorem)),
  }
}

fn Library.move(self, saved: SavedMove) -> Move {
  saved.to_move((name, reading) => @cite(name, reading))
}

fn Library.cite(self, name: Str, reading: Size) -> Citation {
  entry = @find(name) else refuse("There's no lemma called \"{name}\".")
  lemma = entry.lemma else refuse("\"{name}\" isn't finished.")
  if reading >= lemma.readings.size { refuse("\"{name}\" can't be read in that way.") }
  lemma.cite(reading)
}
