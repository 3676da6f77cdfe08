// How a proof is saved: as its claim and the moves that were made. A record never says that a proof
// is finished. That's found out by making its moves again, so an edited file can't forge a lemma.
import json { Json }
import ./proof { Proof }
import ./saved_moves { SavedMove }

// Goals are numbered in the order that they were made, from 0.
pub data SavedStep { goal: Size, move: SavedMove }

pub data Record { name: Text, source: Text, steps: List<SavedStep> }

// Each proof comes after the lemmas that it uses.
pub data Records { proofs: List<Record> = [] }
pub Records is Json { is_saved = true }

pub fn Record.of(name: Str, work: Proof) -> Record {
  Record { name, source: work.source, steps: saved_steps(work) }
}

pub fn Record.cites(self, lemma: Str) -> Bool {
  @steps.any(step => step.move.lemma_name() is some(name) and name == lemma)
}

// Adds the record unless it's there already, and returns its name here. That gets a prime if a
// different record has it.
pub fn Records.add(edit self, take record: Record) -> Text {
  while @proofs.any(own => own.name == record.name and own != record) { record.name.add("'") }
  @proofs.push_unique(record)
  record.name
}

// Returns the step, with any lemma that it uses called by its new name.
pub fn SavedStep.renaming(self, new_names: Map<Text, Text>) -> SavedStep {
  var move = copy @move
  if edit move.lemma_name() is some(name) {
    name = new_names.get(name) else panic("a lemma comes before its uses")
  }

  SavedStep { ..self, move }
}

pub fn saved_steps(work: Proof) -> List<SavedStep> {
  work.actions.map(action => SavedStep { goal: action.goal, move: SavedMove.of(action.move) })
}
