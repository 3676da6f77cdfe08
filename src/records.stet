// How a proof is saved: as its claim and the moves that were made. A record never says that a proof
// is finished. That's found out by making its moves again, so an edited file can't forge a lemma.
import json { Json }
import ./function_letters
import ./instances { Renaming }
import ./kernel { Replacement }
import ./lemmas { Answer, Citation }
import ./moves { AssumptionRule, GoalRule, Move, Remnant }
import ./proof { Proof }

pub type SavedMove =
  | on_goal(GoalRule)
  | on_assumption(AssumptionRule, position: Size)
  | have(Text)
  | settle(Text)
  // Each function letter stands for itself, as they all did in the first build.
  | lemma(name: Text, reading: Size, answers: List<Text>)
  // The goal decides each function letter that isn't listed.
  | general_lemma(name: Text, reading: Size, answers: List<Text>, functions: List<Renaming>)
  | replace(Replacement)
  | restore(Remnant)
  // Some question's variable had a prime. In the two kinds above none does, whatever it captures.
  | primed_lemma(name: Text, reading: Size, answers: List<Answer>, functions: List<Renaming>)

// Goals are numbered in the order that they were made, from 0.
pub data SavedStep { goal: Size, move: SavedMove }

pub data Record { name: Text, source: Text, steps: List<SavedStep> }

// Each proof comes after the lemmas that it uses.
pub data Records { proofs: List<Record> = [] }
pub Records is Json { is_saved = true }

pub fn Record.of(name: Str, work: Proof) -> Record {
  Record { name, source: work.source, steps: saved_steps(work) }
}

pub fn Record.cites(self, lemma: Str) -> Bool {
  @steps.any(
    step => step.move is :lemma(name, _, _)
        | :general_lemma(name, _, _, _)
        | :primed_lemma(name, _, _, _)
      and name == lemma
  )
}

// Adds the record unless it's there already, and returns its name here. That gets a prime if a
// different record has it.
pub fn Records.add(edit self, take record: Record) -> Text {
  while @proofs.any(own => own.name == record.name and own != record) { record.name.add("'") }
  @proofs.push_unique(record)
  record.name
}

// Returns the step, with any lemma that it uses called by its new name.
pub fn SavedStep.renaming(self, new_names: Map<Text, Text>) -> SavedStep {
  var move = copy @move
  if edit move is :lemma(name, _, _)
      | :general_lemma(name, _, _, _)
      | :primed_lemma(name, _, _, _) {
    name = new_names.get(name) else panic("a lemma comes before its uses")
  }

  SavedStep { ..self, move }
}

pub fn saved_steps(work: Proof) -> List<SavedStep> {
  work.actions.map(action => SavedStep { goal: action.goal, move: saved_move(action.move) })
}

fn saved_move(move: Move) -> SavedMove {
  match move {
    :on_goal(rule) => :on_goal(rule)
    :on_assumption(rule, position) => :on_assumption(rule, position)
    :have(typed) => :have(typed)
    :settle(typed) => :settle(typed)
    :replace(use) => :replace(use)
    :restore(remnant) => :restore(remnant)
    :lemma(cited) => saved_citation(cited)
  }
}

// Uses the oldest kind of move that can say it.
fn saved_citation(cited: Citation) -> SavedMove {
  (letters, formulas) = (cited.open_letters(), cited.answers.map(answer => answer.formula))
  if cited.answers.map(answer => answer.variables)
      != letters.map(letter => letter.plain_variables()) {
    :primed_lemma(cited.name, cited.reading, cited.answers, cited.functions)
  } else if cited.functions == function_letters.as_themselves(cited.theorem.statement) {
    :lemma(cited.name, cited.reading, formulas)
  } else {
    :general_lemma(cited.name, cited.reading, formulas, cited.functions)
  }
}
