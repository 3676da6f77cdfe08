// How a move is written to the library's file, and read back.
//
// A use of a lemma has three shapes, which no other module knows. Each came when the one before
// couldn't say enough, and a use is written in the oldest that can, so older builds still read it.
//
// 1. `lemma` is the first build's, in which each function letter stands for itself.
// 2. `general_lemma` came when a function letter could stand for another. The goal decides each one
//    that isn't listed.
// 3. `primed_lemma` came when a question's variables could get primes, and keeps them with each
//    answer. The other two have only its formula, whose variables are plain whatever they capture.
import ./function_letters
import ./instances { Renaming }
import ./kernel { Replacement }
import ./lemmas { Answer, Citation }
import ./moves { AssumptionRule, GoalRule, Move, Remnant }
import ./refusal { Refusal, refuse }

pub type SavedMove =
  | on_goal(GoalRule)
  | on_assumption(AssumptionRule, position: Size)
  | have(Text)
  | settle(Text)
  | replace(Replacement)
  | restore(Remnant)
  | lemma(name: Text, reading: Size, answers: List<Text>)
  | general_lemma(name: Text, reading: Size, answers: List<Text>, functions: List<Renaming>)
  | primed_lemma(name: Text, reading: Size, answers: List<Answer>, functions: List<Renaming>)

pub fn SavedMove.of(move: Move) -> SavedMove {
  match move {
    :on_goal(rule) => :on_goal(rule)
    :on_assumption(rule, position) => :on_assumption(rule, position)
    :have(typed) => :have(typed)
    :settle(typed) => :settle(typed)
    :replace(use) => :replace(use)
    :restore(remnant) => :restore(remnant)
    :lemma(cited) => in_oldest_shape(cited)
  }
}

fn in_oldest_shape(cited: Citation) -> SavedMove {
  (letters, formulas) = (cited.open_letters(), cited.answers.map(answer => answer.formula))
  if cited.answers.map(answer => answer.variables)
      != letters.map(letter => letter.plain_variables()) {
    :primed_lemma(cited.name, cited.reading, cited.answers, cited.functions)
  } else if cited.functions == function_letters.as_themselves(cited.theorem.statement) {
    :lemma(cited.name, cited.reading, formulas)
  } else {
    :general_lemma(cited.name, cited.reading, formulas, cited.functions)
  }
}

// `cite` looks up a lemma by its name and reading.
pub fn SavedMove.to_move(self, cite: fn(Str, Size) -> Citation fails Refusal) -> Move {
  match self {
    :on_goal(rule) => :on_goal(rule)
    :on_assumption(rule, position) => :on_assumption(rule, position)
    :have(typed) => :have(typed)
    :settle(typed) => :settle(typed)
    :replace(use) => :replace(use)
    :restore(remnant) => :restore(remnant)
    :lemma(name, reading, formulas) => {
      cited = cite(name, reading)
      functions = function_letters.as_themselves(cited.theorem.statement)
      :lemma(Citation { ..cited, answers: plain_answers(cited, formulas), functions })
    }
    :general_lemma(name, reading, formulas, functions) => {
      cited = cite(name, reading)
      :lemma(Citation { ..cited, answers: plain_answers(cited, formulas), functions })
    }
    :primed_lemma(name, reading, answers, functions) =>
      :lemma(Citation { ..cite(name, reading), answers, functions })
  }
}

// Returns the formulas as answers to questions whose variables had no primes.
fn plain_answers(cited: Citation, formulas: [Text]) -> List<Answer> {
  open = cited.open_letters()
  if formulas.size > open.size { refuse("{cited.name} has more answers than letters.") }
  List.filled_by(formulas.size, at => Answer {
    variables: open[at].plain_variables(),
    formula: formulas[at],
  })
}

// Returns the name of the lemma that the move uses, which the caller may change.
pub fn SavedMove.lemma_name(self) -> edit Text? {
  match edit self {
    :lemma(name, _, _) | :general_lemma(name, _, _, _) | :primed_lemma(name, _, _, _) => name
    :on_goal(_) | :on_assumption(_, _) | :have(_) | :settle(_) | :replace(_) | :restore(_) => none
  }
}
