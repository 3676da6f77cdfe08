// Asking the student for the letters of a lemma that the goal doesn't decide.
import ./function_letters
import ./lemmas { Answer, Citation, Letter }
import ./moves { Goal }
import ./symbols { Symbols }

// The citation has the answers so far.
pub data LemmaQuestion { citation: Citation, subject: Subject }

pub type Subject = predicate(Letter, variables: List<Text>) | function(Letter)

// Returns none if the lemma has all its answers. Refuses if it doesn't fit the goal with those that
// it has, so each answer is checked before the next is asked for.
pub fn next(citation: Citation, goal: Goal, symbols: Symbols) -> LemmaQuestion? {
  var trial = copy symbols
  instance = citation.instance_for(goal.conclusion, goal.names, edit trial)
  subject: Subject = if citation.open_letters().get(citation.answers.size) is some(letter) {
    // The trial has the names of the earlier answers too.
    :predicate(letter, letter.variables(trial))
  } else {
    :function(try function_letters.left_open(instance).first())
  }

  LemmaQuestion { citation, subject }
}

pub fn LemmaQuestion.prompt(self) -> Text {
  heading: Text = match @subject {
    :predicate(letter, variables) => letter.heading(variables)
    :function(letter) => letter.name
  }

  "What does {heading} stand for in {@citation.name}?"
}

pub fn LemmaQuestion.with_answer(self, typed: Str) -> Citation {
  var answered = copy @citation
  match @subject {
    :predicate(_, variables) => answered.answers.push(Answer { variables, formula: typed })
    :function(letter) => answered.functions.push(function_letters.rename(letter, typed))
  }

  answered
}
