// The lemmas as they're offered at one goal.
import ./formula { Formula }
import ./instances { Definition }
import ./lemmas { Citation, Lemma, variables_up_to }
import ./moves { Goal }
import ./printer { show_all, show_sequent }
import ./symbols { Symbols }
import ./workspace { Choice }

// Lists each reading that fits the goal, the most telling first. The lemmas that don't fit come
// last, so that the student can choose one to be told why not.
pub fn choices(lemmas: [Lemma], goal: Goal, symbols: Symbols) -> List<Choice> {
  var fitting = List<(Citation, Text)>(), others = List<(Citation, Text)>()
  for lemma in lemmas {
    before = fitting.size
    for reading in 0..lemma.readings.size {
      if preview(lemma.cite(reading), goal, symbols) is some(text) {
        fitting.push((lemma.cite(reading), text))
      }
    }

    if fitting.size == before { others.push((lemma.cite(0), "")) }
  }

  fitting.sort_by(((citation, _)) => vagueness(citation))
  var listed = List<Choice>()
  for position, (citation, outcome) in fitting + others {
    fits = position < fitting.size
    listed.push(Choice {
      number: position + 1,
      text: "{citation.name}: {show_sequent(citation.theorem.statement)}",
      detail: if fits { outcome } else { "doesn't fit: choose it to see why" },
      fits,
      move: :lemma(citation),
    })
  }

  listed
}

pub fn has_one_that_fits(lemmas: [Lemma], goal: Goal, symbols: Symbols) -> Bool {
  lemmas.any(lemma => any reading in 0..lemma.readings.size {
    preview(lemma.cite(reading), goal, symbols) is not none
  })
}

// Says what the lemma would leave to prove, or returns none if it doesn't fit.
fn preview(citation: Citation, goal: Goal, symbols: Symbols) -> Text? {
  // Most readings fail here, which saves matching them and writing a refusal.
  conclusion = citation.theorem.statement.conclusion
  if conclusion is not :atom(_, _) and not moves.has_same_head(conclusion, goal.conclusion) {
    return none
  }

  var trial = copy symbols
  var instance = citation.instance_for(goal.conclusion, goal.names, edit trial) catch _ {
    return none
  }

  premises = citation.theorem.statement.assumptions
  if premises.is_empty() { return "closes the goal" }

  open = citation.open_letters()
  for letter in open {
    blank: Formula = :atom("[{letter.name}]", variables_up_to(letter.arity))
    instance.definitions.push(Definition { letter: letter.name, arity: letter.arity, body: blank })
  }

  left = "leaves {show_all(premises.map(premise => instance.apply(premise)))}"
  if open.is_empty() {
    left
  } else {
    "{left}, once you've chosen {open.map(letter => letter.name).join(" and ")}"
  }
}

// A conclusion that's only a letter fits any goal, and so says little about this one.
fn vagueness(citation: Citation) -> (Bool, Int, Int) {
  statement = citation.theorem.statement
  (statement.conclusion is :atom(_, _), citation.open_letters().size, statement.assumptions.size)
}
