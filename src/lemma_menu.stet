// The lemmas as they're offered at one goal.
import ./formula { Formula }
import ./function_letters
import ./instances { Definition }
import ./lemmas { Citation, Lemma, variables_up_to }
import ./menu { Choice, Menu }
import ./moves { Goal, matches }
import ./printer { show_all, show_sequent }
import ./refusal { refuse }
import ./symbols { Symbols }

// Refuses if there are no lemmas.
pub fn build(lemmas: [Lemma], goal: Goal, symbols: Symbols) -> Menu {
  listed = choices(lemmas, goal, symbols)
  if listed.is_empty() {
    refuse("There are no lemmas yet. Each proof that you finish becomes one.")
  }

  Menu { title: "Use which lemma?", choices: listed }
}

// Lists each reading that fits the goal, the most telling first. The lemmas that don't fit come
// last, so that the student can choose one to be told why not.
pub fn choices(lemmas: [Lemma], goal: Goal, symbols: Symbols) -> List<Choice> {
  // A lemma is marked as fitting exactly when it matches the goal.
  claim every choice in result {
    choice.move is :lemma(citation) and choice.fits == matches(citation, goal, symbols)
  }

  // No reading that matches is left out.
  claim every lemma in lemmas {
    every reading in 0..lemma.readings.size {
      not matches(lemma.cite(reading), goal, symbols)
        or any choice in result { choice.move == :lemma(lemma.cite(reading)) }
    }
  }

  var fitting = List<(Citation, Text)>(), others = List<(Citation, Text)>()
  for done, lemma in lemmas {
    invariant are_marked(fitting, true, goal, symbols) and are_marked(others, false, goal, symbols)
    invariant every own in lemmas[..done] {
      has_readings(fitting, own, own.readings.size, goal, symbols)
    }

    before = fitting.size
    for reading in 0..lemma.readings.size {
      invariant fitting.size >= before
        and (fitting.size > before or reading == 0 or not matches(lemma.cite(0), goal, symbols))

      if preview(lemma.cite(reading), goal, symbols) is some(text) {
        fitting.push((lemma.cite(reading), text))
      }
    }

    if fitting.size == before { others.push((lemma.cite(0), "")) }
  }

  fitting.sort_by(((citation, _)) => vagueness(citation))
  entries = fitting + others
  var listed = List<Choice>()
  for position, (citation, outcome) in entries {
    invariant listed.size == position
    invariant every at, choice in listed {
      choice.move == :lemma(entries[at].0) and choice.fits == (at < fitting.size)
    }

    fits = position < fitting.size
    listed.push(Choice {
      number: position + 1,
      text: "{citation.name}: {show_sequent(citation.theorem.statement)}",
      detail: if fits { outcome } else { "doesn't fit: choose it to see why" },
      fits,
      move: :lemma(citation),
    })
  }

  listed
}

pub fn has_one_that_fits(lemmas: [Lemma], goal: Goal, symbols: Symbols) -> Bool {
  claim if result {
    any lemma in lemmas {
      any reading in 0..lemma.readings.size { matches(lemma.cite(reading), goal, symbols) }
    }
  }

  claim every lemma in lemmas {
    every reading in 0..lemma.readings.size {
      if matches(lemma.cite(reading), goal, symbols) returns true { result }
    }
  }

  lemmas.any(lemma => any reading in 0..lemma.readings.size {
    preview(lemma.cite(reading), goal, symbols) is not none
  })
}

// Says what the lemma would leave to prove, or returns none if it doesn't fit.
fn preview(citation: Citation, goal: Goal, symbols: Symbols) -> Text? {
  claim (result is not none) == matches(citation, goal, symbols)

  // Most readings fail here, which saves matching them and writing a refusal.
  conclusion = citation.theorem.statement.conclusion
  if conclusion is not :atom(_, _) and not moves.has_same_head(conclusion, goal.conclusion) {
    return none
  }

  var trial = copy symbols
  var instance = citation.instance_for(goal.conclusion, goal.names, edit trial) catch _ {
    return none
  }

  premises = citation.theorem.statement.assumptions
  open = citation.open_letters() + function_letters.left_open(instance)
  for letter in citation.open_letters() {
    blank: Formula = :atom("[{letter.name}]", variables_up_to(letter.arity))
    instance.definitions.push(Definition { letter: letter.name, arity: letter.arity, body: blank })
  }

  left: Text = if premises.is_empty() {
    "closes the goal"
  } else {
    "leaves {show_all(premises.map(premise => instance.apply(premise)))}"
  }

  if open.is_empty() {
    left
  } else {
    "{left}, once you've chosen {open.map(letter => letter.name).join(" and ")}"
  }
}

// A conclusion that's only a letter fits any goal, and so says little about this one.
fn vagueness(citation: Citation) -> (Bool, Int, Int) {
  statement = citation.theorem.statement
  (statement.conclusion is :atom(_, _), citation.open_letters().size, statement.assumptions.size)
}

spec fn are_marked(listed: [(Citation, Text)], fits: Bool, goal: Goal, symbols: Symbols) -> Bool {
  every entry in listed { matches(entry.0, goal, symbols) == fits }
}

// Whether the list has each of the lemma's first `count` readings that matches.
spec fn has_readings(
  listed: [(Citation, Text)],
  lemma: Lemma,
  count: Size,
  goal: Goal,
  symbols: Symbols,
) -> Bool {
  every reading in 0..min(count, lemma.readings.size) {
    not matches(lemma.cite(reading), goal, symbols)
      or any entry in listed { entry.0 == lemma.cite(reading) }
  }
}
