// Finding what a lemma's function letters stand for. This only proposes, and unification then
// checks the whole instance.
import ./formula { Formula, Sequent, Term }
import ./instances { Instance, Renaming }
import ./lemmas { Letter }
import ./symbols { Symbols }

// Says what each of the lemma's function letters stands for, given the student's answers and the
// rest of the instance. One that's still open gets a blank, as in [f], which any others that have
// to be the same share.
pub fn decide(
  statement: Sequent,
  answers: [Renaming],
  rest: Instance,
  goal: Formula,
  symbols: Symbols,
) -> List<Renaming> {
  letters = letters_of(statement)
  if letters.is_empty() { return [] }

  // Unification can solve for a function letter once it's written as a term.
  var trial = copy symbols, heads = Map<Letter, Term>()
  for letter in letters {
    answer = answers.first_where(own => own.letter == letter.name and own.arity == letter.arity)
    heads[blank(letter)] = if answer is some(own) {
      head(own.stands_for)
    } else {
      trial.new_unknown([])
    }
  }

  blanked = Instance {
    ..rest,
    functions: letters.map(letter => rename(letter, blank(letter).name)),
  }

  var is_matched = true
  trial.unify(
    with_heads(blanked.apply(statement.conclusion), heads),
    with_heads(goal, heads),
  ) catch _ {
    is_matched = false
  }

  found = letters.map(letter => trial.fill_term(heads[blank(letter)]))
  List.filled_by(letters.size, at => {
    if found[at] is :apply(name, _) { return rename(letters[at], name) }

    // A refusal reads better without blanks.
    first = letters[found.find(found[at]) else panic("it's one of them")]
    rename(letters[at], if is_matched { blank(first).name } else { first.name })
  })
}

// Returns the function letters that the student has yet to choose.
pub fn left_open(instance: Instance) -> List<Letter> {
  instance.functions.filter_map(own => {
    letter = Letter { name: own.letter, arity: own.arity }
    if own.stands_for == blank(letter).name { some(letter) } else { none }
  })
}

// Returns the answers that make each function letter stand for itself.
pub fn as_themselves(statement: Sequent) -> List<Renaming> {
  letters_of(statement).map(letter => rename(letter, letter.name))
}

pub fn rename(letter: Letter, stands_for: Str) -> Renaming {
  Renaming { letter: letter.name, arity: letter.arity, stands_for }
}

// Returns words such as "with g for f, " to begin a refusal, or none if nothing was renamed.
pub fn preface(functions: [Renaming]) -> Text {
  changed = functions.filter(own => own.stands_for != own.letter)
  if changed.is_empty() { return "" }
  "with {changed.map(own => "{own.stands_for} for {own.letter}").join(" and ")}, "
}

// Nobody can type this letter, so it's never in a goal.
fn blank(letter: Letter) -> Letter { Letter { ..letter, name: "[{letter.name}]" } }

fn head(function: Str) -> Term { :apply(function, []) }

// Writes each f(a, b) as (f, a, b), where a blank's first term is the one that's listed for it.
fn with_heads(formula: Formula, heads: Map<Letter, Term>) -> Formula {
  match formula {
    :truth(_) => formula
    :atom(letter, arguments) => :atom(letter, arguments.map(term => term_with_heads(term, heads)))
    :equation(left, right) => :equation(term_with_heads(left, heads), term_with_heads(right, heads))
    :negation(body) => :negation(with_heads(body, heads))
    :binary(connective, left, right) =>
      :binary(connective, with_heads(left, heads), with_heads(right, heads))
    :quantified(quantifier, variable, body) =>
      :quantified(quantifier, variable, with_heads(body, heads))
  }
}

fn term_with_heads(term: Term, heads: Map<Letter, Term>) -> Term {
  :apply(name, arguments) = term else return term
  first: List<Term> = [heads.get(Letter { name, arity: arguments.size }) else head(name)]
  :apply("", first + arguments.map(argument => term_with_heads(argument, heads)))
}

// Returns each function letter once, in the order that they first appear.
fn letters_of(statement: Sequent) -> List<Letter> {
  var found = Set<Letter>()
  for formula in statement.assumptions { add_letters(formula, edit found) }
  add_letters(statement.conclusion, edit found)
  found.keys()
}

fn add_letters(formula: Formula, edit found: Set<Letter>) {
  match formula {
    :truth(_) => {}
    :atom(_, arguments) => for term in arguments { add_term_letters(term, edit found) }
    :equation(left, right) => {
      add_term_letters(left, edit found)
      add_term_letters(right, edit found)
    }
    :negation(body) | :quantified(_, _, body) => add_letters(body, edit found)
    :binary(_, left, right) => {
      add_letters(left, edit found)
      add_letters(right, edit found)
    }
  }
}

fn add_term_letters(term: Term, edit found: Set<Letter>) {
  :apply(name, arguments) = term else return
  found.add(Letter { name, arity: arguments.size })
  for argument in arguments { add_term_letters(argument, edit found) }
}
