// Matching a lemma to a goal. This only proposes an instance, which the kernel then checks.
import ./formula { Formula, Sequent, Term }
import ./function_letters
import ./instances { Constant, Definition, Instance, Renaming }
import ./kernel { Derivation, Rule, Theorem }
import ./parser
import ./printer { show, unused_variable }
import ./refusal { refuse }
import ./substitution { instantiate }
import ./symbols { Symbols }
import ./syntax { applied, are_alike, filled, has, has_letter, replaces, sequent_has, unifies }

// The first reading is the theorem as it was proved. The others take its conclusion apart, so that
// a lemma A → B also proves B from A. Saved proofs cite a reading by its position.
pub data Lemma { name: Text, readings: List<Frozen<Theorem>> }

// One use of a lemma. `answers` has a typed formula for each predicate letter that the goal doesn't
// decide, and `functions` has a typed letter for each such function letter.
pub data Citation {
  name: Text,
  reading: Size,
  theorem: Frozen<Theorem>,
  answers: List<Answer> = [],
  functions: List<Renaming> = [],
}

// It keeps the variables of its question, so that it reads the same whatever names come and go.
pub data Answer { variables: List<Text>, formula: Text }

pub data Letter { name: Text, arity: Size }

pub fn Lemma.new(name: Str, theorem: Theorem) -> Lemma {
  Lemma { name, readings: readings(theorem) }
}

pub fn Lemma.cite(self, reading: Size) -> Citation {
  Citation { name: @name, reading, theorem: @readings[reading] }
}

pub fn Letter.plain_variables(self) -> List<Text> {
  List.filled_by(@arity, at => if @arity <= 3 { "{Char("xyz"[at])}" } else { "x{at + 1}" })
}

// Returns the variables for the question of what the letter stands for.
pub fn Letter.variables(self, symbols: Symbols) -> List<Text> {
  claim result.size == @arity

  // **No capture.** None of them is a name that the proof has used.
  claim every variable in result {
    not symbols.is_constant(variable) and not symbols.is_arbitrary(variable)
  }

  @plain_variables().map(variable => symbols.primed_until_unused(variable))
}

// Shows the letter with these variables, as in "R(x, y)".
pub fn Letter.heading(self, variables: [Text]) -> Text {
  show(:atom(@name, variables_up_to(@arity)), variables)
}

// Returns the predicate letters that only the lemma's assumptions have. The student says what they
// stand for.
pub fn Citation.open_letters(self) -> List<Letter> {
  claim every letter in result {
    not has_letter(@theorem.statement.conclusion, letter.name, letter.arity)
  }

  decided = letters(@theorem.statement.conclusion)
  var open = List<Letter>()
  for letter in @theorem.statement.assumptions.flat_map(formula => letters(formula)) {
    if not decided.has(letter) { open.push_unique(letter) }
  }

  open
}

// Returns the instance whose conclusion is the goal. `scope` has the goal's arbitrary names. Open
// predicate letters that have no answer yet are left as they are, and function letters get blanks.
pub fn Citation.instance_for(
  self,
  goal: Formula,
  scope: [Text],
  edit symbols: Symbols,
) -> Instance {
  claim symbols.continues(old symbols)

  claim if succeeds {
    are_alike(applied(result, @theorem.statement.conclusion, 0), filled(goal, symbols.filling))
  }

  // The lemma's own constants are all replaced, and no name is brought in from outside the scope.
  claim if succeeds { replaces_constants(result, @theorem.statement) }
  claim every name: Text {
    if succeeds and not scope.has(name) and (old symbols).keeps_from(name, goal) {
      symbols.keeps_from_instance(name, result)
    }
  }

  functions = @functions.map(own => Renaming {
    ..own,
    stands_for: parser.parse_function_letter(own.stands_for),
  })

  var instance = match_conclusion(
    @theorem.statement,
    functions,
    goal,
    scope,
    edit symbols,
  ) catch problem {
    refuse(
      "{@name} concludes {show(@theorem.statement.conclusion)}, which doesn't match the goal: {problem.reason}"
    )
  }

  spec matched = instance
  for position, letter in @open_letters() {
    invariant every name: Text {
      if not scope.has(name) and (old symbols).keeps_from(name, goal) {
        every own in instance.definitions {
          symbols.keeps_from(name, filled(own.body, symbols.filling))
        }
      }
    }

    answer = @answers.get(position) else break
    if answer.variables.size != letter.arity {
      refuse("The answer for {letter.name} has the wrong number of variables.")
    }

    body = parser.parse_formula(answer.formula, answer.variables)
    symbols.admit(body.leaves(), scope)
    instance.definitions.push(Definition { letter: letter.name, arity: letter.arity, body })
  }

  proof syntax.ignores_other_letters(instance, matched, @theorem.statement.conclusion, 0)
  proof syntax.fills_applied(instance, @theorem.statement.conclusion, 0, symbols.filling)
  symbols.fill_instance(instance)
}

fn match_conclusion(
  statement: Sequent,
  functions: [Renaming],
  goal: Formula,
  scope: [Text],
  edit symbols: Symbols,
) -> Instance {
  claim symbols.continues(old symbols)
  claim if succeeds { replaces_constants(result, statement) }
  claim if succeeds {
    unifies(symbols.filling, applied(result, statement.conclusion, 0), goal)
  }

  claim every name: Text {
    if succeeds and not scope.has(name) and (old symbols).keeps_from(name, goal) {
      symbols.keeps_from_instance(name, result)
    }
  }

  var instance = Instance {}
  leaves = statement.leaves()
  for done, leaf in leaves {
    invariant every name: Text {
      if leaves[..done].has(:name(name)) { replaces(instance, :name(name)) }
    }

    if leaf is :name(name) and not instance.constants.any(constant => constant.name == name) {
      instance.constants.push(Constant { name, term: symbols.new_unknown(scope) })
    }
  }

  // A letter whose arguments are different variables has one possible meaning, so it goes first.
  found = overlay(statement.conclusion, goal, [])
  for occurrence in found.filter(occurrence => occurrence.is_pattern())
      + found.filter(occurrence => not occurrence.is_pattern()) {
    invariant every own in instance.definitions { is_drawn_from(own.body, goal) }

    (letter, arity) = (occurrence.letter, occurrence.arguments.size)
    if instance.definitions.any(own => own.letter == letter and own.arity == arity) { continue }
    if occurrence.meaning() is some(body) {
      instance.definitions.push(Definition { letter, arity, body })
    }
  }

  instance.functions = function_letters.decide(statement, functions, instance, goal, symbols)
  symbols.unify(instance.apply(statement.conclusion), goal) catch problem {
    refuse("{function_letters.preface(instance.functions)}{problem.reason}")
  }

  instance
}

// An atom of the lemma, the part of the goal that's in its place, and the variables around that.
data Occurrence { letter: Text, arguments: List<Term>, target: Formula, variables: List<Text> }

// Where the two differ in form this finds nothing, and unification says why.
fn overlay(pattern: Formula, target: Formula, variables: [Text]) -> List<Occurrence> {
  claim every occurrence in result { is_drawn_from(occurrence.target, target) }

  match (pattern, target) {
    (:atom(letter, arguments), _) => [
      Occurrence { letter, arguments, target, variables: copy variables },
    ]
    (:negation(a), :negation(b)) => overlay(a, b, variables)
    (:binary(c, a_left, a_right), :binary(d, b_left, b_right)) if c == d =>
      overlay(a_left, b_left, variables) + overlay(a_right, b_right, variables)
    (:quantified(q, _, a), :quantified(r, wanted, b)) if q == r =>
      overlay(a, b, variables + [unused_variable(wanted, b, variables)])
    else => []
  }
}

fn Occurrence.is_pattern(self) -> Bool {
  @arguments.all(term => term is :bound(_) and @arguments.count(other => other == term) == 1)
}

// Returns what the letter has to stand for. One that's applied to other terms, as in P(a), could
// mean many things, so it's only matched with another letter, or with =.
fn Occurrence.meaning(self) -> Formula? {
  claim if succeeds and result is some(body) { is_drawn_from(body, @target) }

  if not @is_pattern() {
    if @target is :equation(_, _) and @arguments.size == 2 {
      return :equation(:bound(0), :bound(1))
    }

    :atom(other, terms) = @target else return none
    return if terms.size == @arguments.size {
      :atom(other, variables_up_to(terms.size))
    } else {
      none
    }
  }

  var parameters = List<Term>()
  for level, variable in @variables {
    invariant parameters.size == level
    invariant every at: Size {
      if at < level { parameters[at] is :bound(_) or not has(@target, :bound(at)) }
    }

    position = @arguments.find(:bound(level))
    if position is none and @target.leaves().has(:bound(level)) {
      refuse(
        "{@letter} would have to be {show(@target, @variables)}, but it can't depend on {variable}."
      )
    }

    // A variable that isn't an argument doesn't occur, so any term can fill its place.
    parameters.push(if position is some(at) { :bound(at) } else { :name(variable) })
  }

  substitution.substitute(@target, parameters, @arguments.size)
}

pub fn variables_up_to(count: Size) -> List<Term> {
  List.filled_by(count, level => Term.bound(level))
}

fn letters(formula: Formula) -> List<Letter> {
  claim every letter: Letter {
    result.has(letter) == has_letter(formula, letter.name, letter.arity)
  }

  match formula {
    :truth(_) | :equation(_, _) => []
    :atom(name, arguments) => [Letter { name, arity: arguments.size }]
    :negation(body) | :quantified(_, _, body) => letters(body)
    :binary(_, left, right) => letters(left) + letters(right)
  }
}

fn readings(theorem: Theorem) -> List<Frozen<Theorem>> {
  (assumptions, next) = (theorem.statement.assumptions, theorem.statement.assumptions.size)
  derived: List<Theorem> = match theorem.statement.conclusion {
    :binary(:implication, left, right) => [
      derive(theorem, assumptions + [left], right, :modus_ponens(next + 1), next),
    ]
    :binary(:equivalence, left, right) => [
      derive(theorem, assumptions, :binary(:implication, left, right), :iff_elim(next), next + 1),
      derive(theorem, assumptions, :binary(:implication, right, left), :iff_elim(next), next + 2),
    ]
    :quantified(:universal, _, body) => {
      var symbols = Symbols.new(theorem.statement)
      constant = Term.name(symbols.new_name())
      [
        derive(
          theorem,
          assumptions,
          instantiate(body, constant),
          :forall_elim(next, constant),
          next + 1,
        ),
      ]
    }
    else => []
  }

  own: List<Frozen<Theorem>> = [Frozen.of(theorem)]
  own + derived.flat_map(reading => readings(reading))
}

// Proves the conclusion by having the theorem's, using the rule on that, and closing the goal
// that's left with the assumption at position `last`.
fn derive(
  theorem: Theorem,
  assumptions: [Formula],
  conclusion: Formula,
  rule: Rule,
  last: Size,
) -> Theorem {
  proved require every number: Size {
    not has(conclusion, :unknown(number))
      and every formula in assumptions { not has(formula, :unknown(number)) }
  }

  by_theorem = Derivation {
    rule: :lemma(Frozen.of(theorem), Instance {}),
    branches: List.filled_by(theorem.statement.assumptions.size, at => Derivation {
      rule: :assumption(at),
    }),
  }

  by_rule = Derivation { rule, branches: [Derivation { rule: :assumption(last) }] }
  whole = Derivation { rule: :cut(theorem.statement.conclusion), branches: [by_theorem, by_rule] }
  kernel.certify(Sequent { assumptions: copy assumptions, conclusion }, whole)
    else panic("a reading follows from its theorem")
}

pub spec fn replaces_constants(instance: Instance, statement: Sequent) -> Bool {
  every name: Text {
    if sequent_has(statement, :name(name)) { replaces(instance, :name(name)) }
  }
}

// Whether the formula has no names or unknowns but the source's.
spec fn is_drawn_from(formula: Formula, source: Formula) -> Bool {
  every leaf: Term {
    if has(formula, leaf) { leaf is :bound(_) or has(source, leaf) }
  }
}
