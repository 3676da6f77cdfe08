// What a move needs of the steps that were taken back, to come out as it did the first time. This
// only proposes remnants, which are then made as moves like any other.
import ./formula { Formula, Term }
import ./kernel { Replacement, Rule }
import ./lemmas { Citation }
import ./moves { Goal, Move, Remnant }
import ./parser
import ./places
import ./printer { show_term }
import ./proof { Proof }
import ./refusal { refuse }
import ./symbols { Symbols }
import ./take_back

// One of the student's moves, the rule that it came to, and how many unknowns there were before it.
pub data Made { move: Move, rule: Rule?, unknowns: Size }

// Returns how many unknowns there were before each of the proof's actions.
pub fn unknowns_before_each(work: Proof) -> List<Size> {
  var counts = List<Size>(), count: Size = 0
  for action in work.actions {
    counts.push(count)
    if action.move is :restore(:unknown(number)) { count = number }
    if action.move.is_step() {
      reason = work.nodes[action.goal].reason else panic("this move gave it one")
      count += unknowns_made_by(reason.rule)
    }
  }

  counts
}

// The goal and the symbols are those of the proof that's being made again, and `original` is how
// the symbols ended the first time.
pub fn needed_by(made: Made, goal: Goal, symbols: Symbols, original: Symbols) -> List<Remnant> {
  var groundwork = Groundwork { goal, symbols }
  for leaf in typed_leaves(made.move) {
    // A lemma's answer may also hold an unknown that the lemma itself makes.
    if leaf is :unknown(number) and number <= made.unknowns { groundwork.allow_typing(number) }
  }

  if made.rule is some(rule) {
    if unknowns_made_by(rule) > 0 { groundwork.make_unknowns_up_to(made.unknowns) }
    if moves.introduced_name(rule) is some(name) { groundwork.use_names_before(name) }
    if rule is :modus_ponens(from) { groundwork.end_in_goal(from) }
    if rule is :equals_elim(use) { groundwork.keep_places(use, original) }
  }

  groundwork.remnants
}

// Returns the move itself, unless it's a lemma whose function letters the goal no longer decides.
pub fn move_again(made: Made, goal: Goal, symbols: Symbols) -> Move {
  claim take_back.is_same_move(result, made.move)

  if made.move is :lemma(citation)
      and made.rule is some(:lemma(_, instance))
      and not moves.fits(made.move, goal, symbols) {
    :lemma(Citation { ..citation, functions: instance.functions })
  } else {
    made.move
  }
}

fn unknowns_made_by(rule: Rule) -> Size {
  match rule {
    :exists_intro(_) | :forall_elim(_, _) => 1
    :lemma(_, instance) => instance.constants.size
    else => 0
  }
}

fn typed_leaves(move: Move) -> List<Term> {
  match move {
    :have(typed) => parser.parse_formula(typed).leaves()
    :settle(typed) => typed.split('=').list().flat_map(side => parser.parse_term(side).leaves())
    :lemma(citation) =>
      citation.answers.flat_map(answer => parser.parse_formula(answer.formula).leaves())
    :on_goal(_) | :on_assumption(_, _) | :replace(_) | :restore(_) => []
  }
}

// The remnants so far, and the symbols as they'll be after them.
type Groundwork { goal: Goal, symbols: Symbols, remnants: List<Remnant> = [] }

fn Groundwork.add(edit self, remnant: Remnant) {
  moves.restore(remnant, @goal, edit @symbols)
  @remnants.push(remnant)
}

fn Groundwork.make_unknowns_up_to(edit self, last: Size) {
  while @symbols.unknown_count() < last { @add(:unknown(@symbols.unknown_count() + 1)) }
}

// An unknown can be typed only where it exists, and can't come to hold a name that's out of scope.
fn Groundwork.allow_typing(edit self, number: Size) {
  @make_unknowns_up_to(number)
  for leaf in @symbols.fill_term(:unknown(number)).leaves() {
    if leaf is :unknown(inner) and not @symbols.is_confined_to(inner, @goal.names) {
      @add(:confinement(inner))
    }
  }
}

// The wanted name was free when its step was first made, and no more names are in use now.
fn Groundwork.use_names_before(edit self, wanted: Str) {
  var trial = copy @symbols
  loop {
    name = trial.new_name()
    if name == wanted { return }
    @add(:name(name))
  }
}

// Otherwise →E would leave a second goal, with the consequent assumed.
fn Groundwork.end_in_goal(edit self, from: Size) {
  :binary(:implication, _, consequent) = @goal.assumptions[from] else panic("→E was used on it")
  var trial = copy @symbols
  trial.unify(consequent, @goal.conclusion)
  @settle_as_in(trial)
}

// Each place has to be there, and hold the same term as the first. =E matches that one itself.
fn Groundwork.keep_places(edit self, use: Replacement, original: Symbols) {
  for route in use.routes {
    while @unknown_above(use, route) is some(number) {
      var term = Term.unknown(number)
      while term is :unknown(next) {
        term = original.solution(next) else panic("the place was inside its solution")
      }

      @settle(number, term)
    }
  }

  formula = @symbols.fill(@changed_by(use))
  terms = use.routes.map(route => places.term_at(formula, route) else panic("it's there now"))
  var trial = copy @symbols
  for term in terms { trial.unify_terms(terms[0], term) }
  @settle_as_in(trial)
}

fn Groundwork.changed_by(self, use: Replacement) -> read Formula {
  @goal.formula(use.target) else panic("=E was used on it")
}

// Returns the unknown at which the route stops short, if it does.
fn Groundwork.unknown_above(self, use: Replacement, route: [Size]) -> Size? {
  formula = @symbols.fill(@changed_by(use))
  if places.term_at(formula, route) is not none { return none }

  for size in reverse 0..route.size {
    if places.term_at(formula, route[..size]) is some(:unknown(number)) { return number }
  }

  panic("the formula differs from the first time only at its unknowns")
}

fn Groundwork.settle_as_in(edit self, trial: Symbols) {
  for number in @symbols.unsettled() {
    if trial.solution(number) is some(term) { @settle(number, trial.fill_term(term)) }
  }
}

fn Groundwork.settle(edit self, number: Size, term: Term) {
  for leaf in term.leaves() {
    if leaf is :unknown(inner) { @allow_typing(inner) }
  }

  @add(:solution("?{number} = {show_term(term)}")) catch problem {
    refuse("A step that would stay relies on what ?{number} stands for. {problem.reason}")
  }
}
