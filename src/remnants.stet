// What a move needs of the steps that were taken back, to come out as it did the first time. This
// only proposes remnants, which are then made as moves like any other.
import ./formula { Term }
import ./kernel { Rule }
import ./moves { Goal, Move, Remnant }
import ./parser
import ./proof { Proof }
import ./symbols { Symbols }

// One of the student's moves, the rule that it came to, and how many unknowns there were before it.
pub data Made { goal: Size, move: Move, rule: Rule?, unknowns: Size }

// Returns the student's moves in order. Remnants are left out, since they may not be needed again.
pub fn history(work: Proof) -> List<Made> {
  var made = List<Made>(), unknowns: Size = 0
  for action in work.actions {
    match action.move {
      :restore(remnant) => if remnant is :unknown(number) { unknowns = number }
      :settle(_) => made.push(Made { goal: action.goal, move: action.move, rule: none, unknowns })
      else => {
        reason = work.nodes[action.goal].reason else panic("this move gave it one")
        made.push(Made { goal: action.goal, move: action.move, rule: reason.rule, unknowns })
        unknowns += unknowns_made_by(reason.rule)
      }
    }
  }

  made
}

// The goal and the symbols are those of the proof that's being made again.
pub fn needed_by(made: Made, goal: Goal, symbols: Symbols) -> List<Remnant> {
  var plan = Plan { goal, symbols }
  for leaf in typed_leaves(made.move) {
    // A lemma's answer may also hold an unknown that the lemma itself makes.
    if leaf is :unknown(number) and number <= made.unknowns { plan.allow_typing(number) }
  }

  if made.rule is some(rule) {
    if unknowns_made_by(rule) > 0 { plan.make_unknowns_up_to(made.unknowns) }
    if moves.introduced_name(rule) is some(name) { plan.use_names_before(name) }
  }

  plan.remnants
}

fn unknowns_made_by(rule: Rule) -> Size {
  match rule {
    :exists_intro(_) | :forall_elim(_, _) => 1
    :lemma(_, instance) => instance.constants.size
    else => 0
  }
}

fn typed_leaves(move: Move) -> List<Term> {
  match move {
    :have(typed) => parser.parse_formula(typed).leaves()
    :settle(typed) => typed.split('=').list().flat_map(side => parser.parse_term(side).leaves())
    :lemma(citation) => citation.answers.flat_map(typed => parser.parse_formula(typed).leaves())
    :on_goal(_) | :on_assumption(_, _) | :replace(_) | :restore(_) => []
  }
}

// The remnants so far, and the symbols as they'll be after them.
type Plan { goal: Goal, symbols: Symbols, remnants: List<Remnant> = [] }

fn Plan.add(edit self, remnant: Remnant) {
  moves.restore(remnant, @goal, edit @symbols)
  @remnants.push(remnant)
}

fn Plan.make_unknowns_up_to(edit self, last: Size) {
  while @symbols.unknown_count() < last { @add(:unknown(@symbols.unknown_count() + 1)) }
}

// An unknown can be typed only where it exists, and can't come to hold a name that's out of scope.
fn Plan.allow_typing(edit self, number: Size) {
  @make_unknowns_up_to(number)
  for leaf in @symbols.fill_term(:unknown(number)).leaves() {
    if leaf is :unknown(inner) and not @symbols.is_confined_to(inner, @goal.names) {
      @add(:confinement(inner))
    }
  }
}

// The wanted name was free when its step was first made, and no more names are in use now.
fn Plan.use_names_before(edit self, wanted: Str) {
  var trial = copy @symbols
  loop {
    name = trial.new_name()
    if name == wanted { return }
    @add(:name(name))
  }
}
