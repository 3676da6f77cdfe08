// The moves that the search tries at one goal.
import ./formula { Formula }
import ./moves { AssumptionRule, Goal, Move }
import ./places
import ./replacements
import ./substitution { instantiate, is_same }

// A safe move can't spoil a proof, so no other is tried. A free one may be wrong, but it only
// closes the goal or carries on with a guess that has been counted.
pub table Risk | guesses: Int {
  safe         | 0
  free         | 0
  guess        | 1
}

pub data Tactic { move: Move, risk: Risk }

// Returns the tactics in the order to try them. A focused goal has to use its newest assumption.
pub fn for_goal(goal: Goal, is_focused: Bool, can_guess: Bool) -> List<Tactic> {
  if safe_move(goal) is some(move) { return [Tactic { move, risk: :safe }] }

  if is_focused {
    newest = goal.assumptions.size - 1
    return with_risk(:free, matches(goal, newest) + eliminations(goal, newest))
  }

  var closing = matches(goal, 0)
  if goal.conclusion is :equation(_, _) { closing.push(:on_goal(:equals_intro)) }

  // Most goals have no guess left, and listing the places for =E in a deep term is slow.
  if not can_guess { return with_risk(:free, closing) }
  with_risk(:free, closing) + with_risk(:guess, guesses(goal))
}

fn with_risk(risk: Risk, listed: [Move]) -> List<Tactic> {
  listed.map(move => Tactic { move, risk })
}

// Returns the matches that might work, from the newest assumption back to the one at `oldest`.
fn matches(goal: Goal, oldest: Size) -> List<Move> {
  var found = List<Move>()
  for position in reverse oldest..goal.assumptions.size {
    if moves.has_same_head(goal.assumptions[position], goal.conclusion) {
      found.push(:on_assumption(:assumption, position))
    }
  }

  found
}

fn guesses(goal: Goal) -> List<Move> {
  var found: List<Move> = match goal.conclusion {
    :binary(:disjunction, _, _) => [:on_goal(:or_intro_left), :on_goal(:or_intro_right)]
    :quantified(:existential, _, _) => [:on_goal(:exists_intro)]
    else => []
  }

  found.append(eliminations(goal, 0))
  if goal.conclusion != :truth(false) and not assumes(goal, :negation(goal.conclusion)) {
    found.push(:on_goal(:contradiction))
  }

  found
}

// Returns the uses that aren't safe, from the newest assumption back to the one at `oldest`.
fn eliminations(goal: Goal, oldest: Size) -> List<Move> {
  var found = List<Move>()
  for position in reverse oldest..goal.assumptions.size {
    formula = goal.assumptions[position]
    if guess_on(formula, goal) is some(rule) { found.push(:on_assumption(rule, position)) }
    if formula is :equation(_, _) { found.append(rewritings(goal, position)) }
  }

  found
}

// =E can wait until the goal has been taken apart, and whatever it does to an assumption it can do
// backward to the goal. A place that's only an unknown is better left to a match.
fn rewritings(goal: Goal, equation: Size) -> List<Move> {
  if goal.conclusion is not :atom(_, _) | :equation(_, _) { return [] }

  [false, true]
    .flat_map(is_reversed => replacements.candidates_in(goal, equation, is_reversed, none))
    .filter(use => places.term_at(goal.conclusion, use.routes[0]) is not some(:unknown(_)))
    .map(use => Move.replace(use))
}

fn guess_on(assumption: Formula, goal: Goal) -> AssumptionRule? {
  match assumption {
    :binary(:implication, left, right)
      if not assumes(goal, right) and not is_same(left, goal.conclusion) => :implies_elim
    :negation(body) if not is_same(body, goal.conclusion) => :not_elim
    :quantified(:universal, _, _) => :forall_elim
    else => none
  }
}

// Returns a move that keeps a provable goal provable, and hasn't been made already.
fn safe_move(goal: Goal) -> Move? {
  if goal.exact_match() is some(position) { return :on_assumption(:assumption, position) }

  match goal.conclusion {
    :truth(true) => return :on_goal(:true_intro)
    :equation(left, right) if left == right => return :on_goal(:equals_intro)
    :binary(:implication, _, _) => return :on_goal(:implies_intro)
    :negation(_) => return :on_goal(:not_intro)
    :quantified(:universal, _, _) => return :on_goal(:forall_intro)
    else => {}
  }

  for position, formula in goal.assumptions {
    if safe_use(formula, goal) is some(rule) { return :on_assumption(rule, position) }
  }

  // The rules that branch come last, so that the work above is only done once.
  if goal.conclusion is :binary(:conjunction, _, _) { return :on_goal(:and_intro) }
  if goal.conclusion is :binary(:equivalence, _, _) { return :on_goal(:iff_intro) }
  :on_assumption(:or_elim, try goal.assumptions.find_where(formula => {
    formula is :binary(:disjunction, left, right)
      and not assumes(goal, left)
      and not assumes(goal, right)
  }))
}

fn safe_use(assumption: Formula, goal: Goal) -> AssumptionRule? {
  match assumption {
    :truth(false) => :false_elim
    :negation(body) if assumes(goal, body) => :not_elim
    :binary(:conjunction, left, right) if not (assumes(goal, left) and assumes(goal, right)) =>
      :and_elim
    :binary(:implication, left, right) if assumes(goal, left) and not assumes(goal, right) =>
      :implies_elim
    :binary(:equivalence, left, right)
      if not (assumes(goal, :binary(:implication, left, right))
        and assumes(goal, :binary(:implication, right, left))) => :iff_elim
    :quantified(:existential, _, body)
      if not goal.names.any(name => assumes(goal, instantiate(body, :name(name)))) => :exists_elim
    else => none
  }
}

fn assumes(goal: Goal, wanted: Formula) -> Bool {
  goal.assumptions.any(formula => is_same(formula, wanted))
}
