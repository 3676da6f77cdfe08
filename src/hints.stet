// A hint is the first move of a proof that has really been found, or a reason to stop trying.
import ./countermodel
import ./formula { Formula, Sequent }
import ./keymap
import ./moves { Goal, Move }
import ./printer { show }
import ./proof { Proof }
import ./replacements
import ./search
import ./substitution { is_same }
import ./symbols { Symbols }

// A Text describes a countermodel.
pub type Hint = try_move(Move) | false_claim(Text) | dead_end(Text) | detour | nothing_found

pub fn hint(work: Proof, id: Size) -> Hint {
  if countermodel.find(work.statement) is some(world) { return :false_claim(world) }

  goal = work.goal(id)
  sequent = Sequent { assumptions: goal.assumptions, conclusion: goal.conclusion }
  if goal.unknowns().is_empty() and countermodel.find(sequent) is some(world) {
    return :dead_end(world)
  }

  others = linked_goals(work, id)
  move = search.first_move(goal, others, work.symbols) else return :nothing_found

  // Each hint comes from a new search, so hints that led back could go round for ever.
  backward = moves_that_lead_back(work, id)
  if not backward.has(move) { return :try_move(move) }

  :try_move(search.first_move(goal, others, work.symbols, backward) else return :detour)
}

pub fn Hint.advice(self, goal: Goal, symbols: Symbols) -> Text {
  match self {
    :try_move(:on_goal(:contradiction)) =>
      "Try RAA (press {keymap.goal_key(:contradiction)}): suppose that the goal is false."
    :try_move(:on_goal(rule)) => "Try {rule.label} (press {keymap.goal_key(rule)}), which proves a goal of the form {rule.needs}."
    :try_move(:on_assumption(rule, position)) => {
      verb = if rule == :assumption { "matching the goal with" } else { "{rule.label} on" }
      "Try {verb} assumption {position + 1}, {show(goal.assumptions[position])} (press {keymap.assumption_key_name(rule)})."
    }
    :try_move(:replace(use)) => {
      choices = replacements.choices(goal, symbols)
      choice = choices.first_where(own => own.move is :replace(listed) and listed == use)
        else panic("it's on offer")
      which = if choices.size > 1 { " It's choice {choice.number}." } else { "" }
      "Try =E with assumption {use.equation + 1}, {show(goal.assumptions[use.equation])}, to get {choice.text} (press {keymap.replace_key}).{which}"
    }
    :try_move(_) => panic("the search only uses rules")
    :false_claim(world) => "The claim itself can't be proved. It fails {world}."
    :dead_end(world) => "This goal is a dead end, so undo. It fails {world}."
    :detour => "The only proof that was found leads back to a goal above this one, so undo."
    :nothing_found if goal.unknowns().is_empty() =>
      "No short proof was found. A lemma may help, or having a formula first."
    :nothing_found => "No short proof was found. If an unknown came before a name that it needs, undo, and use ∀I and ∃E first."
  }
}

// Returns the moves that would leave a goal from higher in this branch, with no more assumptions.
fn moves_that_lead_back(work: Proof, id: Size) -> List<Move> {
  goal = work.goal(id)
  var above: List<Formula> = [goal.conclusion], at = id
  while work.nodes[at].assumes.is_empty() and work.nodes[at].parent is some(parent) {
    above.push(work.symbols.fill(work.nodes[parent].conclusion))
    at = parent
  }

  offered = moves.offers(goal, work.symbols)
    + replacements.offers(goal, work.symbols).map(use => Move.replace(use))
  offered.filter(move => {
    step = moves.attempt(move, goal, work.symbols) catch _ { panic("it's on offer") }
    step.subgoals.any(left => {
      left.assumes.is_empty()
        and above.any(formula => is_same(step.symbols.fill(formula), left.conclusion))
    })
  })
}

// Returns the other open goals that settling this one's unknowns could affect, directly or not.
fn linked_goals(work: Proof, id: Size) -> List<Goal> {
  var unknowns = Set.of(work.goal(id).unknowns()), linked = List<Goal>()
  if unknowns.is_empty() { return [] }

  var others = work.open_goals().filter(other => other != id).map(other => work.goal(other))
  while others.find_where(goal => goal.unknowns().any(number => unknowns.has(number))) is some(at) {
    unknowns.extend(others[at].unknowns())
    linked.push(others.remove(at))
  }

  linked
}
