// A hint is the first move of a proof that has really been found, or a reason to stop trying.
import ./countermodel
import ./formula { Sequent }
import ./moves { Goal, Move }
import ./proof { Proof }
import ./search

// A Text describes a countermodel.
pub type Hint = try_move(Move) | false_claim(Text) | dead_end(Text) | nothing_found

pub fn hint(work: Proof, id: Size) -> Hint {
  if countermodel.find(work.statement) is some(world) { return :false_claim(world) }

  goal = work.goal(id)
  sequent = Sequent { assumptions: goal.assumptions, conclusion: goal.conclusion }
  if goal.unknowns().is_empty() and countermodel.find(sequent) is some(world) {
    return :dead_end(world)
  }

  :try_move(
    search.first_move(goal, linked_goals(work, id), work.symbols) else return :nothing_found
  )
}

// Returns the other open goals that settling this one's unknowns could affect, directly or not.
fn linked_goals(work: Proof, id: Size) -> List<Goal> {
  var unknowns = Set.of(work.goal(id).unknowns()), linked = List<Goal>()
  if unknowns.is_empty() { return [] }

  var others = work.open_goals().filter(other => other != id).map(other => work.goal(other))
  while others.find_where(goal => goal.unknowns().any(number => unknowns.has(number))) is some(at) {
    unknowns.extend(others[at].unknowns())
    linked.push(others.remove(at))
  }

  linked
}
