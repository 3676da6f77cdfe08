// Taking back one step. The proof is made again from its claim, with just the moves that stay, so
// nothing that the others settled is left in it.
import ./proof { Action, Proof }
import ./refusal { refuse }
import ./remnants

// What's left of a proof. `new_ids` says what each of its goals is numbered now, unless it went.
pub data Remainder { proof: Proof, new_ids: List<Size?> }

// Returns the proof without this line's step, or any on the goals that it left.
pub fn without_step(work: Proof, line: Size) -> Remainder {
  require line < work.nodes.size

  if work.is_open(line) { refuse("This line has no step to take back.") }

  var rest = Proof.new(work.source), new_ids = List<Size?>.filled(work.nodes.size, none)
  new_ids[0] = 0
  for made in remnants.history(work) {
    goal = new_ids[made.goal] else continue
    if made.goal == line and made.rule is not none { continue }

    shown = rest.goal(goal)
    for remnant in remnants.needed_by(made, shown, rest.symbols, work.symbols) {
      rest.apply(Action { goal, move: :restore(remnant) })
    }

    rest.apply(Action { goal, move: remnants.move_again(made, shown, rest.symbols) })
    if made.rule is not none {
      reason = work.nodes[made.goal].reason else panic("this move gave it one")
      again = rest.nodes[goal].reason else panic("it has just been given one")
      if again.children.size != reason.children.size { panic("a step keeps its subgoals") }
      for at, child in reason.children { new_ids[child] = again.children[at] }
    }
  }

  Remainder { proof: rest, new_ids }
}
