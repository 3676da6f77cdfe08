// Taking back one step. The proof is made again from its claim, with just the moves that stay, so
// nothing that the others settled is left in it.
part proofs/take_back

import ./branches { adds_step, is_under, parent_of }
import ./moves { Move }
import ./proof { Action, Node, Proof, Reason }
import ./refusal { refuse }
import ./remnants { Made }
import ./symbols { Symbols }

// What's left of a proof. `new_ids` says what each of its goals is numbered now, unless it went.
pub data Remainder { proof: Proof, new_ids: List<Size?> }

// Returns the proof without this line's step, or any on the goals that it left.
pub fn without_step(work: Proof, line: Size) -> Remainder {
  require line < work.nodes.size
  claim if work.is_open(line) { fails }

  // **Just that step.** It goes with all that's below it, and every other stays in its place.
  claim if succeeds {
    lacks_only(line, result.proof.nodes, work.nodes, result.new_ids)
  }

  // The student still has the same claim to prove, and isn't told that it's proved.
  claim if succeeds {
    result.proof.statement == work.statement and not result.proof.is_finished()
  }

  if work.is_open(line) { refuse("This line has no step to take back.") }

  var rest = work.without_moves(), new_ids = List<Size?>.filled(work.nodes.size, none)
  new_ids[0] = 0
  unknowns = remnants.unknowns_before_each(work)
  for done, action in work.actions {
    invariant is_made_again(done, line, rest.nodes, work.nodes, new_ids)

    // A remnant is worked out afresh, since it may not be needed any more.
    if action.move is :restore(_) { continue }

    goal = new_ids[action.goal] else continue
    made = Made { move: action.move, rule: none, unknowns: unknowns[done] }
    if action.move is :settle(_) {
      make_again(edit rest, goal, made, work.symbols)
    } else if action.goal != line {
      reason = work.nodes[action.goal].reason else panic("this move gave it one")
      spec (nodes_before, ids_before) = (rest.nodes, new_ids)
      make_again(edit rest, goal, Made { ..made, rule: reason.rule }, work.symbols)
      again = rest.nodes[goal].reason else panic("it has just been given one")
      pair_up(edit new_ids, reason.children, again.children)
      proof one_more_step(
        action.goal, line, rest.nodes, work.nodes, new_ids, nodes_before, ids_before,
      )
    }
  }

  proof all_made_again(work.actions, line, rest.nodes, work.nodes, new_ids)
  Remainder { proof: rest, new_ids }
}

fn make_again(edit rest: Proof, goal: Size, made: Made, original: Symbols) {
  claim rest.statement == old rest.statement
  claim if succeeds and not made.move.is_step() { rest.nodes == old rest.nodes }
  claim if succeeds and made.move.is_step() {
    adds_step(goal, rest.nodes, old rest.nodes)
      and rest.nodes[goal].reason is some(reason)
      and is_same_move(reason.move, made.move)
  }

  shown = rest.goal(goal)
  for remnant in remnants.needed_by(made, shown, rest.symbols, original) {
    invariant rest.statement == old rest.statement and rest.nodes == old rest.nodes

    rest.apply(Action { goal, move: :restore(remnant) })
  }

  rest.apply(Action { goal, move: remnants.move_again(made, shown, rest.symbols) })
}

// Records that a step's subgoals have these numbers now.
fn pair_up(edit new_ids: List<Size?>, were: [Size], are: [Size]) {
  require were.size == are.size
  proved require branches.has_no_repeats(were)
  claim is_paired(new_ids, old new_ids, were, are)

  for at, id in were { new_ids[id] = are[at] }
}

// Whether `rest` is the tree `whole` with this line open, and no other change. The claim is goal 0
// of both, and a step's subgoals are those that it had, so this covers all of each tree.
pub spec fn lacks_only(
  line: Size,
  rest: [Frozen<Node>],
  whole: [Frozen<Node>],
  new_ids: [Size?],
) -> Bool {
  new_ids.size == whole.size and new_ids.get(0) == some(some(0)) and every id, node in whole {
    if id != line and is_under(id, line, whole) {
      new_ids[id] is none
    } else {
      new_ids[id] is some(now)
        and now < rest.size
        and is_same_step(rest[now].reason, if id == line { none } else { node.reason }, new_ids)
    }
  }
}

// Whether both goals are open, or both have the same move and the same subgoals in the same order.
spec fn is_same_step(now: Reason?, before: Reason?, new_ids: [Size?]) -> Bool {
  was = before else return now is none
  now is some(step)
    and is_same_move(step.move, was.move)
    and step.children.size == was.children.size
    and every at, child in was.children {
      child < new_ids.size and new_ids[child] == some(step.children[at])
    }
}

// A lemma may have function letters written out that the goal used to decide.
pub spec fn is_same_move(now: Move, before: Move) -> Bool {
  if (now, before) is (:lemma(cited), :lemma(was)) {
    cited.name == was.name
      and cited.reading == was.reading
      and cited.theorem == was.theorem
      and cited.answers == was.answers
  } else {
    now == before
  }
}
