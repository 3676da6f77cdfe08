// What's in scope at each goal of a proof. The claims about a proof in progress are stated in these
// terms. None of this runs.
part proofs/branches

import ./calculus { is_step }
import ./formula { Formula }
import ./kernel { Subgoal }
import ./moves { Goal, keeps_from_all }
import ./proof { Action, Node }
import ./symbols { Symbols }
import ./syntax { Filling, filled, filled_all }

pub spec fn parent_of(id: Size, nodes: [Frozen<Node>]) -> Size? {
  if id < nodes.size and nodes[id].parent is some(parent) and parent < id { parent } else { none }
}

// Whether the goal is this one, or was reached from it.
pub spec fn is_under(id: Size, above: Size, nodes: [Frozen<Node>]) -> Bool {
  decreases id

  id == above or (parent_of(id, nodes) is some(parent) and is_under(parent, above, nodes))
}

// The assumptions that were made on the way from the claim to this goal, in order.
pub spec fn assumed_at(id: Size, nodes: [Frozen<Node>]) -> [Formula] {
  decreases id

  if id >= nodes.size { return [] }
  if parent_of(id, nodes) is some(parent) {
    assumed_at(parent, nodes) + nodes[id].assumes
  } else {
    nodes[id].assumes
  }
}

// Whether the name was introduced as arbitrary on the way from the claim to this goal.
pub spec fn is_named_at(id: Size, name: Text, nodes: [Frozen<Node>]) -> Bool {
  decreases id

  id < nodes.size
    and (nodes[id].name == some(name)
      or (parent_of(id, nodes) is some(parent) and is_named_at(parent, name, nodes)))
}

// Whether each goal but the first is a subgoal of just one earlier goal, which lists it.
pub spec fn is_tree(nodes: [Frozen<Node>]) -> Bool {
  every id: Size {
    if id < nodes.size {
      (if nodes[id].parent is some(parent) {
        parent < id and nodes[parent].reason is some(reason) and reason.children.has(id)
      } else {
        id == 0
      })
        and if nodes[id].reason is some(reason) {
          every child in reason.children { parent_of(child, nodes) == some(id) }
        } else {
          true
        }
    }
  }
}

// Whether each arbitrary name is introduced just once.
pub spec fn has_distinct_names(nodes: [Frozen<Node>], symbols: Symbols) -> Bool {
  every at, node in nodes {
    if node.name is some(name) {
      symbols.is_arbitrary(name) and every earlier in 0..at { nodes[earlier].name != some(name) }
    }
  }
}

// Whether each goal is clear of every arbitrary name but those of its own branch, however its
// unknowns are settled.
pub spec fn keeps_names_in(nodes: [Frozen<Node>], symbols: Symbols) -> Bool {
  every id: Size {
    every name: Text {
      if id < nodes.size and not is_named_at(id, name, nodes) {
        keeps_from_all(symbols, name, assumed_at(id, nodes), nodes[id].conclusion)
      }
    }
  }
}

// Whether the earlier goals are all still there, with at most their reasons changed.
pub spec fn keeps_goals(nodes: [Frozen<Node>], earlier: [Frozen<Node>]) -> Bool {
  earlier.size <= nodes.size and every at, node in earlier {
    Node { ..nodes[at].value, reason: none } == Node { ..node.value, reason: none }
  }
}

// Whether this goal was open and now has a step, whose subgoals are the only new goals and are
// open.
pub spec fn adds_step(goal: Size, nodes: [Frozen<Node>], earlier: [Frozen<Node>]) -> Bool {
  goal < earlier.size
    and earlier.size <= nodes.size
    and earlier[goal].reason is none
    and nodes[goal].reason is some(reason)
    and reason.children == range_list(earlier.size, nodes.size)
    and every id in 0..nodes.size {
      id == goal or nodes[id].reason == if id < earlier.size { earlier[id].reason } else { none }
    }
}

// Whether the steps in the tree are just those among the actions.
pub spec fn lists_steps(actions: [Frozen<Action>], nodes: [Frozen<Node>]) -> Bool {
  (every id, node in nodes {
    if node.reason is some(reason) {
      reason.made_at < actions.size
        and actions[reason.made_at].goal == id
        and actions[reason.made_at].move == reason.move
        and reason.move is not :settle(_) | :restore(_)
    }
  })
    and every at, action in actions {
      action.move is :settle(_) | :restore(_)
        or (action.goal < nodes.size
          and nodes[action.goal].reason is some(reason)
          and reason.made_at == at)
    }
}

// Whether each step was made at a time of its own, after the step above it, and lists each of its
// subgoals once.
pub spec fn is_in_order(nodes: [Frozen<Node>]) -> Bool {
  every id, node in nodes {
    if node.reason is some(reason) {
      has_no_repeats(reason.children) and every other, own in nodes {
        if own.reason is some(step) {
          (other == id or step.made_at != reason.made_at)
            and (node.parent != some(other) or step.made_at < reason.made_at)
        }
      }
    }
  }
}

pub spec fn has_no_repeats(ids: [Size]) -> Bool {
  every at, id in ids {
    every earlier in 0..at { ids[earlier] != id }
  }
}

pub spec fn subgoals_at(children: [Size], nodes: [Frozen<Node>]) -> [Subgoal] {
  children.map(id => if id < nodes.size {
    Subgoal { assumes: nodes[id].assumes, conclusion: nodes[id].conclusion }
  } else {
    Subgoal { conclusion: :truth(false) }
  })
}

// Whether the step at this goal, if it has one, follows its rule when the unknowns are filled in.
pub spec fn follows_rule(id: Size, nodes: [Frozen<Node>], filling: Filling) -> Bool {
  if id < nodes.size and nodes[id].reason is some(reason) {
    is_step(
      reason.rule,
      assumed_at(id, nodes),
      nodes[id].conclusion,
      subgoals_at(reason.children, nodes),
      filling,
    )
  } else {
    true
  }
}

pub spec fn follows_rules(nodes: [Frozen<Node>], symbols: Symbols) -> Bool {
  every filling: Filling {
    every id: Size {
      if symbols.permits(filling) { follows_rule(id, nodes, filling) }
    }
  }
}
