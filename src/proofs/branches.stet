// Lemmas on scope in a tree that grows.
part of branches

proof fn growth_keeps_assumptions(id: Size, nodes: [Frozen<Node>], earlier: [Frozen<Node>]) {
  require keeps_goals(nodes, earlier), id < earlier.size
  decreases id
  claim assumed_at(id, nodes) == assumed_at(id, earlier)
  claim every name: Text {
    is_named_at(id, name, nodes) == is_named_at(id, name, earlier)
  }

  if parent_of(id, nodes) is some(parent) { growth_keeps_assumptions(parent, nodes, earlier) }
}

pub proof fn name_is_from_above(id: Size, name: Text, nodes: [Frozen<Node>]) {
  decreases id

  about is_named_at(id, name, nodes)
  claim if is_named_at(id, name, nodes) {
    any above: Size {
      above <= id and nodes[above].name == some(name) and is_under(id, above, nodes)
    }
  }

  if parent_of(id, nodes) is some(parent) { name_is_from_above(parent, name, nodes) }
}

proof fn growth_keeps_step(
  id: Size,
  nodes: [Frozen<Node>],
  earlier: [Frozen<Node>],
  filling: Filling,
) {
  require keeps_goals(nodes, earlier), is_tree(earlier)
  claim if id < earlier.size and nodes[id].reason == earlier[id].reason {
    follows_rule(id, nodes, filling) == follows_rule(id, earlier, filling)
  }

  if id < earlier.size and earlier[id].reason is some(reason) {
    growth_keeps_assumptions(id, nodes, earlier)
    prove subgoals_at(reason.children, nodes) == subgoals_at(reason.children, earlier)
  }
}

pub proof fn growth_keeps_scope(nodes: [Frozen<Node>], earlier: [Frozen<Node>]) {
  require keeps_goals(nodes, earlier)
  claim every id: Size {
    if id < earlier.size {
      assumed_at(id, nodes) == assumed_at(id, earlier) and every name: Text {
        is_named_at(id, name, nodes) == is_named_at(id, name, earlier)
      }
    }
  }
}

// The node `closed` has just been given a step, which was made at `goal` and left these subgoals.
pub proof fn growth_keeps_rules(
  nodes: [Frozen<Node>],
  earlier: [Frozen<Node>],
  symbols: Symbols,
  closed: Size,
  goal: Goal,
  subgoals: [Subgoal],
) {
  require keeps_goals(nodes, earlier),
    is_tree(earlier),
    follows_rules(earlier, symbols),
    closed < earlier.size
  require every id in 0..nodes.size {
    id == closed or nodes[id].reason == if id < earlier.size { earlier[id].reason } else { none }
  }

  require nodes[closed].reason is some(reason) and subgoals_at(reason.children, nodes) == subgoals
  require every filling: Filling {
    if symbols.permits(filling) {
      filled_all(goal.assumptions, filling) == filled_all(assumed_at(closed, nodes), filling)
        and filled(goal.conclusion, filling) == filled(nodes[closed].conclusion, filling)
        and nodes[closed].reason is some(reason)
        and is_step(reason.rule, goal.assumptions, goal.conclusion, subgoals, filling)
    }
  }

  claim follows_rules(nodes, symbols)

  prove every filling: Filling {
    every id: Size {
      if symbols.permits(filling) { follows_rule(id, nodes, filling) }
    }
  } by {
    growth_keeps_step(id, nodes, earlier, filling)
  }
}

pub proof fn step_as_settled(id: Size, nodes: [Frozen<Node>], symbols: Symbols) {
  require is_tree(nodes), follows_rules(nodes, symbols)
  claim follows_rule(id, nodes, symbols.filling)
  claim if id < nodes.size and nodes[id].reason is some(reason) {
    every below in reason.children {
      below < nodes.size
        and filled_all(assumed_at(below, nodes), symbols.filling)
          == filled_all(assumed_at(id, nodes), symbols.filling)
            + filled_all(nodes[below].assumes, symbols.filling)
    }
  }
}
