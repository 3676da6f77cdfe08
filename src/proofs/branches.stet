// Lemmas on scope in a tree that grows.
part of branches

pub proof fn growth_keeps_assumptions(id: Size, nodes: [Frozen<Node>], earlier: [Frozen<Node>]) {
  require keeps_goals(nodes, earlier), id < earlier.size
  decreases id
  claim assumed_at(id, nodes) == assumed_at(id, earlier)
  claim every name: Text {
    is_named_at(id, name, nodes) == is_named_at(id, name, earlier)
  }

  if parent_of(id, nodes) is some(parent) { growth_keeps_assumptions(parent, nodes, earlier) }
}

pub proof fn name_is_from_above(id: Size, name: Text, nodes: [Frozen<Node>]) {
  decreases id

  about is_named_at(id, name, nodes)
  claim if is_named_at(id, name, nodes) {
    any above: Size {
      above <= id and nodes[above].name == some(name) and is_under(id, above, nodes)
    }
  }

  if parent_of(id, nodes) is some(parent) { name_is_from_above(parent, name, nodes) }
}

pub proof fn growth_keeps_step(
  id: Size,
  nodes: [Frozen<Node>],
  earlier: [Frozen<Node>],
  filling: Filling,
) {
  require keeps_goals(nodes, earlier), is_tree(earlier)
  claim if id < earlier.size and nodes[id].reason == earlier[id].reason {
    follows_rule(id, nodes, filling) == follows_rule(id, earlier, filling)
  }

  if id < earlier.size and earlier[id].reason is some(reason) {
    growth_keeps_assumptions(id, nodes, earlier)
    prove subgoals_at(reason.children, nodes) == subgoals_at(reason.children, earlier)
  }
}
