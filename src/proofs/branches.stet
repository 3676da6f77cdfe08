// Lemmas on scope in a tree that grows.
part of branches

pub proof fn growth_keeps_assumptions(id: Size, nodes: [Frozen<Node>], earlier: [Frozen<Node>]) {
  require keeps_goals(nodes, earlier), id < earlier.size
  decreases id
  claim assumed_at(id, nodes) == assumed_at(id, earlier)
  claim every name: Text {
    is_named_at(id, name, nodes) == is_named_at(id, name, earlier)
  }

  if parent_of(id, nodes) is some(parent) { growth_keeps_assumptions(parent, nodes, earlier) }
}

pub proof fn name_is_from_above(id: Size, name: Text, nodes: [Frozen<Node>]) {
  decreases id

  about is_named_at(id, name, nodes)
  claim if is_named_at(id, name, nodes) {
    any above: Size {
      above <= id and nodes[above].name == some(name) and is_under(id, above, nodes)
    }
  }

  if parent_of(id, nodes) is some(parent) { name_is_from_above(parent, name, nodes) }
}
