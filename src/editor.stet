// A proof, the selected line, and the versions of both to undo and redo.
//
// Undo goes back to a whole earlier version, so it can't miss a branch or an unknown.
import ./moves { Move }
import ./proof { Action, Proof }
import ./take_back

pub data Version { proof: Frozen<Proof>, selected: Size }

pub type Editor {
  pub readonly now: Version,
  pub readonly past: List<Version> = [],
  pub readonly undone: List<Version> = [],
}

pub fn Editor.new(take start: Proof) -> Editor {
  Editor { now: Version { proof: Frozen.of(start), selected: 0 } }
}

// Makes the move at the selected goal, and selects the next one that's open.
pub fn Editor.apply(edit self, move: Move) {
  // A move that's refused changes nothing.
  claim if fails { identical(self, old self) }
  claim if succeeds {
    identical(@past, old @past + [old @now]) and @undone.is_empty()
  }

  next = @now.after(move)
  @past.push(replace(edit @now, next))
  @undone.clear()
}

// Makes the move as a part of the one before it, so that one undo takes back both.
pub fn Editor.amend(edit self, move: Move) {
  require @undone.is_empty()
  claim identical(@past, old @past)

  @now = @now.after(move)
}

// Takes back the step on the selected line, which stays selected.
pub fn Editor.take_back(edit self) {
  claim if fails { identical(self, old self) }
  claim if succeeds {
    identical(@past, old @past + [old @now]) and @undone.is_empty()
  }

  // The selected line is the one whose step went, and no other step went but those below it.
  claim if succeeds {
    any new_ids: List<Size?> {
      take_back.lacks_only(old @now.selected, @now.proof.nodes, old @now.proof.nodes, new_ids)
        and new_ids.get(old @now.selected) == some(some(@now.selected))
    }
  }

  rest = take_back.without_step(@now.proof.value, @now.selected)
  selected = rest.new_ids[@now.selected] else panic("the line itself stays")
  @past.push(replace(edit @now, Version { proof: Frozen.of(rest.proof), selected }))
  @undone.clear()
}

// Returns false if there's nothing to undo.
pub fn Editor.undo(edit self) -> Bool {
  claim result == not (old @past).is_empty()
  claim if result { identical(@past + [@now], old @past) } else { identical(self, old self) }
  claim if result { identical(@undone, old @undone + [old @now]) }

  earlier = @past.pop() else return false
  @undone.push(replace(edit @now, earlier))
  true
}

// Returns false if there's nothing to redo.
pub fn Editor.redo(edit self) -> Bool {
  claim result == not (old @undone).is_empty()
  claim if result { identical(@undone + [@now], old @undone) } else { identical(self, old self) }
  claim if result { identical(@past, old @past + [old @now]) }

  later = @undone.pop() else return false
  @past.push(replace(edit @now, later))
  true
}

pub fn Editor.select(edit self, id: Size) {
  require id < @now.proof.nodes.size
  claim identical(@now.proof, old @now.proof) and identical(@past, old @past)

  @now.selected = id
}

// Selects the next open goal down the page, or up it, going round at the end.
pub fn Editor.select_open_goal(edit self, is_forward: Bool) {
  if next_open(@now.proof.value, @now.selected, is_forward) is some(id) { @select(id) }
}

fn Version.after(self, move: Move) -> Version {
  var next = copy @proof.value
  next.apply(Action { goal: @selected, move })
  selected = if next.is_open(@selected) {
    @selected
  } else {
    next_open(next, @selected, true) else 0
  }

  Version { proof: Frozen.of(next), selected }
}

fn next_open(work: Proof, from: Size, is_forward: Bool) -> Size? {
  var order = work.reading_order()
  if not is_forward { order.reverse() }

  at = order.find(from) else panic("every node is in the tree")
  (order[at + 1..] + order[..=at]).first_where(id => work.is_open(id))
}
