// Why making the moves again, in order, gives the same tree but for one step.
part of take_back

// Whether the goal's step is among the first `done` moves, and isn't the one to take back.
spec fn has_had_its_turn(id: Size, done: Int, line: Size, whole: [Frozen<Node>]) -> Bool {
  id < whole.size and id != line and whole[id].reason is some(reason) and reason.made_at < done
}

// Whether `rest` has the steps that stay, of those among the first `done` moves.
spec fn is_made_again(
  done: Int,
  line: Size,
  rest: [Frozen<Node>],
  whole: [Frozen<Node>],
  new_ids: [Size?],
) -> Bool {
  new_ids.size == whole.size
    and new_ids.size > 0
    and new_ids[0] == some(0)
    and (every id in 0..whole.size {
      if parent_of(id, whole) is some(parent) {
        (new_ids[id] is not none)
          == (new_ids[parent] is not none and has_had_its_turn(parent, done, line, whole))
      }
    })
    and (every id in 0..whole.size {
      if new_ids[id] is some(now) {
        now < rest.size
          and if has_had_its_turn(id, done, line, whole) {
            is_same_step(rest[now].reason, whole[id].reason, new_ids)
          } else {
            rest[now].reason is none
          }
      }
    })
    and every id in 0..whole.size {
      every other in 0..whole.size {
        if new_ids[id] is not none and new_ids[id] == new_ids[other] { id == other }
      }
    }
}

spec fn is_paired(new_ids: [Size?], before: [Size?], were: [Size], are: [Size]) -> Bool {
  new_ids.size == before.size
    and were.size == are.size
    and (every at, id in were { id < new_ids.size and new_ids[id] == some(are[at]) })
    and every id in 0..new_ids.size { were.has(id) or new_ids[id] == before[id] }
}

// The step at `closed` has just been made again.
proof fn one_more_step(
  closed: Size,
  line: Size,
  rest: [Frozen<Node>],
  whole: [Frozen<Node>],
  new_ids: [Size?],
  rest_before: [Frozen<Node>],
  ids_before: [Size?],
) {
  require branches.is_tree(whole), branches.is_in_order(whole), closed < whole.size, closed != line
  claim if whole[closed].reason is some(was)
      and is_made_again(was.made_at, line, rest_before, whole, ids_before)
      and ids_before[closed] is some(goal)
      and adds_step(goal, rest, rest_before)
      and rest[goal].reason is some(step)
      and is_same_move(step.move, was.move)
      and is_paired(new_ids, ids_before, was.children, step.children) {
    is_made_again(was.made_at + 1, line, rest, whole, new_ids)
  }
}

proof fn all_made_again(
  actions: [Frozen<Action>],
  line: Size,
  rest: [Frozen<Node>],
  whole: [Frozen<Node>],
  new_ids: [Size?],
) {
  require branches.is_tree(whole), branches.lists_steps(actions, whole)
  require is_made_again(actions.size, line, rest, whole, new_ids)
  claim lacks_only(line, rest, whole, new_ids)

  prove every id in 0..whole.size {
    (new_ids[id] is none) == (id != line and is_under(id, line, whole))
  } by {
    goes_if_below(id, actions, line, rest, whole, new_ids)
  }
}

proof fn goes_if_below(
  id: Size,
  actions: [Frozen<Action>],
  line: Size,
  rest: [Frozen<Node>],
  whole: [Frozen<Node>],
  new_ids: [Size?],
) {
  require branches.is_tree(whole), branches.lists_steps(actions, whole), id < whole.size
  require is_made_again(actions.size, line, rest, whole, new_ids)
  decreases id
  claim (new_ids[id] is none) == (id != line and is_under(id, line, whole))
  claim if is_under(id, line, whole) { line <= id }

  if parent_of(id, whole) is some(parent) {
    goes_if_below(parent, actions, line, rest, whole, new_ids)
  }
}
