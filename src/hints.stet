// A hint is the next move of a proof that has really been found, or a reason to stop trying.
import ./countermodel
import ./formula { Formula, Sequent }
import ./moves { Goal, Move }
import ./plans { Plan }
import ./proof { Action, Proof }
import ./replacements
import ./search { Aim }
import ./symbols { Symbols }
import ./tableau

// A Text describes a countermodel.
pub type Hint = try_move(Move) | false_claim(Text) | dead_end(Text) | detour | nothing_found

// The proof that the hints are following. A new search needn't find the rest of it, so hints that
// forgot it could go round for ever.
//
// `plans` has what's left for each open goal, as things stood after `actions`. A plan may be
// swapped for another, but each step that's taken uses up one of `steps_left`.
pub type Guide {
  actions: List<Frozen<Action>> = [],
  plans: Map<Size, Plan> = Map(),
  steps_left: Int = 0,
  has_to_retrace: Bool = false,
}

pub fn Guide.new() -> Guide { Guide {} }

pub fn Guide.for_reopened_proof() -> Guide { Guide { has_to_retrace: true } }

pub fn Guide.hint(edit self, work: Proof, id: Size) -> Hint {
  if replace(edit @has_to_retrace, false) { @retrace(work) }
  has_moved = work.actions.size != @actions.size
  @catch_up(work)
  ids = linked_goals(work, id)
  aims = ids.map(own => aim_at(work, own))
  if @plans.has(id) {
    return :try_move(@go_on(ids, aims, work.symbols, has_moved) else return :nothing_found)
  }

  if countermodel.find(work.statement) is some(world) { return :false_claim(world) }

  goal = aims[0].goal
  sequent = Sequent { assumptions: goal.assumptions, conclusion: goal.conclusion }
  if goal.unknowns().is_empty() and countermodel.find(sequent) is some(world) {
    return :dead_end(world)
  }

  plans = search.find(aims, work.symbols) else by_tableau(aims[0], work.symbols) else {
    return if has_detour(aims, work.symbols) { :detour } else { :nothing_found }
  }

  // The spare half is for a plan that has to be swapped for a longer one.
  @steps_left += 2 * plans.sum(plan => plan.steps())
  :try_move(@adopt(ids, plans))
}

// Plans aren't saved. But the same questions get the same hints, so asking again from the first
// step brings back a plan that has been followed since then.
fn Guide.retrace(edit self, work: Proof) {
  var earlier = work.without_moves()
  for action in work.actions {
    if @hint(earlier, action.goal) != :try_move(action.move) { return }
    earlier.apply(action.value) catch _ { panic("it was made before") }
  }
}

// Moves the plans on past the steps that followed them. Any other change to the proof drops them.
fn Guide.catch_up(edit self, work: Proof) {
  is_followed = work.actions.first_items(@actions.size) == @actions
    and work.actions[@actions.size..].all(action => @follow(action.value, work))
  if not is_followed { self = Guide {} }
  @actions = work.actions
}

// Returns false if the action wasn't planned.
fn Guide.follow(edit self, action: Action, work: Proof) -> Bool {
  plan = @plans.swap_remove(action.goal) else return false
  if plan.move != action.move { return false }

  reason = work.nodes[action.goal].reason else panic("a plan has only steps")
  for at, child in reason.children {
    // →E leaves a second goal if the unknown that makes it end in the goal isn't settled yet.
    @plans[child] = plan.branches.get(at)
      else Plan { move: :on_assumption(:assumption, work.nodes[child].inherited) }
  }

  @steps_left -= 1
  true
}

// Returns the next move at a goal that has a plan.
fn Guide.go_on(edit self, ids: [Size], aims: [Aim], symbols: Symbols, has_moved: Bool) -> Move? {
  if @steps_left <= 0 { return none }

  // Enter would take this one, whichever the hint named.
  if aims[0].goal.exact_match() is some(position) {
    return @adopt(ids, [Plan { move: :on_assumption(:assumption, position) }])
  }

  // The search may have done another goal first, and settled an unknown that this move needs.
  move = @plans[ids[0]].move
  if not can_suggest(move, aims[0], symbols) {
    return @adopt(ids, try search.find(aims, symbols, @steps_left))
  }

  // Asking twice gets the same hint.
  if not has_moved { return move }

  planned = ids.filter_map(id => @plans.get(id)).sum(plan => plan.steps())
  @adopt(ids, search.find(aims, symbols, planned - 1, search.quick_look) else return move)
}

// Returns the first plan's move.
fn Guide.adopt(edit self, ids: [Size], plans: [Plan]) -> Move {
  for at, plan in plans { @plans[ids[at]] = plan }
  plans[0].move
}

// It settles no unknown, so the other goals are no worse off.
fn by_tableau(aim: Aim, symbols: Symbols) -> List<Plan>? {
  plan = try tableau.find(aim.goal, symbols)
  if can_suggest(plan.move, aim, symbols) { [plan] } else { none }
}

fn can_suggest(move: Move, aim: Aim, symbols: Symbols) -> Bool {
  step = moves.attempt(move, aim.goal, symbols) catch _ { return false }
  if move is :replace(use) and not replacements.offers(aim.goal, symbols).has(use) { return false }
  not aim.is_led_back_by(step)
}

// Returns whether a proof is soon found if it may lead back to the goals above.
fn has_detour(aims: [Aim], symbols: Symbols) -> Bool {
  search.find(aims.map(aim => Aim { goal: aim.goal }), symbols, work: search.quick_look) is not none
}

fn aim_at(work: Proof, id: Size) -> Aim {
  var above = List<Formula>(), at = id
  while work.nodes[at].assumes.is_empty() and work.nodes[at].parent is some(parent) {
    above.push(work.nodes[parent].conclusion)
    at = parent
  }

  Aim { goal: work.goal(id), above }
}

// Returns this goal, and then the other open ones that settling its unknowns could affect, directly
// or not.
fn linked_goals(work: Proof, id: Size) -> List<Size> {
  var unknowns = Set.of(work.goal(id).unknowns()), linked: List<Size> = [id]
  if unknowns.is_empty() { return linked }

  var others = work.open_goals()
    .filter(other => other != id)
    .map(other => (other, work.goal(other).unknowns()))
  while others.find_where(((_, own)) => own.any(number => unknowns.has(number))) is some(at) {
    (other, own) = others.remove(at)
    unknowns.extend(own)
    linked.push(other)
  }

  linked
}
