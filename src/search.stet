// Searches for a proof by making the student's own moves, in order to suggest them.
//
// A move that can't spoil a proof is made at once. Any other is a guess, and the search allows more
// and more guesses in each branch, so that it finds a simple proof before a roundabout one.
import ./formula { Formula }
import ./kernel { Rule, Subgoal }
import ./moves { Goal, Move, Step }
import ./plans { Plan }
import ./substitution { is_same }
import ./symbols { Symbols }
import ./tactics { Tactic }

const most_guesses = 9

// These end a search, and keep it within the stack. Work is counted in formulas' symbols, leaving
// out function letters, so deep terms make it take longer.
const most_work = 4_000_000
const most_moves = 1000

// The work for a search that a hint can do without.
pub const quick_look = most_work / 20

// Each move takes some work, so no proof that's found has this many.
pub const no_limit = most_work

// `above` has the conclusions of the goals higher in its branch that had the same assumptions.
pub data Aim { goal: Goal, above: List<Formula> = [] }

pub fn Aim.is_led_back_by(self, step: Step) -> Bool {
  step.subgoals.any(left => {
    left.assumes.is_empty()
      and (is_same(step.symbols.fill(@goal.conclusion), left.conclusion)
        or @above.any(formula => is_same(step.symbols.fill(formula), left.conclusion)))
  })
}

// A goal to solve with at most this many guesses in any branch. A focused one has just been given a
// formula by ∀E or →E, and has to use that next.
data Task { id: Int, aim: Aim, guesses: Int, is_focused: Bool }

// The move that was made for a task, and the ids of the tasks that it left. Tasks may be solved in
// any order, so their decisions are only put together as plans at the end.
data Decision { id: Int, move: Move, subtasks: List<Int> }

// A wide search starts fewer focuses than a narrow one, so it misses fewer proofs and takes longer.
type Search { is_wide: Bool, work_left: Int, last_id: Int = 0 }
data OutOfTime {}

// Returns a plan for each goal, which together take at most `allowed` moves. The first goal is the
// student's, whose move doesn't lead back, and the others are those that it shares unknowns with.
pub fn find(
  aims: [Aim],
  symbols: Symbols,
  allowed: Int = no_limit,
  work: Int = most_work,
) -> List<Plan>? {
  // A narrow search gets further with the same work, and often fails at once if it's going to.
  var narrow = Search { is_wide: false, work_left: work }
  if narrow.deepen(aims, symbols, allowed) is some(plans) { return plans }

  var wide = Search { is_wide: true, work_left: max(narrow.work_left, work / 4) }
  wide.deepen(aims, symbols, allowed)
}

fn Search.deepen(edit self, aims: [Aim], symbols: Symbols, allowed: Int) -> List<Plan>? {
  for limit in 0..=most_guesses {
    var tasks = aims.map(aim => @new_task(aim, limit))

    // Guesses that only the others need would let the student's goal wander.
    fewest = if aims.size == 1 { limit } else { 0 }
    for guesses in fewest..=limit {
      tasks[0].guesses = guesses
      found = @solve_all(tasks, symbols, allowed) catch _ { return none }
      var decisions = found else continue
      if aims.any(aim => has_equation(aim.goal)) {
        tasks[0].guesses = limit
        decisions = @shorten(decisions, tasks, symbols)
      }

      by_id = Map.of(decisions, decision => (decision.id, decision))
      return tasks.map(task => plan_for(task.id, by_id))
    }
  }

  none
}

// The first proof may get an equation, waste it, as by settling it to b = b, and then get it again.
// A shortest proof doesn't.
fn Search.shorten(
  edit self,
  take best: List<Decision>,
  tasks: [Task],
  symbols: Symbols,
) -> List<Decision> {
  loop {
    best = (@solve_all(tasks, symbols, best.size - 1) catch _ { none }) else return best
  }
}

fn has_equation(goal: Goal) -> Bool {
  goal.conclusion.has_equation() or goal.assumptions.any(formula => formula.has_equation())
}

fn plan_for(id: Int, decisions: Map<Int, Decision>) -> Plan {
  decision = decisions.get(id) else panic("every task was solved")
  Plan { move: decision.move, branches: decision.subtasks.map(below => plan_for(below, decisions)) }
}

// Returns at most `allowed` decisions, which solve all the tasks.
fn Search.solve_all(edit self, tasks: [Task], symbols: Symbols, allowed: Int) -> List<Decision>? {
  if tasks.is_empty() { [] } else { @solve(tasks[0], tasks[1..], symbols, allowed) }
}

// Tries each tactic on the task, until one lets its subtasks and the rest be solved too.
fn Search.solve(
  edit self,
  task: Task,
  rest: [Task],
  symbols: Symbols,
  allowed: Int,
) -> List<Decision>? {
  max_depth most_moves

  if allowed <= rest.size { return none }

  goal = filled_in(task.aim.goal, symbols)
  size = @count_visit(goal, rest.size)
  if not rest.is_empty() and goal.unknowns().is_empty() {
    return @solve_separately(task, rest, symbols, allowed)
  }

  for tactic in tactics.for_goal(goal, task.is_focused, task.guesses > 0) {
    @count_attempt(tactic.move, size)
    step = task.attempt(tactic.move, goal, symbols) else continue
    subtasks = @subtasks(task, goal, tactic, step)
    decision = Decision { id: task.id, move: tactic.move, subtasks: subtasks.map(own => own.id) }
    var decisions =
      @solve_all(in_solving_order(subtasks, step) + rest, step.symbols, allowed - 1) else continue
    decisions.push(decision)
    return decisions
  }

  none
}

// How a goal without unknowns is proved can't matter to the rest, so one proof of it is enough.
fn Search.solve_separately(
  edit self,
  task: Task,
  rest: [Task],
  symbols: Symbols,
  allowed: Int,
) -> List<Decision>? {
  own = try @solve(task, [], symbols, allowed - rest.size)
  others = try @solve_all(rest, symbols, allowed - own.size)
  others + own
}

fn filled_in(goal: Goal, symbols: Symbols) -> Goal {
  Goal {
    assumptions: goal.assumptions.map(formula => symbols.fill(formula)),
    conclusion: symbols.fill(goal.conclusion),
    names: copy goal.names,
  }
}

// Ends the search if its work has run out, and otherwise returns the goal's size.
fn Search.count_visit(edit self, goal: Goal, waiting: Size) -> Int {
  size = goal.conclusion.weight() + goal.assumptions.sum(formula => formula.weight())
  @work_left -= size + waiting
  if @work_left < 0 { fail OutOfTime {} }
  size
}

// One equation can have many places, and trying each goes through all the assumptions.
fn Search.count_attempt(edit self, move: Move, goal_size: Int) {
  if move is :replace(_) { @work_left -= goal_size }
}

// Returns none if the move is refused, or leads back to a goal above.
fn Task.attempt(self, move: Move, goal: Goal, symbols: Symbols) -> Step? {
  step = moves.attempt(move, goal, symbols) catch _ { return none }

  // A step that only ends a focus may be needed here. The hints find a way round it when they come
  // to it, since their search starts with no focus.
  if not @is_focused and @aim.is_led_back_by(step) { none } else { step }
}

// Returns a task for each goal that the step leaves. `goal` is the parent's, filled in.
fn Search.subtasks(edit self, parent: Task, goal: Goal, tactic: Tactic, step: Step) -> List<Task> {
  rule = step.rule else panic("the search settles nothing by hand")
  has_focus = @focuses_after(rule, tactic, parent)
  step.subgoals.map(subgoal => {
    var aim = Aim { goal: goal_below(goal, rule, subgoal) }
    if subgoal.assumes.is_empty() and not parent.is_focused {
      aim.above = copy parent.aim.above + [goal.conclusion]
    }

    is_focused = has_focus and not subgoal.assumes.is_empty()
    @new_task(aim, parent.guesses - tactic.risk.guesses, is_focused)
  })
}

// A guess can always wait until its result is needed, so a focus on that result loses no proofs. A
// safe →E doesn't wait, so a wide search lets it carry on a focus, but not start one.
fn Search.focuses_after(self, rule: Rule, tactic: Tactic, parent: Task) -> Bool {
  if @is_wide and tactic.risk == :safe and not parent.is_focused { return false }
  rule is :forall_elim(_, _) | :implies_elim(_)
}

fn goal_below(parent: Goal, rule: Rule, subgoal: Subgoal) -> Goal {
  var goal = Goal {
    assumptions: parent.assumptions + subgoal.assumes,
    conclusion: subgoal.conclusion,
    names: parent.names,
  }

  if moves.introduced_name(rule) is some(name) { goal.names.push(name) }
  goal
}

fn Search.new_task(edit self, take aim: Aim, guesses: Int, is_focused: Bool = false) -> Task {
  @last_id += 1
  Task { id: @last_id, aim, guesses, is_focused }
}

// →E's second goal, which uses its result, goes first. That settles unknowns, which narrows the
// search for its antecedent.
fn in_solving_order(take subtasks: List<Task>, step: Step) -> List<Task> {
  if step.rule is some(:implies_elim(_)) { subtasks.reverse() }
  subtasks
}
