// Searches for a proof by making the student's own moves, in order to suggest them.
//
// A move that can't spoil a proof is made at once. Any other is a guess, and the search allows more
// and more guesses in each branch, so that it finds a simple proof before a roundabout one.
import ./formula { Formula }
import ./kernel { Rule, Subgoal }
import ./moves { Goal, Move, Step }
import ./plans { Plan }
import ./substitution { is_same }
import ./symbols { Symbols }
import ./tactics { Tactic }

const most_guesses = 9

// These end a search, and keep it within the stack. Work is counted in formulas' symbols, leaving
// out function letters, so deep terms make it take longer.
const most_work = 4_000_000
const most_moves = 1000

// The work for a search that a hint can do without.
pub const quick_look = most_work / 20

// Each move takes some work, so no proof that's found has this many.
pub const no_limit = most_work

// `above` has the conclusions of the goals higher in its branch that had the same assumptions.
pub data Aim { goal: Goal, above: List<Formula> = [] }

pub fn Aim.is_led_back_by(self, step: Step) -> Bool {
  step.subgoals.any(left => {
    left.assumes.is_empty()
      and (is_same(step.symbols.fill(@goal.conclusion), left.conclusion)
        or @above.any(formula => is_same(step.symbols.fill(formula), left.conclusion)))
  })
}

// A focused goal has just been given a formula by ∀E or →E, and has to use that next. A guess can
// always wait until its result is needed, but a safe →E doesn't, so only a wide search, in which
// that starts no focus, loses no proofs.
data Task { aim: Aim, guesses: Int, is_focused: Bool = false }

// `spare` is how many of its moves the latest proof didn't need.
type Search { is_wide: Bool, work_left: Int, spare: Int = 0 }
data OutOfTime {}

// Returns a plan for each goal, which together take at most `allowed` moves. The first goal is the
// student's, whose move doesn't lead back, and the others are those that it shares unknowns with.
pub fn find(
  aims: [Aim],
  symbols: Symbols,
  allowed: Int = no_limit,
  work: Int = most_work,
) -> List<Plan>? {
  // A narrow search gets further with the same work, and often fails at once if it's going to.
  var narrow = Search { is_wide: false, work_left: work }
  if narrow.deepen(aims, symbols, allowed) is some(plans) { return plans }

  var wide = Search { is_wide: true, work_left: max(narrow.work_left, work / 4) }
  wide.deepen(aims, symbols, allowed)
}

fn Search.deepen(edit self, aims: [Aim], symbols: Symbols, allowed: Int) -> List<Plan>? {
  for limit in 0..=most_guesses {
    rest = aims[1..].map(aim => Task { aim, guesses: limit })

    // Guesses that only the others need would let this goal wander.
    fewest = if rest.is_empty() { limit } else { 0 }
    for guesses in fewest..=limit {
      task = Task { aim: aims[0], guesses }
      found = @solve(task, rest, symbols, allowed) catch _ { return none }
      plans = found else continue
      if not aims.any(aim => has_equation(aim.goal)) { return plans }
      return @shorten(plans, allowed, Task { ..task, guesses: limit }, rest, symbols)
    }
  }

  none
}

// The first proof may get an equation, waste it, as by settling it to b = b, and then get it again.
// A shortest proof doesn't.
fn Search.shorten(
  edit self,
  take plans: List<Plan>,
  take allowed: Int,
  task: Task,
  rest: [Task],
  symbols: Symbols,
) -> List<Plan> {
  loop {
    allowed -= @spare + 1
    plans = (@solve(task, rest, symbols, allowed) catch _ { none }) else return plans
  }
}

fn has_equation(goal: Goal) -> Bool {
  goal.conclusion.has_equation() or goal.assumptions.any(formula => formula.has_equation())
}

// Returns a plan for the task, and then one for each of the rest. `allowed` is how many moves they
// may make together.
fn Search.solve(
  edit self,
  task: Task,
  rest: [Task],
  symbols: Symbols,
  allowed: Int,
) -> List<Plan>? {
  max_depth most_moves

  if allowed <= rest.size { return none }

  goal = Goal {
    assumptions: task.aim.goal.assumptions.map(formula => symbols.fill(formula)),
    conclusion: symbols.fill(task.aim.goal.conclusion),
    names: copy task.aim.goal.names,
  }

  size = goal.conclusion.weight() + goal.assumptions.sum(formula => formula.weight())
  @work_left -= size + rest.size
  if @work_left < 0 { fail OutOfTime {} }

  // How a goal without unknowns is proved can't matter to the rest, so one proof of it is enough.
  if not rest.is_empty() and goal.unknowns().is_empty() {
    own = try @solve(task, [], symbols, allowed - rest.size)
    return own + (try @solve_all(rest, symbols, @spare + rest.size))
  }

  above = if task.is_focused { [] } else { copy task.aim.above + [goal.conclusion] }
  for tactic in tactics.for_goal(goal, task.is_focused, task.guesses > 0) {
    move = tactic.move

    // One equation can have many places, and trying each goes through all the assumptions.
    if move is :replace(_) { @work_left -= size }
    step = moves.attempt(move, goal, symbols) catch _ { continue }

    // A step that only ends a focus may be needed here. The hints find a way round it when they
    // come to it, since their search starts with no focus.
    if not task.is_focused and task.aim.is_led_back_by(step) { continue }

    rule = step.rule else panic("the search settles nothing by hand")
    var tasks = step.subgoals.map(subgoal => {
      subtask(
        goal,
        above,
        subgoal,
        rule,
        task.guesses - tactic.risk.guesses,
        @may_focus(task, tactic),
      )
    })

    // The focused branch settles unknowns, which narrows the search in the other.
    if rule is :implies_elim(_) { tasks.reverse() }
    var branches = @solve_all(tasks + rest, step.symbols, allowed - 1) else continue
    later = branches.split_off(tasks.size)
    if rule is :implies_elim(_) { branches.reverse() }
    own: List<Plan> = [Plan { move, branches }]
    return own + later
  }

  none
}

fn Search.solve_all(edit self, tasks: [Task], symbols: Symbols, allowed: Int) -> List<Plan>? {
  @spare = allowed
  if tasks.is_empty() { [] } else { @solve(tasks[0], tasks[1..], symbols, allowed) }
}

fn Search.may_focus(self, task: Task, tactic: Tactic) -> Bool {
  not @is_wide or tactic.risk != :safe or task.is_focused
}

fn subtask(
  parent: Goal,
  above: [Formula],
  subgoal: Subgoal,
  rule: Rule,
  guesses: Int,
  may_focus: Bool,
) -> Task {
  var goal = Goal {
    assumptions: parent.assumptions + subgoal.assumes,
    conclusion: subgoal.conclusion,
    names: parent.names,
  }

  if moves.introduced_name(rule) is some(name) { goal.names.push(name) }
  Task {
    aim: Aim { goal, above: if subgoal.assumes.is_empty() { copy above } else { [] } },
    guesses,
    is_focused: may_focus
      and rule is :forall_elim(_, _) | :implies_elim(_)
      and not subgoal.assumes.is_empty(),
  }
}
