// A proof in progress: a tree of goals that grows from the claim.
//
// A node holds only the assumptions that its own branch makes, and sees those of the nodes above
// it. Nodes keep their unknowns as they were made, and are filled in whenever they're read.
import ./branches {
  adds_step, assumed_at, follows_rules, has_distinct_names, is_in_order, is_named_at, is_tree,
  is_under, keeps_goals, keeps_names_in, lists_steps, parent_of,
}
import ./calculus { is_derivation }
import ./formula { Formula, Sequent }
import ./kernel { Derivation, Rule, Subgoal, Theorem }
import ./lemmas { Citation }
import ./meaning { follows }
import ./moves { Goal, Move }
import ./parser
import ./refusal { refuse }
import ./symbols { Symbols }
import ./syntax { filled, filled_all, has, has_no_unknowns }

// `inherited` counts the assumptions from above, and `name` is one that's arbitrary from here down.
pub data Node {
  parent: Size? = none,
  inherited: Size = 0,
  name: Text? = none,
  assumes: List<Formula>,
  conclusion: Formula,
  reason: Reason? = none,
}

// `made_at` is the move's position among the proof's actions.
pub data Reason { move: Move, rule: Rule, children: List<Size>, made_at: Size }

// A move, and the node that it was made at.
pub data Action { goal: Size, move: Move }

// `source` is the claim as it was typed. The claim is node 0, and the others are in the order made.
pub type Proof {
  pub readonly source: Text,
  pub readonly statement: Sequent,
  pub readonly nodes: List<Frozen<Node>>,
  pub readonly symbols: Symbols,
  pub readonly actions: List<Frozen<Action>> = [],
  pub readonly theorem: Theorem? = none,
}
  claim if @theorem is some(theorem) { theorem.statement == @statement }
  claim @theorem is none or every node in @nodes { node.reason is not none }
  claim has_no_unknowns(@statement)
  claim @nodes.size > 0 and is_tree(@nodes)
  claim @nodes[0].assumes == @statement.assumptions
    and @nodes[0].conclusion == @statement.conclusion

  // The screen numbers a branch's assumptions on from those above it.
  claim every id: Size {
    if parent_of(id, @nodes) is some(parent) {
      @nodes[id].inherited == assumed_at(parent, @nodes).size
    }
  }

  // **No escape.** An arbitrary name is in no goal outside its branch, and can't get there later.
  claim has_distinct_names(@nodes, @symbols) and keeps_names_in(@nodes, @symbols)

  // Each step follows its rule, and still will however the unknowns are settled.
  claim follows_rules(@nodes, @symbols)

  // The actions are what's saved, and what's made again when a step is taken back.
  claim lists_steps(@actions, @nodes) and is_in_order(@nodes)

pub fn Proof.new(source: Str) -> Proof { start(source, parser.parse_claim(source)) }

pub fn Proof.without_moves(self) -> Proof { start(@source, @statement) }

fn start(source: Str, statement: Sequent) -> Proof {
  proved require has_no_unknowns(statement)

  root = Node { assumes: statement.assumptions, conclusion: statement.conclusion }
  Proof { source, statement, nodes: [Frozen.of(root)], symbols: Symbols.new(statement) }
}

pub fn Proof.is_finished(self) -> Bool {
  // **Never a bad proof.** The claim of a finished proof has no counterexample.
  claim if result { follows(@statement.assumptions, @statement.conclusion) }

  @theorem is not none
}

pub fn Proof.is_open(self, id: Size) -> Bool { id < @nodes.size and @nodes[id].reason is none }

pub fn Proof.goal(self, id: Size) -> Goal {
  // **In scope.** The student gets just the assumptions that were made on the way to this goal.
  claim result.assumptions == filled_all(assumed_at(id, @nodes), @symbols.filling)
  claim id < @nodes.size and result.conclusion == filled(@nodes[id].conclusion, @symbols.filling)
  claim every name: Text { result.names.has(name) == is_named_at(id, name, @nodes) }
  claim result.is_in_scope(@symbols)

  // The student never sees a name outside the branch that introduced it.
  claim every other: Size {
    if other < @nodes.size
        and @nodes[other].name is some(name)
        and not is_under(id, other, @nodes) {
      not has(result.conclusion, :name(name))
        and every formula in result.assumptions { not has(formula, :name(name)) }
    }
  }

  var path: List<Size> = [id]
  while @nodes[path[path.size - 1]].parent is some(parent) {
    invariant path.size > 0 and path[0] == id
    invariant every at in 1..path.size { parent_of(path[at - 1], @nodes) == some(path[at]) }

    path.push(parent)
  }

  var goal = Goal { assumptions: [], conclusion: @symbols.fill(@nodes[id].conclusion) }
  for at, above in reverse path {
    invariant goal.conclusion == filled(@nodes[id].conclusion, @symbols.filling)
    invariant if at == path.size {
      goal.assumptions.is_empty()
    } else {
      goal.assumptions == filled_all(assumed_at(path[at], @nodes), @symbols.filling)
    }

    invariant every name: Text {
      goal.names.has(name) == (at < path.size and is_named_at(path[at], name, @nodes))
    }

    goal.assumptions.append(@nodes[above].assumes.map(formula => @symbols.fill(formula)))
    if @nodes[above].name is some(name) { goal.names.push(name) }
  }

  goal
}

// Returns every node, from the top of the page to the bottom.
pub fn Proof.reading_order(self) -> List<Size> {
  var order = List<Size>(), waiting: List<Size> = [0]
  while waiting.pop() is some(id) {
    order.push(id)
    if @nodes[id].reason is some(reason) { waiting.append(reason.children.reversed()) }
  }

  order
}

pub fn Proof.open_goals(self) -> List<Size> { @reading_order().filter(id => @is_open(id)) }

// Settling an unknown isn't counted.
pub fn Proof.step_count(self) -> Size { @nodes.count(node => node.reason is not none) }

pub fn Proof.citations(self) -> List<Citation> {
  @actions.filter_map(action => if action.move is :lemma(citation) { some(citation) } else { none })
}

pub fn Proof.apply(edit self, action: Action) {
  claim @statement == old @statement
  claim if succeeds { @symbols.continues(old @symbols) } else { identical(self, old self) }

  // It makes this step, and changes no other.
  claim if succeeds and not action.move.is_step() { @nodes == old @nodes }
  claim if succeeds and action.move.is_step() {
    adds_step(action.goal, @nodes, old @nodes)
      and @nodes[action.goal].reason is some(reason)
      and reason.move == action.move
  }

  // A step gives no assumption to any goal but its own new subgoals.
  claim every id: Size {
    if id < old @nodes.size { assumed_at(id, @nodes) == assumed_at(id, old @nodes) }
  }

  claim every id: Size {
    if old @nodes.size <= id < @nodes.size { parent_of(id, @nodes) == some(action.goal) }
  }

  // The kernel accepts every proof whose last goal closes.
  claim if succeeds {
    @theorem is not none or any node in @nodes { node.reason is none }
  }

  if not @is_open(action.goal) { refuse("That isn't an open goal.") }

  goal = @goal(action.goal)
  step = moves.attempt(action.move, goal, @symbols)
  spec subgoals = step.subgoals
  @symbols = step.symbols
  @actions.push(Frozen.of(action))
  rule = step.rule else return

  spec earlier = @nodes
  close(edit @nodes, action, @actions.size - 1, goal.assumptions.size, rule, step.subgoals)
  proof branches.growth_keeps_scope(@nodes, earlier)
  proof branches.growth_keeps_rules(@nodes, earlier, @symbols, action.goal, goal, subgoals)
  if @nodes.all(node => node.reason is not none) {
    proof syntax.nothing_to_fill_in(@statement, @symbols.filling)
    @theorem = kernel.certify(@statement, @derivation(0))
  }
}

// Gives the goal its reason, and adds a node for each of its subgoals.
fn close(
  edit nodes: List<Frozen<Node>>,
  action: Action,
  made_at: Size,
  inherited: Size,
  rule: Rule,
  subgoals: [Subgoal],
) {
  proved require action.goal < nodes.size
  claim keeps_goals(nodes, old nodes) and nodes.size == old nodes.size + subgoals.size
  claim every id in 0..old nodes.size {
    id == action.goal or nodes[id].reason == (old nodes)[id].reason
  }

  claim nodes[action.goal].reason is some(reason)
    and reason.move == action.move
    and reason.made_at == made_at
    and reason.rule == rule
    and reason.children == range_list(old nodes.size, nodes.size)
  claim every id in old nodes.size..nodes.size {
    nodes[id].value == child(action.goal, inherited, rule, subgoals[id - old nodes.size])
  }

  claim if is_tree(old nodes) and (old nodes)[action.goal].reason is none { is_tree(nodes) }

  children = List.filled_by(subgoals.size, at => Size(nodes.size + at))
  prove every id: Size {
    if nodes.size <= id < nodes.size + subgoals.size {
      children[id - nodes.size] == id and children.has(id)
    }
  }

  nodes.append(subgoals.map(subgoal => Frozen.of(child(action.goal, inherited, rule, subgoal))))
  nodes[action.goal].edit_value(node => node.reason = Reason {
    move: action.move,
    rule,
    children,
    made_at,
  })
}

fn child(parent: Size, inherited: Size, rule: Rule, subgoal: Subgoal) -> Node {
  Node {
    parent,
    inherited,
    name: moves.introduced_name(rule),
    assumes: subgoal.assumes,
    conclusion: subgoal.conclusion,
  }
}

// An unknown that nothing has settled stays in. The kernel takes it for some one thing, and any
// will do.
fn Proof.derivation(self, id: Size) -> Derivation {
  claim id < @nodes.size
    and is_derivation(
      result,
      filled_all(assumed_at(id, @nodes), @symbols.filling),
      filled(@nodes[id].conclusion, @symbols.filling),
    )

  reason = @nodes[id].reason else panic("every goal is closed")
  proof branches.step_as_settled(id, @nodes, @symbols)
  rule: Rule = match reason.rule {
    :exists_intro(witness) => :exists_intro(@symbols.fill_term(witness))
    :forall_elim(from, term) => :forall_elim(from, @symbols.fill_term(term))
    :cut(formula) => :cut(@symbols.fill(formula))
    :lemma(theorem, instance) => :lemma(theorem, @symbols.fill_instance(instance))
    else => reason.rule
  }

  // The kernel compares formulas as they are, so no settled unknown may be left in the rule.
  prove rule == calculus.filled_rule(reason.rule, @symbols.filling)
  Derivation { rule, branches: reason.children.map(below => @derivation(below)) }
}
