// A proof in progress: a tree of goals that grows from the claim.
//
// A node holds only the assumptions that its own branch makes, and sees those of the nodes above
// it. Nodes keep their unknowns as they were made, and are filled in whenever they're read.
import ./formula { Formula, Sequent }
import ./kernel { Derivation, Rule, Theorem }
import ./lemmas { Citation }
import ./meaning { follows }
import ./moves { Goal, Move }
import ./parser
import ./refusal { refuse }
import ./symbols { Symbols }
import ./syntax { has_no_unknowns }

// `inherited` counts the assumptions from above, and `name` is one that's arbitrary from here down.
pub data Node {
  parent: Size? = none,
  inherited: Size = 0,
  name: Text? = none,
  assumes: List<Formula>,
  conclusion: Formula,
  reason: Reason? = none,
}

pub data Reason { move: Move, rule: Rule, children: List<Size> }

// A move, and the node that it was made at.
pub data Action { goal: Size, move: Move }

// `source` is the claim as it was typed. The claim is node 0, and the others are in the order made.
pub type Proof {
  pub readonly source: Text,
  pub readonly statement: Sequent,
  pub readonly nodes: List<Frozen<Node>>,
  pub readonly symbols: Symbols,
  pub readonly actions: List<Frozen<Action>> = [],
  pub readonly theorem: Theorem? = none,
}
  claim if @theorem is some(theorem) { theorem.statement == @statement }
  claim has_no_unknowns(@statement)

pub fn Proof.new(source: Str) -> Proof {
  statement = parser.parse_claim(source)
  root = Node { assumes: statement.assumptions, conclusion: statement.conclusion }
  Proof { source, statement, nodes: [Frozen.of(root)], symbols: Symbols.new(statement) }
}

pub fn Proof.is_finished(self) -> Bool {
  // **Never a bad proof.** The claim of a finished proof has no counterexample.
  claim if result { follows(@statement.assumptions, @statement.conclusion) }

  @theorem is not none
}

pub fn Proof.is_open(self, id: Size) -> Bool { id < @nodes.size and @nodes[id].reason is none }

pub fn Proof.goal(self, id: Size) -> Goal {
  var path: List<Size> = [id]
  while @nodes[path[path.size - 1]].parent is some(parent) { path.push(parent) }

  var goal = Goal { assumptions: [], conclusion: @symbols.fill(@nodes[id].conclusion) }
  for above in reverse path {
    for formula in @nodes[above].assumes { goal.assumptions.push(@symbols.fill(formula)) }
    if @nodes[above].name is some(name) { goal.names.push(name) }
  }

  goal
}

// Returns every node, from the top of the page to the bottom.
pub fn Proof.reading_order(self) -> List<Size> {
  var order = List<Size>(), waiting: List<Size> = [0]
  while waiting.pop() is some(id) {
    order.push(id)
    if @nodes[id].reason is some(reason) { waiting.append(reason.children.reversed()) }
  }

  order
}

pub fn Proof.open_goals(self) -> List<Size> { @reading_order().filter(id => @is_open(id)) }

pub fn Proof.citations(self) -> List<Citation> {
  @actions.filter_map(action => if action.move is :lemma(citation) { some(citation) } else { none })
}

pub fn Proof.apply(edit self, action: Action) {
  claim @statement == old @statement

  if not @is_open(action.goal) { refuse("That isn't an open goal.") }

  goal = @goal(action.goal)
  step = moves.attempt(action.move, goal, @symbols)
  @symbols = step.symbols
  @actions.push(Frozen.of(action))
  rule = step.rule else return

  var children = List<Size>()
  for subgoal in step.subgoals {
    children.push(@nodes.size)
    @nodes.push(Frozen.of(Node {
      parent: action.goal,
      inherited: goal.assumptions.size,
      name: moves.introduced_name(rule),
      assumes: subgoal.assumes,
      conclusion: subgoal.conclusion,
    }))
  }

  @nodes[action.goal].edit_value(node => node.reason = Reason { move: action.move, rule, children })
  if @nodes.all(node => node.reason is not none) {
    @theorem =
      kernel.certify(@statement, @derivation(0)) else panic("the kernel refused a closed proof")
  }
}

// An unknown that nothing has settled stays in. The kernel takes it for some one thing, and any
// will do.
fn Proof.derivation(self, id: Size) -> Derivation {
  reason = @nodes[id].reason else panic("every goal is closed")
  rule: Rule = match reason.rule {
    :exists_intro(witness) => :exists_intro(@symbols.fill_term(witness))
    :forall_elim(from, term) => :forall_elim(from, @symbols.fill_term(term))
    :cut(formula) => :cut(@symbols.fill(formula))
    :lemma(theorem, instance) => :lemma(theorem, @symbols.fill_instance(instance))
    else => reason.rule
  }

  Derivation { rule, branches: reason.children.map(child => @derivation(child)) }
}
