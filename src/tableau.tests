import random
import ./proof { Action, Proof }
import ./samples { valid_claim }

// Makes the plan's moves. `above` has the goals on the way here, which mustn't come round again.
fn carry_out(plan: Plan, id: Size, above: [Goal], edit work: Proof) {
  goal = work.goal(id)
  expect not above.has(goal)

  work.apply(Action { goal: id, move: plan.move })
  children = copy (work.nodes[id].reason else panic("it's a step")).children
  expect children.size == plan.branches.size
  for at, child in children {
    carry_out(plan.branches[at], child, above + [goal], edit work)
  }
}

fn proves(claimed: Str) -> Bool {
  var work = Proof.new(claimed)
  carry_out(find(work.goal(0), work.symbols) else return false, 0, [], edit work)
  work.is_finished()
}

test "it proves any valid claim of four letters and a dozen connectives" (seed: u16) {
  var rng = random.new(seed)
  claimed = valid_claim(each(2, 4, 8, 12), edit rng)
  expect (claimed, proves(claimed)) == (claimed, true)
}

test proves {
  "(((S <-> (Q <-> R)) <-> (((P <-> (R <-> Q)) <-> Q) <-> (Q <-> R))) <-> (R <-> (S <-> P)))" => true
  "~~~~~~~~~~P | ~P"      => true
  "P(a) | P(b) | P(c) | P(d) | P(e) | P(f) | P(g) | P(h) | P(i) | P(j) | P(k) | ~P(a)" => true
  "~(P | Q), Q |- P | Q"  => true
  "~true |- P"            => true
  "forall x P(x) -> a = b, forall y P(y) | a = b, forall x P(x) |- a = b" => true
  "P | Q |- P"            => false
  "P(a) |- P(b)"          => false
  "forall x P(x) |- P(a)" => false
}
