// A student's library was written by an earlier build, and its moves have to mean what they did.
import ./formula { Sequent }
import ./goldens { golden_count, golden_goals, golden_library }
import ./instances { Renaming }
import ./library { Library }
import ./moves { AssumptionRule, GoalRule }
import ./printer { show_sequent }
import ./refusal { Refusal }

// A line for each goal: its number, the goal above it, and what its branch adds.
fn goal_line(work: Proof, id: Size) -> Text {
  (node, goal) = (work.nodes[id], work.goal(id))
  own = Sequent {
    assumptions: copy goal.assumptions[node.inherited..],
    conclusion: goal.conclusion,
  }

  above = if node.parent is some(parent) { " from {parent}" } else { "" }
  name = if node.name is some(arbitrary) { " for any {arbitrary}" } else { "" }
  "  {id}{above}{name}: {show_sequent(own)}{if work.is_open(id) { "  (open)" } else { "" }}"
}

fn listing(library: Library) -> List<Text> {
  library.entries.flat_map(entry => {
    work = library.open(entry.record).now.proof
    heading: List<Text> = [
      "{if work.is_finished() { "lemma" } else { "draft" }} {entry.record.name}",
    ]
    heading + List.filled_by(work.nodes.size, id => goal_line(work.value, id))
  })
}

test "a library from an earlier build opens with every goal as it was" {
  number = each(1..=golden_count)
  (found, goals) = (listing(Library.from_json(golden_library(number))), golden_goals(number))
  for position, line in goals.lines() { expect found.get(position) == some(line) }
  expect found.size == goals.lines().size
}

test "saving it again changes none of its proofs" {
  library = golden_library(each(1..=golden_count))
  expect json.decode_saved<Records>(Library.from_json(library).to_json())
    == json.decode_saved<Records>(library)
}

test "a proof that has just been opened has no steps but those that were saved" {
  library = Library.from_json(golden_library(each(1..=golden_count)))
  for entry in library.entries {
    expect saved_steps(library.open(entry.record).now.proof.value) == entry.record.steps
  }
}

test "a step follows its lemma to a new name, and keeps its function letters" {
  functions: List<Renaming> = [Renaming { letter: "f", arity: 1, stands_for: "g" }]
  step = SavedStep { goal: 0, move: :general_lemma("total", 0, [], functions) }
  expect step.renaming(Map.of_pairs([("total", "total'")])).move
    == :general_lemma("total'", 0, [], functions)
}

test "a step with primed variables needs its lemma, and follows it to a new name" {
  record = Library.from_json(golden_library(5)).entries[1].record
  expect record.cites("both")
  expect record.steps[0].renaming(Map.of_pairs([("both", "both'")])).move
    is :primed_lemma("both'", _, _, _)
}

test "an edited file is refused if its answers don't suit the lemma's letters" {
  edited = each(
    golden_library(5).replace(`["x'"]`, "[]"),
    golden_library(5).replace(`["x'"]`, `["x", "x'"]`),
    golden_library(4).replace(`["S(x, y)"]`, `["S(x, y)", "P"]`),
  )

  expect Library.from_json(edited) fails Refusal { .. }
}

test "they use every rule" {
  proofs = json.decode_saved<Records>(golden_library(1)).proofs
    + json.decode_saved<Records>(golden_library(2)).proofs
  used = proofs.flat_map(record => record.steps)
  for rule in GoalRule.all { expect used.any(step => step.move == :on_goal(rule)) }
  for rule in AssumptionRule.all {
    expect used.any(step => step.move is :on_assumption(own, _) and own == rule)
  }
}
