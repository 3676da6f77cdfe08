// A student's library was written by an earlier build, and its moves have to mean what they did.
//
// So never change the files in golden/ to make these tests pass. If a later build can save
// something new, add another pair of files.
import ./formula { Sequent }
import ./instances { Renaming }
import ./library { Library }
import ./moves { AssumptionRule, GoalRule }
import ./printer { show_sequent }
import ./refusal { Refusal }

// The first build wrote this, apart from the white space.
const first_library: Str = embed "golden/library-1.json"

// What that build made of each proof.
const first_goals: Str = embed "golden/library-1.txt"

// These have the moves that came with identity. The two that are "used before" are as the build
// before that saved them, when a function letter stood only for itself.
const second_library: Str = embed "golden/library-2.json"
const second_goals: Str = embed "golden/library-2.txt"

// In these a step has been taken back, and those that stay need each kind of remnant.
const third_library: Str = embed "golden/library-3.json"
const third_goals: Str = embed "golden/library-3.txt"

// In these a lemma's letter is answered where x is a constant. The fourth is from before a
// question's variables got primes.
const fourth_library: Str = embed "golden/library-4.json"
const fourth_goals: Str = embed "golden/library-4.txt"
const fifth_library: Str = embed "golden/library-5.json"
const fifth_goals: Str = embed "golden/library-5.txt"

// A line for each goal: its number, the goal above it, and what its branch adds.
fn goal_line(work: Proof, id: Size) -> Text {
  (node, goal) = (work.nodes[id], work.goal(id))
  own = Sequent {
    assumptions: copy goal.assumptions[node.inherited..],
    conclusion: goal.conclusion,
  }

  above = if node.parent is some(parent) { " from {parent}" } else { "" }
  name = if node.name is some(arbitrary) { " for any {arbitrary}" } else { "" }
  "  {id}{above}{name}: {show_sequent(own)}{if work.is_open(id) { "  (open)" } else { "" }}"
}

fn listing(library: Library) -> List<Text> {
  library.entries.flat_map(entry => {
    work = library.open(entry.record).now.proof
    heading: List<Text> = [
      "{if work.is_finished() { "lemma" } else { "draft" }} {entry.record.name}",
    ]
    heading + List.filled_by(work.nodes.size, id => goal_line(work.value, id))
  })
}

test "a library from an earlier build opens with every goal as it was" {
  for (library, goals) in [
    (first_library, first_goals),
    (second_library, second_goals),
    (third_library, third_goals),
    (fourth_library, fourth_goals),
    (fifth_library, fifth_goals),
  ] {
    (found, expected) = (listing(Library.from_json(library)), goals.lines())
    for position, line in expected { expect found.get(position) == some(line) }
    expect found.size == expected.size
  }
}

test "saving it again changes none of its proofs" {
  library = each(first_library, second_library, third_library, fourth_library, fifth_library)
  expect json.decode_saved<Records>(Library.from_json(library).to_json())
    == json.decode_saved<Records>(library)
}

test "a proof that has just been opened has no steps but those that were saved" {
  library = Library.from_json(
    each(first_library, second_library, third_library, fourth_library, fifth_library)
  )
  for entry in library.entries {
    expect saved_steps(library.open(entry.record).now.proof.value) == entry.record.steps
  }
}

test "a step follows its lemma to a new name, and keeps its function letters" {
  functions: List<Renaming> = [Renaming { letter: "f", arity: 1, stands_for: "g" }]
  step = SavedStep { goal: 0, move: :general_lemma("total", 0, [], functions) }
  expect step.renaming(Map.of_pairs([("total", "total'")])).move
    == :general_lemma("total'", 0, [], functions)
}

test "a step with primed variables needs its lemma, and follows it to a new name" {
  record = Library.from_json(fifth_library).entries[1].record
  expect record.cites("both")
  expect record.steps[0].renaming(Map.of_pairs([("both", "both'")])).move
    is :primed_lemma("both'", _, _, _)
}

test "an edited file is refused if its answers don't suit the lemma's letters" {
  edited = each(
    fifth_library.replace(`["x'"]`, "[]"),
    fifth_library.replace(`["x'"]`, `["x", "x'"]`),
    fourth_library.replace(`["S(x, y)"]`, `["S(x, y)", "P"]`),
  )

  expect Library.from_json(edited) fails Refusal { .. }
}

test "they use every rule" {
  proofs = json.decode_saved<Records>(first_library).proofs
    + json.decode_saved<Records>(second_library).proofs
  used = proofs.flat_map(record => record.steps)
  for rule in GoalRule.all { expect used.any(step => step.move == :on_goal(rule)) }
  for rule in AssumptionRule.all {
    expect used.any(step => step.move is :on_assumption(own, _) and own == rule)
  }
}
