import ./moves { Move }
import ./samples { proof_after, replacing }

fn drawn(work: Proof, selected: Size, columns: Int, rows: Int) -> Text {
  var frame = Frame.new((columns, rows))
  draw(edit frame, Version { proof: Frozen.of(work), selected })
  frame.text().lines().map(line => line.trim_end()).join("\n").trim_end()
}

test "branches are indented, and assumptions come before the goals that may use them" {
  work = proof_after("exists x P(x) -> exists y P(y) & (Q -> Q)", [
    :on_goal(:implies_intro),
    :on_assumption(:exists_elim, 0),
    :on_goal(:and_intro),
    :on_goal(:exists_intro),
    :on_assumption(:assumption, 1),
  ])
  expect drawn(work, 4, 60, 20) == """
    ⊢ ∃x P(x) → ∃y P(y) ∧ (Q → Q)  by →I
    └ 1. ∃x P(x)
      ⊢ ∃y P(y) ∧ (Q → Q)  by ∃E 1
      for an arbitrary a
      2. P(a)
      ⊢ ∃y P(y) ∧ (Q → Q)  by ∧I
      ├ ⊢ ∃y P(y)  by ∃I with a
      │ └ ⊢ P(a)  by 2
      └ ▸ Q → Q  open
    """
}

test "=E names its equation, and any assumption that it changed" {
  work = proof_after("a = b, P(a) |- Q(a)", [replacing(0, 1, [[0]]), replacing(0, none, [[0]])])
  expect drawn(work, 2, 60, 20) == """
    1. a = b
    2. P(a)
    ⊢ Q(a)  by =E 1 on 2
    3. P(b)
    ⊢ Q(a)  by =E 1
    └ ▸ Q(b)  open
    """
}

test "a long formula wraps beside the lines of the tree" {
  work = proof_after("(First & Second & Third) & Q", [:on_goal(:and_intro)])
  expect drawn(work, 2, 20, 3) == "├ ○ First ∧ Second ∧\n│   Third  open\n└ ▸ Q  open"
}

test "the selected goal is in view, however deep it is" {
  work = proof_after("P -> ".repeat(60) + "Q", List.filled(60, Move.on_goal(:implies_intro)))
  expect drawn(work, 60, 40, 8).contains("▸ Q  open")
  expect drawn(work, 0, 40, 8).starts_with("▸ P → (P")
  for size in 0..4 { _ = drawn(work, 30, size, size) }
}
