// Draws a proof as an indented tree. Each goal comes after the assumptions that its branch makes.
import extra/tui { Frame, Run, Style }
import ./editor { Version }
import ./kernel { Rule }
import ./printer { show, show_term }
import ./proof { Proof, Reason }
import ./styles { formula_runs, run }

type Row = List<Run>

// Keeps the selected goal in the middle, unless the top or the bottom of the proof is near.
pub fn draw(edit frame: Frame, version: Version) {
  work = version.proof.value
  order = work.reading_order()
  at = order.find(version.selected) else panic("every node is in the tree")

  // In a deep proof the outer levels go off the left edge, to leave room for the formulas.
  hidden_levels = max(indents(work, version.selected).size + 2 - most_levels(frame.columns), 0)

  // Only the nodes that could be in view are laid out.
  var (rows, selected_row) = lay_out(version, version.selected, hidden_levels, frame.columns)
  for id in order[at + 1..] {
    if rows.size - selected_row >= frame.rows { break }
    rows.append(lay_out(version, id, hidden_levels, frame.columns).0)
  }

  for id in reverse order[..at] {
    if selected_row >= frame.rows { break }
    (above, _) = lay_out(version, id, hidden_levels, frame.columns)
    selected_row += above.size
    rows = above + rows
  }

  top = max(min(selected_row - frame.rows / 2, rows.size - frame.rows), 0)
  for y, row in rows[top..].first_items(frame.rows) { frame.put_row(0, y, row) }
}

fn most_levels(columns: Size) -> Size { columns / 4 }

// Returns a node's rows, and which of them its goal starts on.
fn lay_out(version: Version, id: Size, hidden_levels: Size, columns: Size) -> (List<Row>, Size) {
  work = version.proof.value
  var levels = indents(work, id)
  levels.remove_range(0, min(hidden_levels, levels.size))
  levels.truncate(most_levels(columns))

  var margin = Margin.new(levels), rows = List<Row>()
  for line in assumption_lines(work, id) { rows.append(margin.wrap(line, columns)) }
  goal_row = rows.size
  rows.append(margin.wrap(goal_line(work, id, id == version.selected), columns))
  (rows, goal_row)
}

// One level of indentation. `starts` is true on the first node of its branch.
data Indent { starts: Bool, has_later_sibling: Bool }

// A step that only adds assumptions carries on at the same level. Any other starts new branches.
fn indents(work: Proof, id: Size) -> List<Indent> {
  var levels = List<Indent>(), child = id
  while work.nodes[child].parent is some(parent) {
    reason = work.nodes[parent].reason else panic("a parent has a reason")
    if not only_assumes(reason.rule) {
      levels.push(Indent {
        starts: child == id,
        has_later_sibling: reason.children.last() != child,
      })
    }

    child = parent
  }

  levels.reversed()
}

fn only_assumes(rule: Rule) -> Bool {
  rule is :and_elim(_) | :iff_elim(_) | :forall_elim(_, _) | :exists_elim(_, _)
    or (rule is :equals_elim(use) and use.target is not none)
}

// What goes before the next row of a node, and before the rows after that.
type Margin { next: Text = "", later: Text = "" }

fn Margin.new(levels: [Indent]) -> Margin {
  var margin = Margin {}
  for level in levels {
    line = if level.has_later_sibling { "│ " } else { "  " }
    margin.next.add(
      if not level.starts { line } else if level.has_later_sibling { "├ " } else { "└ " }
    )
    margin.later.add(line)
  }

  margin
}

// A line is a mark and then text, which wraps beside the mark.
data Line { mark: Run, text: List<Run> }

fn Margin.wrap(edit self, line: Line, columns: Size) -> List<Row> {
  mark_width = line.mark.text.char_count()
  var rows = List<Row>()
  for text in tui.wrap(line.text, max(columns - @later.char_count() - mark_width, 1)) {
    mark = if rows.is_empty() { line.mark } else { run(" ".repeat(mark_width)) }
    start: Row = [run(@next, styles.muted), mark]
    rows.push(start + text)
    @next = @later
  }

  rows
}

fn assumption_lines(work: Proof, id: Size) -> List<Line> {
  node = work.nodes[id]
  var lines = List<Line>()
  if node.name is some(name) {
    lines.push(Line { mark: run(""), text: [run("for an arbitrary {name}", styles.muted)] })
  }

  for position, formula in node.assumes {
    lines.push(Line {
      mark: run("{node.inherited + position + 1}. ", styles.key),
      text: formula_runs(show(work.symbols.fill(formula))),
    })
  }

  lines
}

fn goal_line(work: Proof, id: Size, is_selected: Bool) -> Line {
  node = work.nodes[id]
  style = Style {
    ..if work.is_open(id) { styles.open } else { styles.plain },
    reverse: is_selected,
  }

  text = formula_runs(show(work.symbols.fill(node.conclusion)), style)
  mark = run(if is_selected { "▸ " } else if work.is_open(id) { "○ " } else { "⊢ " }, Style {
    ..style,
    reverse: false,
  })

  reason = node.reason else return Line { mark, text: text + [run("  open", styles.muted)] }
  Line { mark, text: text + formula_runs("  by {justification(work, reason)}", styles.good) }
}

fn justification(work: Proof, reason: Reason) -> Text {
  rule = match reason.move {
    :on_goal(rule) => "{rule.label}"
    :on_assumption(:assumption, position) => "{position + 1}"
    :on_assumption(rule, position) => "{rule.label} {position + 1}"
    :have(_) => "have"
    :lemma(cited) => "lemma {cited.name}"
    :replace(use) =>
      "=E {use.equation + 1}{if use.target is some(at) { " on {at + 1}" } else { "" }}"
    :settle(_) | :restore(_) => panic("that move closes no goal")
  }

  if reason.rule is :exists_intro(term) | :forall_elim(_, term) {
    "{rule} with {show_term(work.symbols.fill_term(term))}"
  } else {
    rule
  }
}
