// The uses of =E as they're offered at one goal.
import ./kernel { Replacement }
import ./menu { Choice, Menu }
import ./moves { Goal, attempt }
import ./printer { show, show_term }
import ./refusal { refuse }
import ./replacements
import ./symbols { Symbols }

// Refuses if no equation has a place.
pub fn build(goal: Goal, symbols: Symbols) -> Menu {
  listed = choices(goal, symbols)
  if listed.is_empty() { refuse(why_none_fits(goal, symbols)) }
  Menu { title: "=E: which of these {listed.size} results?", choices: listed }
}

pub fn choices(goal: Goal, symbols: Symbols) -> List<Choice> {
  var listed = List<Choice>()
  for position, use in replacements.offers(goal, symbols) {
    (text, detail) = preview(use, goal, symbols)
    listed.push(Choice { number: position + 1, text, detail, move: :replace(use) })
  }

  listed
}

// Makes the step on a copy. Returns the changed formula, and words on how it came about.
fn preview(use: Replacement, goal: Goal, symbols: Symbols) -> (Text, Text) {
  step = attempt(:replace(use), goal, symbols) catch _ { panic("it's on offer") }
  (changed, subject) = if use.target is some(at) {
    (show(step.subgoals[0].assumes[0]), "assumption {at + 1}")
  } else {
    (show(step.subgoals[0].conclusion), "the goal")
  }

  direction = if use.is_reversed { "right to left" } else { "left to right" }
  var parts: List<Text> = ["from {subject}", "by {use.equation + 1} {direction}"]
  if use.routes.size > 1 { parts.push("in {use.routes.size} places") }
  for number in symbols.unsettled() {
    term = step.symbols.fill_term(:unknown(number))
    if term != :unknown(number) { parts.push("with {show_term(term)} for ?{number}") }
  }

  (changed, parts.join(", "))
}

// Says what wasn't found, for a goal where no equation has a place.
fn why_none_fits(goal: Goal, symbols: Symbols) -> Text {
  newest = replacements.equations(goal).last_items(3).reversed()
  if newest.is_empty() {
    return "=E needs an assumption of the form s = t, and none in scope has that form."
  }

  reasons = newest.map(at => {
    :equation(left, right) = goal.assumptions[at] else panic("it's an equation")
    "=E has no place for assumption {at + 1}: neither {show_term(left)} nor {show_term(right)} was found."
  })

  (reasons + near_miss(newest[0], goal, symbols)).join("\n")
}

// Says what's wrong with a term that the student may have had in mind, if there is one.
fn near_miss(equation: Size, goal: Goal, symbols: Symbols) -> List<Text> {
  for use in replacements.candidates(goal, equation) {
    _ = attempt(:replace(use), goal, symbols) catch refusal { return [refusal.reason] }
  }

  if goal.conclusion.leaves().any(leaf => leaf is :bound(_)) {
    ["A term that holds a quantifier's variable is never a place."]
  } else {
    []
  }
}
