// The assumptions as they're offered for one rule at one goal.
import ./menu { Choice, Menu }
import ./moves { AssumptionRule, Goal }
import ./printer { show }
import ./refusal { refuse }
import ./symbols { Symbols }

// Refuses if the rule fits no assumption.
pub fn build(rule: AssumptionRule, goal: Goal, symbols: Symbols) -> Menu {
  choices = positions(rule, goal, symbols).map(position => Choice {
    number: position + 1,
    text: show(goal.assumptions[position]),
    move: :on_assumption(rule, position),
  })

  if choices.is_empty() { refuse(moves.why_no_assumption_fits(rule, goal, symbols)) }
  if rule == :assumption { return Menu { title: "Match which assumption?", choices } }
  Menu { title: "{rule.label} on which assumption?", choices }
}

fn positions(rule: AssumptionRule, goal: Goal, symbols: Symbols) -> List<Size> {
  // An exact match settles nothing, so no other choice could be better.
  if rule == :assumption and goal.exact_match() is some(position) { return [position] }

  var fitting = List<Size>()
  for position in 0..goal.assumptions.size {
    if moves.fits(:on_assumption(rule, position), goal, symbols) { fitting.push(position) }
  }

  fitting
}
