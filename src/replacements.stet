// The uses of =E that are offered at one goal.
import ./kernel { Replacement }
import ./moves { Goal, attempt, fits }
import ./places
import ./printer { show, show_term }
import ./symbols { Symbols }
import ./syntax { Filling }
import ./workspace { Choice }

// Returns every use that fits the goal, in the order of the menu.
pub fn offers(goal: Goal, symbols: Symbols) -> List<Replacement> {
  claim every use in result { attempt(:replace(use), goal, symbols) succeeds }

  // No place that would be accepted is left out.
  claim every use: Replacement {
    if use.routes.size == 1 and attempt(:replace(use), goal, symbols) returns _ { result.has(use) }
  }

  all = equations(goal).flat_map(equation => candidates(goal, equation))
  prove every use: Replacement {
    if is_possible(use, goal) { all.has(use) }
  }

  prove every use: Replacement {
    if use.routes.size == 1 and attempt(:replace(use), goal, symbols) returns _ { all.has(use) }
  }

  all.filter(use => fits(:replace(use), goal, symbols))
}

// Returns the positions of the equations that have a place.
pub fn usable_equations(goal: Goal, symbols: Symbols) -> List<Size> {
  claim every equation in result {
    any use: Replacement {
      use.equation == equation and attempt(:replace(use), goal, symbols) succeeds
    }
  }

  claim every use: Replacement {
    if use.routes.size == 1 and attempt(:replace(use), goal, symbols) returns _ {
      result.has(use.equation)
    }
  }

  equations(goal).filter(equation => {
    candidates(goal, equation).any(use => fits(:replace(use), goal, symbols))
  })
}

fn equations(goal: Goal) -> List<Size> {
  claim every at: Size {
    result.has(at) == (at < goal.assumptions.size and goal.assumptions[at] is :equation(_, _))
  }

  var found = List<Size>()
  for at, formula in goal.assumptions {
    if formula is :equation(_, _) { found.push(at) }
  }

  found
}

fn candidates(goal: Goal, equation: Size) -> List<Replacement> {
  claim every use in result { use.equation == equation }
  claim every use: Replacement {
    if use.equation == equation and is_possible(use, goal) { result.has(use) }
  }

  candidates_one_way(goal, equation, false) + candidates_one_way(goal, equation, true)
}

fn candidates_one_way(goal: Goal, equation: Size, is_reversed: Bool) -> List<Replacement> {
  claim every use in result { use.equation == equation }
  claim every use: Replacement {
    if use.equation == equation and use.is_reversed == is_reversed and is_possible(use, goal) {
      result.has(use)
    }
  }

  var found = candidates_in(goal, equation, is_reversed, none)
  for target in 0..goal.assumptions.size {
    invariant every use: Replacement {
      if use.equation == equation and use.is_reversed == is_reversed and is_possible(use, goal) {
        found.has(use) or (use.target is some(at) and at >= target)
      }
    }

    if target != equation {
      found.append(candidates_in(goal, equation, is_reversed, target))
    }
  }

  found
}

// Returns the uses to try on one formula: each place by itself, and then each repeated term in all
// of its places.
pub fn candidates_in(
  goal: Goal,
  equation: Size,
  is_reversed: Bool,
  target: Size?,
) -> List<Replacement> {
  claim every own in result { own.equation == equation }
  claim every own: Replacement {
    if (own.equation, own.is_reversed, own.target) == (equation, is_reversed, target)
        and is_possible(own, goal) {
      result.has(own)
    }
  }

  use = Replacement { equation, is_reversed, target, routes: [] }
  (side, _) = use.sides(goal.assumptions) else return []
  found = places.like(side, goal.formula(target) else return [])
  singles = found.map(place => Replacement { ..use, routes: [place.route] })
  singles + found.group_by(place => place.term).filter_map((_, same) => if same.size > 1 {
    some(Replacement { ..use, routes: same.map(place => place.route) })
  } else {
    none
  })
}

pub fn choices(goal: Goal, symbols: Symbols) -> List<Choice> {
  var listed = List<Choice>()
  for position, use in offers(goal, symbols) {
    (text, detail) = preview(use, goal, symbols)
    listed.push(Choice { number: position + 1, text, detail, move: :replace(use) })
  }

  listed
}

// Makes the step on a copy. Returns the changed formula, and words on how it came about.
fn preview(use: Replacement, goal: Goal, symbols: Symbols) -> (Text, Text) {
  step = attempt(:replace(use), goal, symbols) catch _ { panic("it's on offer") }
  (changed, subject) = if use.target is some(at) {
    (show(step.subgoals[0].assumes[0]), "assumption {at + 1}")
  } else {
    (show(step.subgoals[0].conclusion), "the goal")
  }

  direction = if use.is_reversed { "right to left" } else { "left to right" }
  var parts: List<Text> = ["from {subject}", "by {use.equation + 1} {direction}"]
  if use.routes.size > 1 { parts.push("in {use.routes.size} places") }
  for number in symbols.unsettled() {
    term = step.symbols.fill_term(:unknown(number))
    if term != :unknown(number) { parts.push("with {show_term(term)} for ?{number}") }
  }

  (changed, parts.join(", "))
}

// Says what wasn't found, for a goal where no equation has a place.
pub fn why_none_fits(goal: Goal, symbols: Symbols) -> Text {
  newest = equations(goal).last_items(3).reversed()
  if newest.is_empty() {
    return "=E needs an assumption of the form s = t, and none in scope has that form."
  }

  reasons = newest.map(at => {
    :equation(left, right) = goal.assumptions[at] else panic("it's an equation")
    "=E has no place for assumption {at + 1}: neither {show_term(left)} nor {show_term(right)} was found."
  })

  (reasons + near_miss(newest[0], goal, symbols)).join("\n")
}

// Says what's wrong with a term that the student may have had in mind, if there is one.
fn near_miss(equation: Size, goal: Goal, symbols: Symbols) -> List<Text> {
  for use in candidates(goal, equation) {
    _ = attempt(:replace(use), goal, symbols) catch refusal { return [refusal.reason] }
  }

  if goal.conclusion.leaves().any(leaf => leaf is :bound(_)) {
    ["A term that holds a quantifier's variable is never a place."]
  } else {
    []
  }
}

// Whether it's a use at one place, which some way of settling the unknowns would match.
spec fn is_possible(use: Replacement, goal: Goal) -> Bool {
  use.routes.size == 1 and any filling: Filling { goal.has_place(use, filling) }
}
