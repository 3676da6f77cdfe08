// The uses of =E that fit one goal.
import ./kernel { Replacement }
import ./moves { Goal, attempt, fits }
import ./places
import ./symbols { Symbols }
import ./syntax { Filling }

// Returns every use that fits the goal, in the order of the menu.
pub fn offers(goal: Goal, symbols: Symbols) -> List<Replacement> {
  claim every use in result { attempt(:replace(use), goal, symbols) succeeds }

  // No place that would be accepted is left out.
  claim every use: Replacement {
    if use.routes.size == 1 and attempt(:replace(use), goal, symbols) returns _ { result.has(use) }
  }

  all = equations(goal).flat_map(equation => candidates(goal, equation))
  prove every use: Replacement {
    if is_possible(use, goal) { all.has(use) }
  }

  prove every use: Replacement {
    if use.routes.size == 1 and attempt(:replace(use), goal, symbols) returns _ { all.has(use) }
  }

  all.filter(use => fits(:replace(use), goal, symbols))
}

// Returns the positions of the equations that have a place.
pub fn usable_equations(goal: Goal, symbols: Symbols) -> List<Size> {
  claim every equation in result {
    any use: Replacement {
      use.equation == equation and attempt(:replace(use), goal, symbols) succeeds
    }
  }

  claim every use: Replacement {
    if use.routes.size == 1 and attempt(:replace(use), goal, symbols) returns _ {
      result.has(use.equation)
    }
  }

  equations(goal).filter(equation => {
    candidates(goal, equation).any(use => fits(:replace(use), goal, symbols))
  })
}

// Returns the positions of the assumptions that are equations.
pub fn equations(goal: Goal) -> List<Size> {
  claim every at: Size {
    result.has(at) == (at < goal.assumptions.size and goal.assumptions[at] is :equation(_, _))
  }

  var found = List<Size>()
  for at, formula in goal.assumptions {
    if formula is :equation(_, _) { found.push(at) }
  }

  found
}

// Returns the uses of one equation that are worth trying. Some may be refused.
pub fn candidates(goal: Goal, equation: Size) -> List<Replacement> {
  claim every use in result { use.equation == equation }
  claim every use: Replacement {
    if use.equation == equation and is_possible(use, goal) { result.has(use) }
  }

  candidates_one_way(goal, equation, false) + candidates_one_way(goal, equation, true)
}

fn candidates_one_way(goal: Goal, equation: Size, is_reversed: Bool) -> List<Replacement> {
  claim every use in result { use.equation == equation }
  claim every use: Replacement {
    if use.equation == equation and use.is_reversed == is_reversed and is_possible(use, goal) {
      result.has(use)
    }
  }

  var found = candidates_in(goal, equation, is_reversed, none)
  for target in 0..goal.assumptions.size {
    invariant every use: Replacement {
      if use.equation == equation and use.is_reversed == is_reversed and is_possible(use, goal) {
        found.has(use) or (use.target is some(at) and at >= target)
      }
    }

    if target != equation {
      found.append(candidates_in(goal, equation, is_reversed, target))
    }
  }

  found
}

// Returns the uses to try on one formula: each place by itself, and then each repeated term in all
// of its places.
pub fn candidates_in(
  goal: Goal,
  equation: Size,
  is_reversed: Bool,
  target: Size?,
) -> List<Replacement> {
  claim every own in result { own.equation == equation }
  claim every own: Replacement {
    if (own.equation, own.is_reversed, own.target) == (equation, is_reversed, target)
        and is_possible(own, goal) {
      result.has(own)
    }
  }

  use = Replacement { equation, is_reversed, target, routes: [] }
  (side, _) = use.sides(goal.assumptions) else return []
  found = places.like(side, goal.formula(target) else return [])
  singles = found.map(place => Replacement { ..use, routes: [place.route] })
  singles + found.group_by(place => place.term).filter_map((_, same) => if same.size > 1 {
    some(Replacement { ..use, routes: same.map(place => place.route) })
  } else {
    none
  })
}

// Whether it's a use at one place, which some way of settling the unknowns would match.
spec fn is_possible(use: Replacement, goal: Goal) -> Bool {
  use.routes.size == 1 and any filling: Filling { goal.has_place(use, filling) }
}
