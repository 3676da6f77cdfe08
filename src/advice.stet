// Puts a hint into words, with the keys to press.
import ./equation_menu
import ./hints { Hint }
import ./keymap
import ./moves { Goal }
import ./printer { show }
import ./symbols { Symbols }

pub fn text(hint: Hint, goal: Goal, symbols: Symbols) -> Text {
  match hint {
    :try_move(:on_goal(:contradiction)) =>
      "Try RAA (press {keymap.goal_key(:contradiction)}): suppose that the goal is false."
    :try_move(:on_goal(rule)) => "Try {rule.label} (press {keymap.goal_key(rule)}), which proves a goal of the form {rule.needs}."
    :try_move(:on_assumption(rule, position)) => {
      verb = if rule == :assumption { "matching the goal with" } else { "{rule.label} on" }
      "Try {verb} assumption {position + 1}, {show(goal.assumptions[position])} (press {keymap.assumption_key_name(rule)})."
    }
    :try_move(:replace(use)) => {
      choices = equation_menu.choices(goal, symbols)
      choice = choices.first_where(own => own.move is :replace(listed) and listed == use)
        else panic("it's on offer")
      which = if choices.size > 1 { " It's choice {choice.number}." } else { "" }
      "Try =E with assumption {use.equation + 1}, {show(goal.assumptions[use.equation])}, to get {choice.text} (press {keymap.replace_key}).{which}"
    }
    :try_move(_) => panic("the search only uses rules")
    :false_claim(world) => "The claim itself can't be proved. It fails {world}."
    :dead_end(world) => "This goal is a dead end, so undo. It fails {world}."
    :detour => "The only proof that was found leads back to a goal above this one, so undo."
    :nothing_found if goal.unknowns().is_empty() =>
      "No short proof was found. A lemma may help, or having a formula first."
    :nothing_found => "No short proof was found. If an unknown came before a name that it needs, undo, and use ∀I and ∃E first."
  }
}
