// The keys that apply rules. A small letter works on the goal, and its capital on an assumption.
import ./moves { AssumptionRule, GoalRule }

pub table goal_key(rule: GoalRule) -> Char {
  :true_intro     => 't'
  :and_intro      => 'a'
  :or_intro_left  => 'l'
  :or_intro_right => 'r'
  :implies_intro  => 'i'
  :iff_intro      => 'b'
  :not_intro      => 'n'
  :forall_intro   => 'f'
  :exists_intro   => 'e'
  :equals_intro   => 'd'
  :contradiction  => 'c'
}

// None stands for Enter.
pub table assumption_key(rule: AssumptionRule) -> Char? {
  :assumption   => none
  :false_elim   => 'X'
  :and_elim     => 'A'
  :or_elim      => 'O'
  :implies_elim => 'I'
  :iff_elim     => 'B'
  :not_elim     => 'N'
  :forall_elim  => 'F'
  :exists_elim  => 'E'
}

// =E
pub const replace_key: Char = 'D'

pub fn assumption_key_name(rule: AssumptionRule) -> Text {
  if assumption_key(rule) is some(key) { "{key}" } else { "Enter" }
}
