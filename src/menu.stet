// A list of moves for the student to choose from.
import ./moves { Move }
import ./refusal { refuse }

// Typing its number chooses it.
pub data Choice { number: Size, text: Text, detail: Text = "", fits: Bool = true, move: Move }
pub data Menu { title: Text, choices: List<Choice>, selected: Size = 0 }

pub fn Menu.selected_choice(self) -> read Choice { @choices[@selected] }

// Selects the first choice whose number begins with these digits. Returns whether they're its whole
// number, and can't go on to be another's.
pub fn Menu.select_number(edit self, digits: Str) -> Bool {
  fitting = @choices.filter(choice => "{choice.number}".starts_with(digits))
  first = fitting.first() else refuse("There's no number {digits} in this list.")
  @selected = @choices.find(first) else panic("it's one of them")
  fitting.size == 1 and "{first.number}" == digits
}
