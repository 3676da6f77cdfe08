// A list of moves for the student to choose from.
import ./moves { Move }

// Typing its number chooses it.
pub data Choice { number: Size, text: Text, detail: Text = "", fits: Bool = true, move: Move }
pub data Menu { title: Text, choices: List<Choice>, selected: Size = 0 }
