import ./lemmas { Letter }
import ./proof { Action, Proof }
import ./samples { Sketch, sample_lemmas, with_answers }
import ./wandering { proof_chosen_by }

fn choices_at(work: Proof, goal: Size) -> List<Choice> {
  choices(sample_lemmas(), work.goal(goal), work.symbols)
}

test "the lemmas that say the most come first, and those that don't fit last" {
  listed = choices_at(Proof.new("~A(c)"), 0)
  expect listed[0].text == "tollens: P → Q, ¬Q ⊢ ¬P"
  expect listed[0].detail == "leaves A(c) → [Q], ¬[Q], once you've chosen Q"
  expect listed.map(choice => choice.fits) == [true, true, true] + List.filled(7, false)
}

fn next_function(citation: Citation, work: Proof, id: Size) -> Letter? {
  var symbols = copy work.symbols
  goal = work.goal(id)
  function_letters.left_open(citation.instance_for(goal.conclusion, goal.names, edit symbols))
    .first()
}

type FewChoices = List<(u8, u8)> where it.size <= 4

test "a lemma can be used just when the menu says that it fits" (
  claimed: Sketch,
  steps: FewChoices,
) {
  work = proof_chosen_by(claimed, steps)
  for goal in work.open_goals() {
    for choice in choices_at(work, goal) {
      :lemma(citation) = choice.move else panic("it lists lemmas")
      answers = citation.open_letters().map(letter => "~{letter.heading(letter.plain_variables())}")
      var trial = copy work, answered = with_answers(citation, answers)
      while choice.fits and next_function(answered, work, goal) is some(letter) {
        answered.functions.push(function_letters.rename(letter, "g"))
      }

      is_used = {
        trial.apply(Action { goal, move: :lemma(answered) })
        true
      } catch _ {
        false
      }

      expect is_used == choice.fits
    }
  }
}
