# Notes

## Open questions
None.

## Rules that must always hold
1. A proof that's called finished really proves my claim, with = read as identity.
2. I can use an assumption only in the branch that made it.
3. No variable is ever captured, whether I put a term or a formula into another, replace equals, or use a name in my answer for a lemma's letter.
4. A name that was introduced as arbitrary never leaves its branch, even through an unknown that's settled later, or through an equation.
5. Every rule and lemma that I'm offered works when I choose it. One that's refused tells me what didn't match, and changes nothing.
6. Replacing equals changes just the places that I chose, to the result that I was shown, and frees no variable.
7. Undo puts back everything that the step changed, in every branch.
8. Taking back a step removes that step and those on the goals that it left, however deep, and no other.
9. What I've saved comes back as I left it, even in a later build, and is never overwritten by other work. Closing the terminal, Ctrl-C or SIGTERM never loses my steps, even during a hint.
10. A hint never calls a valid claim false, and following the hints always comes to an end: the proof is finished, or a hint has no step to suggest.

## Other rules
### The logic and its notation
- A world has at least one thing in it, so a proof may finish with an unknown unsettled.
- A letter with a different number of arguments is a different letter.
- A word that begins an equation is a term, even if it's spelled like a keyword, as in `not(x) = y`.
- An equation or a ≠ is shown in brackets right after a quantifier, and so is a ≠ after ¬.

### Steps and menus
- ¬E and ⊥E work on any goal. →E on an implication that ends in the goal leaves just its antecedent to prove.
- The editor chooses arbitrary names, and never one that the proof has used. A name or an unknown's number that's been taken back may be given out again.
- Enter takes an assumption that's exactly the goal. Otherwise a rule that can be used in several ways asks which.
- Typing a number in a menu chooses it at once. If a longer number there begins the same way, the menu waits for another digit or Enter.
- =E's menu is ordered by equation, then direction, then formula with the goal first, then place from left to right. Each choice shows the unknowns that it would settle.
- =E never changes its own equation, or a term that holds a quantifier's variable. A term's "all places" are those in one formula that read the same before the match settles anything.

### Lemmas
- A lemma that concludes A → B also proves B from A. Likewise ↔ works in both directions, and ∀ for any term.
- Lemmas that don't fit are listed last and marked, and choosing one says why not.
- A function letter stands for any with as many arguments, and two may stand for the same one. An unknown in the goal doesn't decide one, so the student is asked, after any predicate letters.
- In the question for a letter, a variable gets primes until it differs from every name that the proof, in any branch, or an earlier answer uses.

### Backspace
- Backspace or Ctrl-H works without asking, in a finished proof too, but not in a menu or a question. A message counts the steps that went, apart from `=`. An `=` goes with its line, so one on the selected line stays.
- A step that stays comes out as it did before, and still settles the unknowns that it needs. →E that left just the antecedent matches its consequent with the goal, and =E keeps the term that its place is inside, and its places alike.
- An unknown that was typed in a step that stays is still there, even if the step that made it went. It can use only the arbitrary names of the line where it was typed.

### Saving
- A lemma is never replaced, so a changed one is saved under another name. It can't be deleted while a saved proof uses it. Steps that were undone or taken back aren't saved, so they don't count as a use.
- Undo and redo never ask for a name. If they leave a proof finished and unsaved, they say that `s` saves it.
- If another window deletes the open proof, `s` saves it again. If it deletes a lemma that the proof uses, saving is refused, unless that name now has a lemma that reads the same.
- A signal such as SIGTERM stops a hint or the making of =E's menu at once, and keeps unsaved steps as Ctrl-C does. If a recovered proof can't be saved, it's printed, with its lemmas as they were when they were used. If two of those share a name, the later one gets a prime.
- If the library's file is damaged or has a wrong step, the program says where, exits with 1 and leaves the file alone.

### Hints
- Hints keep to the proof that they found, whichever goal I ask at, unless they soon find a shorter one or its step can't be made yet. They give up after twice as many steps as it had. A step of my own, undo or Backspace starts a new search. The first hint after reopening takes longer, since it asks for the earlier hints again.
- A hint never leads back to a goal higher in its branch that had the same assumptions. If that's the only way found, it says to undo.
- Hints use =E only on the goal, and say which choice of its menu to take. Where there's an equation, they go on to look for a shorter proof than the first.
- If the search gives up on a goal that its connectives alone make valid, the hints follow a proof from its truth table.
- In a hint's world, = is true only of a thing and itself. If the failure depends on an equation, the hint says how many things there are.
