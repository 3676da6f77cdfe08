# Notes

## Open questions
None.

## Rules that must always hold
1. A proof that's called finished really proves my claim, with = read as identity.
2. I can use an assumption only in the branch that made it.
3. Putting a term or a formula into another never captures a variable.
4. A name that was introduced as arbitrary never leaves its branch, even through an unknown that's settled later, or through an equation.
5. Every rule and lemma that I'm offered works when I choose it. One that's refused tells me what didn't match, and changes nothing.
6. Undo puts back everything that the step changed, in every branch.
7. What I've saved comes back as I left it, and is never overwritten by other work.
8. Replacing equals changes just the places that I chose, to the result that I was shown, and never captures or frees a variable.
9. A hint never calls a valid claim false.
10. Taking back a step removes that step and those on the goals that it left, however deep, and no other.
11. Closing the terminal, Ctrl-C or SIGTERM during a hint never loses my steps.
12. A name in my answer for a lemma's letter is never captured.
13. Following the hints always comes to an end: the proof is finished, or a hint has no step to suggest.

## Other rules
- The logic is classical, with identity, and a world has at least one thing in it.
- An equation or a ≠ is shown in brackets right after a quantifier, and so is a ≠ after ¬.
- A word that begins an equation is a term, even if it's spelled like a keyword, as in `not(x) = y`.
- =I and a match with an assumption settle unknowns, but neither turns an equation round.
- =E lists all its choices in one menu: by equation, then direction, then formula with the goal first, then place from left to right. Each shows its result and the unknowns that it would settle. If there's only one, it's made at once.
- =E changes the goal, or adds a changed copy of an assumption other than its equation. A term that holds a quantifier's variable is never a place.
- =E can replace a term in all its places in one formula. Those are the places that read the same before the match settles anything.
- ¬E and ⊥E work on any goal, and not only on ⊥.
- →E on an implication that ends in the goal leaves just its antecedent to prove.
- A proof may finish with an unknown unsettled, since any thing will do.
- The editor chooses arbitrary names, and never one that the proof has used. A name or an unknown's number that's been taken back may be given out again.
- Backspace takes back the selected line's step without asking, in a finished proof too. The line stays selected, and a message counts the steps that went, apart from `=`. One `u` undoes it. It's refused on an open goal, and takes back nothing in a menu or a question. Ctrl-H does the same, since some terminals send that.
- After Backspace, an unknown is unknown again if it was settled only by steps that went, or by `=` on a line that went. `=` on the selected line stays.
- The steps that stay keep their arbitrary names, the numbers of their unknowns, their subgoals and a lemma's function letters.
- A step that stays still settles the unknowns that it needs, even those that a step which went had settled. →E that left just the antecedent matches its consequent with the goal. =E keeps the term that its place is inside, and keeps its places alike. If that needs a term that's nested 1,000 deep, Backspace is refused.
- An unknown that was typed in a step that stays is still there, even if the step that made it went. It can use only the arbitrary names of the line where it was typed.
- Enter takes an assumption that's exactly the goal without asking. Otherwise a rule that fits several assumptions asks which.
- Typing a number in a menu chooses it at once. If a longer number there begins the same way, the menu waits for another digit or Enter.
- A letter with a different number of arguments is a different letter.
- A lemma that concludes A → B also proves B from A. Likewise ↔ works in both directions, and ∀ for any term. The student is asked for any letter that the goal doesn't decide.
- In the question for a lemma's letter, a variable gets primes until it differs from every name that the proof, in any branch, or an earlier answer uses. A saved answer keeps the variables that it was asked with, so one from before this rule keeps its meaning.
- A lemma's letter that's only applied to terms other than distinct variables, as in P(a), matches only another letter with as many arguments, or an equation if it has two.
- A lemma's = stands only for =. Its function letter stands for any function letter with as many arguments, and two of them may stand for the same one. An unknown in the goal doesn't decide a function letter, so the student is asked, after any predicate letters.
- In a step that was saved before function letters could stand for others, each still stands for itself.
- Lemmas that don't fit are listed last and marked, and choosing one says why not.
- A draft is saved in place, and becomes a lemma as soon as it's finished. A lemma is never replaced: a changed one is saved under another name. It can't be deleted while a saved proof uses it.
- Undo and redo never ask for a name. A draft that they finish is saved in place. If they leave a proof finished and unsaved, they say that `s` saves it.
- A proof isn't saved if a lemma that it uses has been deleted in another window, unless that name now has a lemma that reads the same.
- If another window deletes the proof that's open, `s` saves it again.
- A saved proof reopens with its steps ready to undo. Steps that were undone or taken back aren't saved, and the lemmas that only they used can be deleted.
- An exercise opens the saved proof of the same claim, if there is one.
- A signal or a closed terminal stops a hint or the making of =E's menu at once. Keys, including Ctrl-C, wait until it's done.
- After Ctrl-C or a signal, unsaved steps are kept as "NAME (recovered)". If that can't be saved, it's printed, with the lemmas that it uses as they were when they were used. If two of those share a name, the later one gets a prime.
- If the library's file is damaged or has a wrong step, the program says where, exits with 1 and leaves the file alone.
- A formula that's nested 1,000 deep is refused. There's no limit on the size of a term that unknowns build up.
- Hints keep to the proof that they found, whichever goal I ask at, unless they soon find a shorter one or its step can't be made yet. They give up after twice as many steps as it had. A step of my own, undo or Backspace starts a new search. So does reopening a proof, unless all its steps were the hints' own. To find that out, its first hint asks for those again, and takes longer.
- A hint never leads back to a goal higher in its branch that had the same assumptions. If that's the only way found, it says to undo.
- In a hint's world, = is true only of a thing and itself. If the failure depends on an equation, the hint says how many things there are.
- Hints use =E only on the goal, and say which choice of its menu to take. Where there's an equation, they go on to look for a shorter proof than the first.
- If the search gives up on a goal that its connectives alone make valid, the hints follow a proof from its truth table.
- Hints don't use lemmas. They give up after a fixed amount of search, and not after a fixed time. That's about a second on a small claim, but it grows with the depth of the terms and the number of assumptions, to ten seconds or far more. They look for countermodels of up to three things.
