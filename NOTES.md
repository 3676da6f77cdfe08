# Notes

## Open questions
- SPEC.md doesn't say which first-order logic. This is the classical one, without equality, about a world that has at least one thing in it.
- SPEC.md doesn't say how general a lemma is. Here its predicate letters stand for any formulas, and its constants for any terms. Its function letters stand only for themselves.
- SPEC.md sets no limit on the size of a term, and there's none. Each unknown that's settled can double a term, so a contrived claim of 600 characters takes gigabytes, the editor stops answering, and unsaved steps are lost. Should a step that builds a huge term be refused? Some right proofs would then be refused too, even saved ones.

## Rules that must always hold
1. A proof that's called finished really proves my claim.
2. I can use an assumption only in the branch that made it.
3. Putting a term or a formula into another never captures a variable.
4. A name that was introduced as arbitrary never leaves its branch, even through an unknown that's settled later.
5. Every rule and lemma that I'm offered works when I choose it. One that's refused tells me what didn't match, and changes nothing.
6. Undo puts back everything that the step changed, in every branch.
7. What I've saved comes back as I left it, and is never overwritten by other work.

## Other rules
- ¬E and ⊥E work on any goal, and not only on ⊥.
- →E on an implication that ends in the goal leaves just its antecedent to prove.
- A proof may finish with an unknown unsettled, since any thing will do.
- The editor chooses arbitrary names, and never one that the proof has used.
- Enter takes an assumption that's exactly the goal without asking. Otherwise a rule that fits several assumptions asks which.
- Typing a number in a menu chooses it at once. If a longer number there begins the same way, the menu waits for another digit or Enter.
- A letter with a different number of arguments is a different letter.
- A lemma that concludes A → B also proves B from A. Likewise ↔ works in both directions, and ∀ for any term. The student is asked for any letter that the goal doesn't decide.
- A lemma's letter that's only applied to terms other than distinct variables, as in P(a), matches only another letter with as many arguments.
- Lemmas that don't fit are listed last and marked, and choosing one says why not.
- A draft is saved in place, and becomes a lemma as soon as it's finished. A lemma is never replaced: a changed one is saved under another name. It can't be deleted while a saved proof uses it.
- A proof isn't saved if a lemma that it uses has been deleted in another window, unless that name now has a lemma that reads the same.
- If another window deletes the proof that's open, `s` saves it again.
- A saved proof reopens with its steps ready to undo. Steps that were undone aren't saved.
- An exercise opens the saved proof of the same claim, if there is one.
- After Ctrl-C or a signal, unsaved steps are kept as "NAME (recovered)". If that can't be saved, it's printed, with the lemmas that it uses as they were when they were used. If two of those share a name, the later one gets a prime.
- If the library's file is damaged or has a wrong step, the program says where, exits with 1 and leaves the file alone.
- A formula that's nested 1,000 deep is refused.
- A hint never leads back to a goal higher in its branch that had the same assumptions. If that's the only way found, it says to undo.
- Hints don't use lemmas. They give up after a fixed amount of search, which usually takes about a second but takes longer with dozens of assumptions. They look for countermodels of up to three things.
