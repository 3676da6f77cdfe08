# Notes

## Open questions
- SPEC.md doesn't say which first-order logic. This is the classical one, without equality, about a world that has at least one thing in it.
- SPEC.md doesn't say how general a lemma is. Here its predicate letters stand for any formulas, and its constants for any terms. Its function letters stand only for themselves.

## Rules that must always hold
1. A proof that's called finished really proves my claim.
2. I can use an assumption only in the branch that made it.
3. Putting a term or a formula into another never captures a variable.
4. A name that was introduced as arbitrary never leaves its branch, even through an unknown that's settled later.
5. Every rule and lemma that I'm offered works when I choose it. One that's refused tells me what didn't match, and changes nothing.
6. Undo puts back everything that the step changed, in every branch.
7. What I've saved comes back as I left it, and is never overwritten by other work.
