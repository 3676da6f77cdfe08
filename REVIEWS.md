# Reviews

## 2027-01-06, at 726a88c
Two bugs, both to do with hints. I found none in Backspace, and no bad proof that was called finished.

### What I tried
- **Backspace:** the ticket's cases 1, 2 and 4 in the built program, and with undo, saving, reopening, a menu and a second window. In a test that isn't committed, I took back over 100,000 steps of random proofs with lemmas, =E, `h` and `=`. Each was accepted, left the other lines as they were, and replayed the same.
- **The file:** cut short, empty, someone else's JSON, a wrong step, a link, a missing folder, damaged while in use, one draft in two windows, and a lemma deleted in another window. Nothing was lost or overwritten.
- **Hints:** followed on 62 claims, most from textbooks, and timed on about 35 harder ones.
- **The screen:** windows down to 1 by 1, pasted lines, names that clash with variables, Ctrl-C and signals. test/large.py passes with `SIZE=600`.

### Bug 1: closing the terminal during a slow hint loses unsaved steps
- **Input:** this claim, which is 10 + 10 = 20:

      forall x p(x, 0) = x, forall x y p(x, s(y)) = s(p(x, y)) |- p(s(s(s(s(s(s(s(s(s(s(0)))))))))), s(s(s(s(s(s(s(s(s(s(0))))))))))) = s(s(s(s(s(s(s(s(s(s(s(s(s(s(s(s(s(s(s(s(0))))))))))))))))))))

  Press `F`, `2` and `?`. Half a second later, while the program seems frozen, close the terminal or send SIGTERM.
- **Right answer:** the step is kept as "proof (recovered)". NOTES.md says "After Ctrl-C or a signal, unsaved steps are kept", or else printed.
- **What it did:** it ended 5.6 s later, with nothing saved and no proof printed, in three tries of three. After SIGTERM it said "stopped: the grace period after a signal ran out". Without the `?`, or with a hint that ends sooner, the step is kept. Ctrl-C keeps it too, once the hint ends.
- **How likely it is:** NOTES.md says that a hint takes about a second unless there are dozens of assumptions. With just these two, it took 5 s on 4 + 4, 9 s on 10 + 10 and 27 s on 20 + 20. With 40 ∃ premises it took 12 s, and the steps were lost in the same way. A faster machine may need the larger sum.

### Bug 2: following the hints goes round for ever on a textbook claim
- **Input:** this claim. Press `?`, do what it says, and repeat.

      forall x y. R(x, y) -> R(y, x), forall x y z. R(x, y) & R(y, z) -> R(x, z), R(a, b), R(c, b) |- R(a, c)

- **Right answer:** the hints finish the proof, which takes 12 steps, or say that they give up. README.md says that `?` "suggests the next step of a proof that it has found".
- **What it did:** the sixth hint matches `R(?1, ?2)` with 4, `R(c, b)`, where that proof needs 3. From the seventh on, they repeat ∀E 1, ∀E, →E and Enter, and get `R(b, c)` and `R(c, b)` from each other in turn. The goal stays `R(b, ?3)`. I stopped after 150 hints, with over 110 assumptions in scope and no warning.
- **Another input,** which an earlier closing note reported, still repeats after 100 hints:

      exists x P(x), forall x y. P(x) & P(y) -> R(x, y), forall x y. R(x, y) -> P(x) |- exists x forall y. P(y) <-> R(y, x)

### For the owner to decide
README.md or NOTES.md names each of these gaps, and each could hurt a student.
- **Backspace can leave a wrong choice in force, and doesn't say so.** This is the open question in NOTES.md. On `P(a), P(b), R -> Q(a), Q(b) |- exists x. P(x) & Q(x)`, press `e`, `a`, Enter, `1` and `I`, and then Backspace on the line `P(a)`. It says "Took back 1 step", but the goal is still `P(a)`, so `P(b)` can't close it. Nothing points to the →E that holds it there. =E inside a settled term does the same.
- **Some lemmas don't fit their plainest uses.** `forall x P(x) |- P(a)` "doesn't fit" the goal `R(b, c)`, and `a = b, P(a) |- P(b)` doesn't fit `Q(b) & R(b)`. NOTES.md has the rule, but README.md says "any formulas for its predicate letters", and the refusal, "P(?1) isn't R(b, c)", reads as if the student's logic were wrong.
- **Huge terms still lose work.** Take `exists x0 … x24. g(x1, …, x24) = g(f(x0, x0), …, f(x23, x23))`, 436 characters when written out, and press `e` 25 times. The program stops answering before `d` is even pressed, and had passed 5 GB when I killed it after 15 s. With 20 in place of 24, it finishes in 2 GB. It takes a contrived claim.
