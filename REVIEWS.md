# Reviews
Bugs 1 to 4 below were fixed on 2027-01-07.

## 2027-01-06, at 726a88c
Two bugs, both to do with hints. I found none in Backspace, and no bad proof that was called finished.

### What I tried
- **Backspace:** the ticket's cases 1, 2 and 4 in the built program, and with undo, saving, reopening, a menu and a second window. In a test that isn't committed, I took back over 100,000 steps of random proofs with lemmas, =E, `h` and `=`. Each was accepted, left the other lines as they were, and replayed the same.
- **The file:** cut short, empty, someone else's JSON, a wrong step, a link, a missing folder, damaged while in use, one draft in two windows, and a lemma deleted in another window. Nothing was lost or overwritten.
- **Hints:** followed on 62 claims, most from textbooks, and timed on about 35 harder ones.
- **The screen:** windows down to 1 by 1, pasted lines, names that clash with variables, Ctrl-C and signals. test/large.py passes with `SIZE=600`.

### Bug 1: closing the terminal during a slow hint loses unsaved steps
- **Input:** this claim, which is 10 + 10 = 20:

      forall x p(x, 0) = x, forall x y p(x, s(y)) = s(p(x, y)) |- p(s(s(s(s(s(s(s(s(s(s(0)))))))))), s(s(s(s(s(s(s(s(s(s(0))))))))))) = s(s(s(s(s(s(s(s(s(s(s(s(s(s(s(s(s(s(s(s(0))))))))))))))))))))

  Press `F`, `2` and `?`. Half a second later, while the program seems frozen, close the terminal or send SIGTERM.
- **Right answer:** the step is kept as "proof (recovered)". NOTES.md says "After Ctrl-C or a signal, unsaved steps are kept", or else printed.
- **What it did:** it ended 5.6 s later, with nothing saved and no proof printed, in three tries of three. After SIGTERM it said "stopped: the grace period after a signal ran out". Without the `?`, or with a hint that ends sooner, the step is kept. Ctrl-C keeps it too, once the hint ends.
- **How likely it is:** NOTES.md says that a hint takes about a second unless there are dozens of assumptions. With just these two, it took 5 s on 4 + 4, 9 s on 10 + 10 and 27 s on 20 + 20. With 40 ∃ premises it took 12 s, and the steps were lost in the same way. A faster machine may need the larger sum.

### Bug 2: following the hints goes round for ever on a textbook claim
- **Input:** this claim. Press `?`, do what it says, and repeat.

      forall x y. R(x, y) -> R(y, x), forall x y z. R(x, y) & R(y, z) -> R(x, z), R(a, b), R(c, b) |- R(a, c)

- **Right answer:** the hints finish the proof, which takes 12 steps, or say that they give up. README.md says that `?` "suggests the next step of a proof that it has found".
- **What it did:** the sixth hint matches `R(?1, ?2)` with 4, `R(c, b)`, where that proof needs 3. From the seventh on, they repeat ∀E 1, ∀E, →E and Enter, and get `R(b, c)` and `R(c, b)` from each other in turn. The goal stays `R(b, ?3)`. I stopped after 150 hints, with over 110 assumptions in scope and no warning.
- **Another input,** which an earlier closing note reported, still repeats after 100 hints:

      exists x P(x), forall x y. P(x) & P(y) -> R(x, y), forall x y. R(x, y) -> P(x) |- exists x forall y. P(y) <-> R(y, x)

### For the owner to decide
README.md or NOTES.md names each of these gaps, and each could hurt a student.
- **Backspace can leave a wrong choice in force, and doesn't say so.** This is the open question in NOTES.md. On `P(a), P(b), R -> Q(a), Q(b) |- exists x. P(x) & Q(x)`, press `e`, `a`, Enter, `1` and `I`, and then Backspace on the line `P(a)`. It says "Took back 1 step", but the goal is still `P(a)`, so `P(b)` can't close it. Nothing points to the →E that holds it there. =E inside a settled term does the same.
- **Some lemmas don't fit their plainest uses.** `forall x P(x) |- P(a)` "doesn't fit" the goal `R(b, c)`, and `a = b, P(a) |- P(b)` doesn't fit `Q(b) & R(b)`. NOTES.md has the rule, but README.md says "any formulas for its predicate letters", and the refusal, "P(?1) isn't R(b, c)", reads as if the student's logic were wrong.
- **Huge terms still lose work.** Take `exists x0 … x24. g(x1, …, x24) = g(f(x0, x0), …, f(x23, x23))`, 436 characters when written out, and press `e` 25 times. The program stops answering before `d` is even pressed, and had passed 5 GB when I killed it after 15 s. With 20 in place of 24, it finishes in 2 GB. It takes a contrived claim.

## 2027-01-06, at f28949e
A second look at the same code, where the first review didn't go. Two more bugs, both seen in the built program. Neither loses work or has a bad proof called finished.

### What I tried
- **Hints on easy claims:** followed on 10,000 random propositional claims and 2,000 with quantifiers, in a test that isn't committed, and on 15 short ones in the built program. None led into a dead end.
- **Typed answers and saving:** 30,000 random commands through the screens, with lemmas, their questions, `h`, `=`, undo and Backspace. Nothing panicked, and all 126 saves reopened the same.
- **Saved work:** saving over a draft and getting it back with redo, proving a lemma again from itself, a write that fails part way, SIGQUIT, odd FILE arguments, XDG_DATA_HOME and linked folders. Names with control characters, wide letters or 300 characters.
- **The screen:** 40 assumptions, unusual key codes, a formula that's 996 deep, and 300 nested quantifiers. An =E menu of 14,000 choices opens in 5 s.

### Bug 3: hints find no proof of a beginner's four-step claim
- **Input:** `P, P -> Q |- Q | R`, and then `?`.
- **Right answer:** a first step, such as →E. `I`, Enter, `l` and Enter finish the proof. NOTES.md lets hints give up "after a fixed amount of search, which usually takes about a second", and they do find the 11 steps of `P -> Q |- ~P | Q`.
- **What it did:** it said at once, "No short proof was found. A lemma may help, or having a formula first." Neither is needed, so a stuck beginner is sent the wrong way.
- **How likely it is:** it said the same of 389 of the 4,295 valid random propositional claims, or 9%, and of each of these:

      P -> Q, R -> S, P | R |- Q | S
      P -> Q |- P -> Q | R
      P -> Q, ~(P & Q) |- ~P
      P, P -> Q, Q | R -> S |- S
      P(a), P(a) -> Q(a) |- exists x Q(x)

### Bug 4: a constant called x is captured in the answer for a lemma's letter
- **Input:** prove `forall x. P(x) & Q(x) |- forall x P(x)` with `f`, `F`, `A` and Enter, and save it. Start `forall y. R(x, y) & S(x, y) |- forall y R(x, y)`, and press `L`. The menu says "leaves ∀x' (R(x, x') ∧ [Q](x')), once you've chosen Q". Choose it, and answer `S(x, x')`.
- **Right answer:** some answer leaves `∀x' (R(x, x') ∧ S(x, x'))`, which is assumption 1. README.md allows "any formulas for its predicate letters", and rule 3 of NOTES.md says that putting in a formula never captures a variable. With `c` for the claim's `x`, the answer `S(c, x)` and Enter finish the proof.
- **What it did:** it left `∀x'' (R(x, x'') ∧ S(x'', x'))`, which can't be proved. The question is "What does Q(x) stand for", and every `x` in the answer becomes the quantifier's variable, so the claim's own `x` can't be typed. `S(x, y)`, `S(x, x)` and `S(x', x)` are accepted too, and none matches. `u` takes the step back.

### Another input for bug 2
Its other two have two-place relations, and ∀ premises. This one has neither, and the hints were still going after 120:

    Q(a) | Q(a), exists x0 (Q(x0) | P(x0)) |- ((P(a) & P(a)) | (Q(a) <-> P(a))) | ((P(a) <-> Q(a)) <-> forall x0 P(x0))

### For the owner to decide
- **The end of a long goal can't be read.** On 80 by 24, with ten premises above it, a goal gets nine rows, or about 400 characters. The rest is cut off with no mark, and ↓, PgDn and End don't show it.
- **After Ctrl-C, an exercise can look as if its work were lost.** On "and commutes", press `i`, `A` and `a`, save, press `u` three times, and then Ctrl-C. The exercise now opens "and commutes (recovered)", which has no steps. The three saved steps are still there, under Unfinished.
