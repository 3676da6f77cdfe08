# deduce

A full-screen editor for natural deduction proofs in classical first-order logic with identity. You work backward from a claim, one key for each rule. The proof grows as a tree, with the assumptions in scope beside it. Finished proofs become lemmas for later ones, and unfinished ones can be saved.

    stet build
    tmp/main                # keeps your proofs in ~/.local/share/deduce/library.json, or under $XDG_DATA_HOME
    tmp/main course.json    # or in a file of your choice

It opens on 29 exercises. Try "and commutes": press Down and Enter, then `i`, `A`, `a`, Enter, Enter, and Enter once more to save it as a lemma.

    ▸ P ∧ Q → Q ∧ P  by →I
    └ 1. P ∧ Q
      ⊢ Q ∧ P  by ∧E 1
      2. P
      3. Q
      ⊢ Q ∧ P  by ∧I
      ├ ⊢ Q  by 3
      └ ⊢ P  by 2

## Notation
Press `n` on the first screen to type a claim of your own. It's shown back to you as it was understood.

| Type | For |
|-|-|
| `~P`, `P & Q`, `P \| Q`, `P -> Q`, `P <-> Q` | the connectives, tightest first. They group to the right |
| `true`, `false` | ⊤ and ⊥ |
| `R(a, f(x))` | a predicate, which starts with a capital, and terms, which are in lower case |
| `f(a) = b`, `a != b` | an equation between any two terms, and its negation |
| `forall x. P(x) -> Q(x)` | a quantifier whose scope runs as far right as it can |
| `exists x P(x) -> Q` | one with no dot, which covers just `P(x)` |
| `P, P -> Q \|- Q` | premises and a conclusion |

`not`, `and`, `or` and the symbols `¬ ∧ ∨ → ↔ ∀ ∃ ⊤ ⊥ ≠ ⊢` work too.

## Keys
The rules that fit the selected goal are listed below the proof, and `k` explains every key.

| | ∧ | ∨ | → | ↔ | ¬ | ∀ | ∃ | ⊤ | ⊥ | = |
|-|-|-|-|-|-|-|-|-|-|-|
| Prove it | `a` | `l` `r` | `i` | `b` | `n` | `f` | `e` | `t` | | `d` |
| Use an assumption | `A` | `O` | `I` | `B` | `N` | `F` | `E` | | `X` | `D` |

- Enter closes a goal with an assumption, `c` argues by contradiction, and `h` proves a formula of your choice first.
- ∃I and ∀E leave their term unknown, as `?1`. A later match settles it everywhere, or `=` does so by hand.
- `d` closes an equation whose sides match. `D` puts one side of an equation in place of the other, in the goal or in a copy of another assumption, and lists the results to choose from. Nothing else turns an equation round.
- `L` uses a lemma, with any formulas for its predicate letters, any function letters for its own, and any terms for its constants. Its `=` stands only for `=`. If your proof has a constant `x`, you're asked about `Q(x')` and not `Q(x)`, so that your answer can name both.
- `?` suggests the next step of a proof that it has found, or shows a small world in which your goal is false. From the first step, the hints finish every valid claim that has no quantifier or equation, up to four letters and a dozen connectives, though that can take hundreds of steps. Beyond that they may give up. A hint usually comes at once, and a hard one in a second or two. With deep terms or dozens of assumptions it can take far longer, and keys wait until it's done. You can close the terminal meanwhile, and your steps are kept.
- Backspace takes back the step on the selected line, and the steps on the goals that it left. Every other step stays, whenever it was made, and `u` brings back those that went. An unknown that only they settled is unknown again, unless a step that stays relies on it. ↑ and ↓ select any line.
- Tab goes to the next open goal, `u` undoes, `U` redoes, `s` saves and `q` goes back.

There's no limit on the size of a term. Each unknown that's settled can double one, so a contrived claim of a few hundred characters can exhaust memory, and unsaved steps are then lost.

## What's proved
- **A proof that's called finished has a claim that's true in every finite world,** with `=` read as identity, and so does every lemma. A small checker, the kernel, goes over each proof when its last goal closes, and when it's loaded. It accepts exactly the proofs that follow the textbook rules in src/calculus.stet. That those rules are also sound in infinite worlds is taken on trust.
- **Substitution never captures.** Putting terms into a formula, or formulas and function letters into a lemma, keeps its meaning. The variables that are chosen for a question about a lemma's letter are none of the proof's constants or arbitrary names.
- **Replacing equals** puts the other side in just the places that the step names, and leaves every term apart from those as it was. It captures and frees no variable. At a single place, it's accepted exactly when the side can match the term there, and that term holds no quantifier's variable.
- **Assumptions stay in their branch,** finished or not. A goal has exactly the assumptions that were made on the way to it, a rule can use no other, and a step gives none to any goal but its own subgoals.
- **An arbitrary name never escapes.** It's new, it's in no goal outside its branch, and no unknown there can come to hold it, through an equation or otherwise. An unknown never holds a quantifier's variable either.
- **Unification** makes the two formulas the same, and what was settled stays settled. It's refused only if no terms that the unknowns may stand for would do, and it settles no more than it has to.
- **Every step follows its rule,** and still does however its unknowns are settled later. So the kernel accepts every proof whose last goal closes.
- **The rules on offer are exactly those that are accepted** at that goal: each whose formula has the right form, each assumption that unifies with the goal, and =I if the sides unify. Each use of =E on offer is accepted, and no single place is left out.
- **A lemma that's listed as fitting really concludes the goal,** and is accepted if it has no letters to ask you for. Every way of using it that the editor can match is listed. The editor doesn't find every match: a lemma that concludes `P(a)` "doesn't fit" the goal `R(b, c)`.
- **Undo** brings back exactly the version from before the step, with all its branches and unknowns, and redo reverses that. A refused step changes nothing. In a proof that you've reopened, the earlier versions are rebuilt from the file, which is only tested.
- **Taking back a step** removes that step and those on the goals that it left, however deep, and no other. Every other line keeps its place in the tree, and the rule, assumption or lemma that you chose for it. That its formulas stay the same is only tested. The claim is the same, the proof is unfinished, and the line is open and selected. One `u` undoes it. On an open goal it's refused, and changes nothing.
- Adding a proof to the library drops no lemma, and no draft but the one that it continues. Deleting one drops no other.

All of this is about your proof and library in memory, and not the screen or the file. It doesn't rule out a crash or a hang. Three things are checked on every call instead, and a failure stops the step and reports a bug: that a substituted term has no unbound variable, that each way of using a lemma follows from it, and that a step which stays after Backspace leaves as many goals as before.

## What's only tested
- That the claim which is proved is the one you typed and see: reading, printing, the screen and its keys. That includes which rule a key stands for, which choice a menu's number stands for, and that `h` and `=` use just what you typed.
- That =E's menu shows the result that you then get, and that it offers to replace a term in all its places at once.
- That the editor finds a lemma's match, within the limits in NOTES.md. That it asks for just the function letters which the goal doesn't decide, and that a lemma which fits works once you've given its letters. That the question shows those variables, that they avoid the names in your earlier answers, and that your answer is read with them.
- That Backspace is accepted on a line that has a step, and its count of the steps that went. That the lines which stay keep their formulas, arbitrary names, unknowns' numbers, a lemma's function letters and what you settled with `=`. Which unknowns are unknown again.
- The wording of refusals, and hints, including that a hint never calls a valid claim false. Following the hints finishes every exercise from its first step, and every valid claim within the limit above. After other steps they may give up. Following them comes to an end, whichever goals you ask at, because they keep to one proof. If you reopen a proof that has steps of your own, they choose one afresh.
- That saved work comes back as it was, including a library from the first build, and others with the kinds of move that came later.
- The file: several windows at once, a lemma that another window deletes, that `s` says "saved" only of what's in the file, crashes, and rescuing work after Ctrl-C, a signal or a closed terminal, even during a slow hint.
