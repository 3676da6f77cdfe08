# deduce

deduce is a full-screen terminal editor in which logic students write natural deduction proofs. Its logic is classical first-order logic with identity. You work backward from a claim, and press one key for each rule. The proof grows as a tree, with the assumptions that you may use beside it. A finished proof becomes a lemma for later ones.

    stet build
    tmp/main                # keeps your proofs in ~/.local/share/deduce/library.json, or under $XDG_DATA_HOME
    tmp/main course.json    # or in a file of your choice

## Your first proof
The program opens on a list of 29 exercises. These steps prove the second one, P ∧ Q → Q ∧ P.

1. Press ↓ and then Enter to open "and commutes".
2. Press `i` to assume P ∧ Q. Your goal is now Q ∧ P.
3. Press `A` to take that assumption apart into P and Q.
4. Press `a` to split the goal into Q and P.
5. Press Enter twice to close each of those goals with its assumption.

The screen now shows the finished proof:

    ▸ P ∧ Q → Q ∧ P  by →I
    └ 1. P ∧ Q
      ⊢ Q ∧ P  by ∧E 1
      2. P
      3. Q
      ⊢ Q ∧ P  by ∧I
      ├ ⊢ Q  by 3
      └ ⊢ P  by 2

It also asks you to name your new lemma. Press Enter to save it as "and commutes". Then `q` goes back to the list, where the exercise has a tick, and another `q` quits.

## Saving your work
Press `s` to save a proof before it's finished. You're asked for a name the first time, and after that the draft is saved in place. It becomes a lemma as soon as you finish it.

On the first screen, ← and → switch between the lists Exercises, Unfinished and Lemmas. Enter opens the selected proof, and `d` deletes it. An exercise opens your saved proof of the same claim, if there is one.

If you press Ctrl-C or close the terminal, your unsaved steps are kept under the name "NAME (recovered)".

## Notation
Press `n` on the first screen to type a claim of your own. It's shown back to you as it was understood.

| Type | For |
|-|-|
| `~P`, `P & Q`, `P \| Q`, `P -> Q`, `P <-> Q` | the connectives, tightest first. They group to the right |
| `true`, `false` | ⊤ and ⊥ |
| `R(a, f(x))` | a predicate, which starts with a capital, and terms, which are in lower case |
| `f(a) = b`, `a != b` | an equation between any two terms, and its negation |
| `forall x. P(x) -> Q(x)` | a quantifier whose scope runs as far right as it can |
| `exists x P(x) -> Q` | one with no dot, which covers just `P(x)` |
| `P, P -> Q \|- Q` | premises and a conclusion |

`not`, `and`, `or` and the symbols `¬ ∧ ∨ → ↔ ∀ ∃ ⊤ ⊥ ≠ ⊢` work too.

## Keys
The rules that fit the selected goal are listed below the proof, and `k` explains every key.

| | ∧ | ∨ | → | ↔ | ¬ | ∀ | ∃ | ⊤ | ⊥ | = |
|-|-|-|-|-|-|-|-|-|-|-|
| Prove it | `a` | `l` `r` | `i` | `b` | `n` | `f` | `e` | `t` | | `d` |
| Use an assumption | `A` | `O` | `I` | `B` | `N` | `F` | `E` | | `X` | `D` |

- Enter closes a goal with an assumption, `c` argues by contradiction, and `h` proves a formula of your choice first.
- ∃I and ∀E leave their term unknown, as `?1`. A later match settles it everywhere, or you can press `=` to settle it by hand.
- `d` closes an equation whose sides match, and settles unknowns as any match does.
- `D` puts one side of an equation in place of the other, in the goal or in a copy of another assumption. It lists the results for you to choose from. Nothing else turns an equation round.
- Tab goes to the next open goal, and ↑ and ↓ select any line.
- `u` undoes, `U` redoes, `s` saves and `q` goes back.

### Lemmas
Press `L` to use a lemma. Its predicate letters stand for formulas, its function letters for other function letters, and its constants for terms. Its `=` stands only for `=`.

You're asked for any letter that the goal doesn't decide. If your proof has a constant `x`, the question is about `Q(x')` and not `Q(x)`, so that your answer can name both.

### Hints
Press `?` for a hint. It suggests the next step of a proof that the editor has found, and says which key to press. If your goal can't be proved, it may show you a small world in which the goal is false.

### Taking back a step
Select a line and press Backspace to take back its step. The steps on the goals that it left go with it. Every other step stays, even one that you made later. Press `u` to bring back the steps that went.

If only those steps settled an unknown, it's unknown again, unless a step that stays relies on it.

## Limits
**Typing and reading**
- A variable outside its quantifier's scope is read as a constant, with no warning. So the last `x` in `forall x P(x) -> Q(x)` is a constant.
- `Fx` is read as one letter, also with no warning. Write `F(x)`.
- A goal that's too long for the window is cut off with no mark.
- A formula that's nested 1,000 deep is refused. So is Backspace, if a step that stays would need a term that deep.
- There's no limit on the size of a term that unknowns build up. Each one that's settled can double a term, so a contrived claim of a few hundred characters can exhaust memory. Unsaved steps are then lost.

**Lemmas, Backspace and saving**
- A lemma's letter can't always stand for any formula. If it's only applied to terms other than distinct variables, it matches just another letter with as many arguments, or an equation if it has two. So a lemma that concludes `P(a)` doesn't fit the goal `R(b, c)`.
- Backspace doesn't say when a step that stays keeps an unknown settled. Take that step back too, if you want the unknown free.
- After Ctrl-C, an exercise opens its "(recovered)" copy, even if the saved draft has more steps. That draft is still under Unfinished.

**Hints**
- If you follow them from the first step, the hints finish every exercise. They also finish every valid claim that has no quantifier or equation, up to four letters and a dozen connectives, though that can take hundreds of steps. On other claims, or after steps of your own, they may give up.
- Hints don't use lemmas, and the worlds that they show have at most three things.
- Hints give up after a fixed amount of search, and not after a fixed time. Most come at once, and a hard one in a second or two. With deep terms or dozens of assumptions, one can take ten seconds or far more.
- Keys, including Ctrl-C, wait until a hint or the menu of `D` is ready. You can close the terminal meanwhile, and your steps are kept.
- If you reopen a proof that has steps of your own, the hints choose a proof afresh. It may not be the one that they were following.

## What's proved
The Stet compiler proves these statements about the program, for every input.

- **A proof that's called finished has a claim that's true in every finite world,** with `=` read as identity, and so does every lemma. A small checker, the kernel, goes over each proof when its last goal closes, and when it's loaded. It accepts exactly the proofs that follow the textbook rules in src/calculus.stet.
- **Substitution never captures.** Putting terms into a formula, or formulas and function letters into a lemma, keeps its meaning. The variables that are chosen for a question about a lemma's letter are none of the proof's constants or arbitrary names.
- **Replacing equals** puts the other side in just the places that the step names, and leaves every term apart from those as it was. It captures and frees no variable. At a single place, it's accepted exactly when the side can match the term there, and that term holds no quantifier's variable.
- **Assumptions stay in their branch,** finished or not. A goal has exactly the assumptions that were made on the way to it, a rule can use no other, and a step gives none to any goal but its own subgoals.
- **An arbitrary name never escapes.** It's new, it's in no goal outside its branch, and no unknown there can come to hold it, through an equation or otherwise. An unknown never holds a quantifier's variable either.
- **Unification** makes the two formulas the same, and what was settled stays settled. It's refused only if no terms that the unknowns may stand for would do, and it settles no more than it has to.
- **Every step follows its rule,** and still does however its unknowns are settled later. So the kernel accepts every proof whose last goal closes.
- **The rules on offer are exactly those that are accepted** at that goal: each whose formula has the right form, each assumption that unifies with the goal, and =I if the sides unify. Each use of =E on offer is accepted, and no single place is left out.
- **A lemma that's listed as fitting really concludes the goal,** and is accepted if it has no letters to ask you for. Every way of using it that the editor can match is listed.
- **Undo** brings back exactly the version from before the step, with all its branches and unknowns, and redo reverses that. A refused step changes nothing.
- **Taking back a step** removes that step and those on the goals that it left, however deep, and no other. Every other line keeps its place in the tree, and the rule, assumption or lemma that you chose for it. The claim is the same, the proof is unfinished, and the line is open and selected. One `u` undoes it. On an open goal it's refused, and changes nothing.
- **Adding a proof to the library** drops no lemma, and no draft but the one that it continues. Deleting one drops no other.

All of this is about your proof and library in memory, and not the screen or the file. It doesn't rule out a crash or a hang. That the textbook rules are also sound in infinite worlds is taken on trust.

## What's only tested
- **The screen and its keys.** Tests check that the claim which is proved is the one that you typed and see. They check which rule each key stands for, which choice a menu's number stands for, and that `h` and `=` use just what you typed. They also check the wording of refusals and hints.
- **Replacing equals.** Tests check that the menu shows the result that you then get, and that it offers to replace a term in all its places at once.
- **Lemmas.** Tests check that the editor finds a lemma's match, within the limits above, and that a lemma which fits works once you've given its letters. They check that you're asked for just the function letters which the goal doesn't decide. They also check that a question shows the variables that were chosen for it, that those avoid the names in your earlier answers, and that your answer is read with them.
- **Backspace.** Tests check that it's accepted on a line that has a step, that it counts the steps that went, and which unknowns are unknown again. They check that the lines which stay keep their formulas, their arbitrary names, their unknowns' numbers, a lemma's function letters and what you settled with `=`.
- **Hints.** Tests check that a hint never calls a valid claim false, and that the hints finish the claims described above. They also check that following the hints comes to an end, whichever goals you ask at.
- **Saved work.** Tests check that a proof comes back as it was, with its steps ready to undo. That includes a library from the first build, and others with the kinds of move that came later.
- **The file.** Tests check that `s` says "saved" only of what's in the file. They cover crashes, several windows at once, and a lemma that another window deletes. They also check that work is rescued after Ctrl-C, a signal or a closed terminal, even during a slow hint.

Three more things aren't proved, but are checked on every call. A substituted term has no unbound variable, each way of using a lemma follows from that lemma, and a step that stays after Backspace leaves as many goals as before. If one of those checks fails, the editor stops the step and reports a bug.
