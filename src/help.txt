To prove the goal                      To use an assumption
a ∧I  A ∧ B  prove A, and prove B      A ∧E  A ∧ B  assume A and B
l ∨I  A ∨ B  prove A (r: prove B)      O ∨E  A ∨ B  argue by cases
i →I  A → B  assume A, prove B         I →E  A → B  prove A, then assume B
b ↔I  A ↔ B  prove each from the other B ↔E  A ↔ B  assume A → B and B → A
n ¬I  ¬A     assume A, prove ⊥         N ¬E  ¬A     prove A, for any goal
f ∀I  ∀x A   prove A for a new name    F ∀E  ∀x A   assume A for an unknown
e ∃I  ∃x A   prove A for an unknown    E ∃E  ∃x A   assume A for a new name
t ⊤I  ⊤      nothing is left           X ⊥E  ⊥      closes any goal
d =I  t = t  match the two sides       D =E  s = t  replace equals by equals
c RAA A      assume ¬A, prove ⊥        Enter        closes a goal it matches

L  use a lemma, with any formulas in place of its letters
h  have: prove a formula of your choice, and then assume it
=  settle an unknown yourself, as in ?1 = f(a)
Tab or →  next open goal               ↑ ↓        any line of the proof
Shift-Tab or ←  the one before         PgUp PgDn  scroll the assumptions
u  undo    U  redo    ?  hint    s  save    q  back to the lists
Backspace  take back the selected line's step, and those on the goals it left
An unknown such as ?1 is a term that a later match settles, everywhere at
once. It can't use an arbitrary name made after it, so use f and E first.
