lemma both
  0: ∀x (P(x) ∧ Q(x)) ⊢ ∀x P(x)
  1 from 0 for any a: P(a)
  2 from 1: P(a) ∧ Q(a) ⊢ P(a)
  3 from 2: P(a), Q(a) ⊢ P(a)
draft primed
  0: ∀y (R(x, y) ∧ S(x, y)) ⊢ ∀y R(x, y)
  1 from 0: ∀x' (R(x, x') ∧ S(x, x'))  (open)
