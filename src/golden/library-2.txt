lemma something
  0: ∃x (x = f(a))
  1 from 0: f(a) = f(a)
draft equals
  0: ∀x (f(x) = x), a ≠ b → R(f(a), g(f(a))) ⊢ ∃y R(y, a)
  1 from 0: f(a) = a ⊢ ∃y R(y, a)
  2 from 1: a ≠ b → R(a, g(a)) ⊢ ∃y R(y, a)
  3 from 2: ∃y R(y, f(a))  (open)
