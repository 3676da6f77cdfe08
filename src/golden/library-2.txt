lemma something
  0: ∃x (x = f(a))
  1 from 0: f(a) = f(a)
draft equals
  0: ∀x (f(x) = x), a ≠ b → R(f(a), g(f(a))) ⊢ ∃y R(y, a)
  1 from 0: f(a) = a ⊢ ∃y R(y, a)
  2 from 1: a ≠ b → R(a, g(a)) ⊢ ∃y R(y, a)
  3 from 2: ∃y R(y, f(a))  (open)
lemma total
  0: ∀x R(x, f(x)) ⊢ ∀x ∃y R(x, y)
  1 from 0 for any a: ∃y R(a, y)
  2 from 1: R(a, f(a)) ⊢ ∃y R(a, y)
  3 from 2: R(a, f(a))
lemma image
  0: ∀x P(x) ⊢ P(f(a))
  1 from 0: P(f(a)) ⊢ P(f(a))
draft total used before
  0: ∀x ∃y S(x, y)
  1 from 0: ∀x S(x, f(x))  (open)
draft image used before
  0: ∃x ∃y (Q(x) ∧ Q(y))
  1 from 0: ∃y (Q(?1) ∧ Q(y))
  2 from 1: Q(?1) ∧ Q(f(?3))
  3 from 2: Q(?1)  (open)
  4 from 2: Q(f(?3))
  5 from 4: ∀x Q(x)  (open)
draft other functions
  0: Q(h(c)) ∧ ∀x ∃y S(x, y)
  1 from 0: Q(h(c))
  2 from 0: ∀x ∃y S(x, y)
  3 from 1: ∀x Q(x)  (open)
  4 from 2: ∀x S(x, g(x))  (open)
