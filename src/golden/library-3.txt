draft gaps
  0: ∀x ∃y P(x, y) ∧ ∀x ∃y Q(x, y)
  1 from 0: ∀x ∃y P(x, y)  (open)
  2 from 0: ∀x ∃y Q(x, y)
  3 from 2 for any b: ∃y Q(b, y)
  4 from 3: Q(b, ?2)  (open)
draft typed
  0: P(c) ⊢ ∀y (P(y) → ∃x P(x)) ∧ Q
  1 from 0: ∀y (P(y) → ∃x P(x))
  2 from 0: Q
  3 from 1 for any a: P(a) → ∃x P(x)
  4 from 3: P(a) ⊢ ∃x P(x)
  5 from 4: P(?1)  (open)
  6 from 2: R(?1)  (open)
  7 from 2: R(?1) ⊢ Q  (open)
draft relied
  0: P(f(a)), a = b, R → Q(f(b)) ⊢ ∃x (P(x) ∧ Q(x))
  1 from 0: P(f(a)) ∧ Q(f(a))
  2 from 1: P(f(a))  (open)
  3 from 1: Q(f(a))
  4 from 3: Q(f(b))
  5 from 4: R  (open)
