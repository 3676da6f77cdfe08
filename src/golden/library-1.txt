lemma pair
  0: R(a, b) ⊢ ∃x ∃y R(x, y)
  1 from 0: ∃y R(a, y)
  2 from 1: R(a, b)
lemma pair used
  0: S(c, d) ⊢ ∃x ∃y S(x, y)
  1 from 0: S(c, d)
lemma rules
  0: P ↔ Q, ¬Q ∨ ⊥ ⊢ ¬P ∧ ⊤
  1 from 0: ¬P
  2 from 0: ⊤
  3 from 1: P ⊢ ⊥
  4 from 3: ¬Q ⊢ ⊥
  5 from 3: ⊥ ⊢ ⊥
  6 from 4: Q
  7 from 6: P → Q, Q → P ⊢ Q
  8 from 7: P
lemma split
  0: ∀x (P(x) ∧ Q(x)) ↔ ∀x P(x) ∧ ∀y Q(y)
  1 from 0: ∀x (P(x) ∧ Q(x)) ⊢ ∀x P(x) ∧ ∀y Q(y)
  2 from 0: ∀x P(x) ∧ ∀y Q(y) ⊢ ∀x (P(x) ∧ Q(x))
  3 from 1: ∀x P(x)
  4 from 1: ∀y Q(y)
  5 from 3 for any a: P(a)
  6 from 5: P(a) ∧ Q(a) ⊢ P(a)
  7 from 6: P(a), Q(a) ⊢ P(a)
  8 from 4 for any b: Q(b)
  9 from 8: P(b) ∧ Q(b) ⊢ Q(b)
  10 from 9: P(b), Q(b) ⊢ Q(b)
  11 from 2 for any c: P(c) ∧ Q(c)
  12 from 11: ∀x P(x), ∀y Q(y) ⊢ P(c) ∧ Q(c)
  13 from 12: P(c)
  14 from 12: Q(c)
  15 from 13: P(c) ⊢ P(c)
  16 from 14: Q(c) ⊢ Q(c)
draft readings
  0: ∀x (A(x) ∧ B) ↔ ∀x A(x) ∧ ∀y B
  1 from 0: ∀x (A(x) ∧ B) → ∀x A(x) ∧ ∀x B
  2 from 0: ∀x (A(x) ∧ B) → ∀x A(x) ∧ ∀x B ⊢ ∀x (A(x) ∧ B) ↔ ∀x A(x) ∧ ∀y B
  3 from 2: ∀x A(x) ∧ ∀x C(x) → ∀x (A(x) ∧ C(x))
  4 from 2: ∀x A(x) ∧ ∀x C(x) → ∀x (A(x) ∧ C(x)) ⊢ ∀x (A(x) ∧ B) ↔ ∀x A(x) ∧ ∀y B
  5 from 4: ∀x A(x) ∧ ∀x ¬B
  6 from 4: ∀x A(x) ∧ ∀x ¬B ⊢ ∀x (A(x) ∧ B) ↔ ∀x A(x) ∧ ∀y B
  7 from 5: ∀x (A(x) ∧ ¬B)  (open)
  8 from 6: ∀x (B ∧ A(x))
  9 from 6: ∀x (B ∧ A(x)) ⊢ ∀x (A(x) ∧ B) ↔ ∀x A(x) ∧ ∀y B
  10 from 8: ∀x B ∧ ∀y A(y)  (open)
  11 from 9: A(c) ∧ C(c)
  12 from 9: A(c) ∧ C(c) ⊢ ∀x (A(x) ∧ B) ↔ ∀x A(x) ∧ ∀y B
  13 from 11: ∀x A(x) ∧ ∀y C(y)  (open)
lemma letters
  0: T(d, c, b, a), R(b, e, a), Q → P, Q ⊢ P
  1 from 0: Q
draft letters used
  0: ∀x A(x)
  1 from 0 for any a: A(a)
  2 from 1: W(?4, ?3, ?2, ?1)  (open)
  3 from 1: V(?4, f(?1, a), ?3, a, ?2)  (open)
  4 from 1: ∃x U(x, b) → A(a)  (open)
  5 from 1: ∃x U(x, b)  (open)
draft names
  0: ∃x P(x, b) ⊢ ∀u ∀v ∀w ∀x ∀y T(u, v, w, x, y)
  1 from 0 for any a: ∀v ∀w ∀x ∀y T(a, v, w, x, y)
  2 from 1: Q(d)
  3 from 1: Q(d) ⊢ ∀v ∀w ∀x ∀y T(a, v, w, x, y)
  4 from 2 for any c: P(c, b) ⊢ Q(d)  (open)
  5 from 3 for any e: ∀w ∀x ∀y T(a, e, w, x, y)
  6 from 5 for any a1: ∀x ∀y T(a, e, a1, x, y)
  7 from 6 for any b1: ∀y T(a, e, a1, b1, y)
  8 from 7 for any c1: T(a, e, a1, b1, c1)  (open)
draft unknowns
  0: ∀x P(x), P(c) → Q ⊢ ∃x ∃y ((P(y) ∧ ¬R(x, y)) ∨ S)
  1 from 0: ∃y ((P(y) ∧ ¬R(?1, y)) ∨ S)
  2 from 1: P(g(?1)) ⊢ ∃y ((P(y) ∧ ¬R(?1, y)) ∨ S)
  3 from 2: (P(g(?1)) ∧ ¬R(?1, g(?1))) ∨ S
  4 from 3: P(g(?1)) ∧ ¬R(?1, g(?1))
  5 from 4: P(g(?1))
  6 from 4: ¬R(?1, g(?1))
  7 from 6: P(c)  (open)
  8 from 6: Q ⊢ ¬R(?1, g(?1))
  9 from 8: ¬¬R(?1, g(?1)) ⊢ ⊥  (open)
lemma have
  0: P(a) ⊢ ∃x P(x)
  1 from 0: P(a)
  2 from 1: P(a)
  3 from 1: P(a) ⊢ P(a)
draft notation
  0: ((¬P ∧ Q) ∨ R → (S → ⊤)) ↔ ⊥, (P ∧ Q) ∨ R, ∀x P(x) → Q(x), ∃x ∃y (R(x', y, 0) ∧ ⊤) ⊢ ¬P ∨ ((Q → ⊥) ↔ ∀z R)
  1 from 0: (Q → ⊥) ↔ ∀z R
  2 from 1: Q → ⊥ ⊢ ∀z R  (open)
  3 from 1: ∀z R ⊢ Q → ⊥
  4 from 3: Q ⊢ ⊥  (open)
