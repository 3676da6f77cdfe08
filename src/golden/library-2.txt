lemma something
  0: ∃x (x = f(a))
  1 from 0: f(a) = f(a)
