{"proofs": [
  {"name": "pair", "source": "R(a,b) |- exists x y R(x,y)", "steps": [
    {"goal": 0, "move": {"on_goal": "exists_intro"}},
    {"goal": 1, "move": {"on_goal": "exists_intro"}},
    {"goal": 2, "move": {"on_assumption": ["assumption", 0]}}
  ]},
  {"name": "pair used", "source": "S(c,d) |- exists x y S(x,y)", "steps": [
    {"goal": 0, "move": {"lemma": ["pair", 0, []]}},
    {"goal": 1, "move": {"settle": "?1 = c"}},
    {"goal": 1, "move": {"on_assumption": ["assumption", 0]}}
  ]},
  {"name": "rules", "source": "P <-> Q, ~Q | false |- ~P & true", "steps": [
    {"goal": 0, "move": {"on_goal": "and_intro"}},
    {"goal": 1, "move": {"on_goal": "not_intro"}},
    {"goal": 3, "move": {"on_assumption": ["or_elim", 1]}},
    {"goal": 4, "move": {"on_assumption": ["not_elim", 3]}},
    {"goal": 6, "move": {"on_assumption": ["iff_elim", 0]}},
    {"goal": 7, "move": {"on_assumption": ["implies_elim", 4]}},
    {"goal": 8, "move": {"on_assumption": ["assumption", 2]}},
    {"goal": 5, "move": {"on_assumption": ["false_elim", 3]}},
    {"goal": 2, "move": {"on_goal": "true_intro"}}
  ]},
  {"name": "split", "source": "(forall x. P(x) & Q(x)) <-> forall x P(x) & forall y Q(y)", "steps": [
    {"goal": 0, "move": {"on_goal": "iff_intro"}},
    {"goal": 1, "move": {"on_goal": "and_intro"}},
    {"goal": 3, "move": {"on_goal": "forall_intro"}},
    {"goal": 5, "move": {"on_assumption": ["forall_elim", 0]}},
    {"goal": 6, "move": {"on_assumption": ["and_elim", 1]}},
    {"goal": 7, "move": {"on_assumption": ["assumption", 2]}},
    {"goal": 4, "move": {"on_goal": "forall_intro"}},
    {"goal": 8, "move": {"on_assumption": ["forall_elim", 0]}},
    {"goal": 9, "move": {"on_assumption": ["and_elim", 1]}},
    {"goal": 10, "move": {"on_assumption": ["assumption", 3]}},
    {"goal": 2, "move": {"on_goal": "forall_intro"}},
    {"goal": 11, "move": {"on_assumption": ["and_elim", 0]}},
    {"goal": 12, "move": {"on_goal": "and_intro"}},
    {"goal": 13, "move": {"on_assumption": ["forall_elim", 1]}},
    {"goal": 15, "move": {"on_assumption": ["assumption", 3]}},
    {"goal": 14, "move": {"on_assumption": ["forall_elim", 2]}},
    {"goal": 16, "move": {"on_assumption": ["assumption", 3]}}
  ]},
  {"name": "readings", "source": "(forall x. A(x) & B) <-> forall x A(x) & forall y B", "steps": [
    {"goal": 0, "move": {"have": "(forall x. A(x) & B) -> forall x A(x) & forall x B"}},
    {"goal": 1, "move": {"lemma": ["split", 1, []]}},
    {"goal": 2, "move": {"have": "forall x A(x) & forall x C(x) -> forall x. A(x) & C(x)"}},
    {"goal": 3, "move": {"lemma": ["split", 3, []]}},
    {"goal": 4, "move": {"have": "forall x A(x) & forall x ~B"}},
    {"goal": 5, "move": {"lemma": ["split", 2, []]}},
    {"goal": 6, "move": {"have": "forall x. B & A(x)"}},
    {"goal": 8, "move": {"lemma": ["split", 4, []]}},
    {"goal": 9, "move": {"have": "A(c) & C(c)"}},
    {"goal": 11, "move": {"lemma": ["split", 5, []]}},
    {"goal": 12, "move": {"lemma": ["split", 0, []]}}
  ]},
  {"name": "letters", "source": "T(d, c, b, a), R(b, e, a), Q -> P, Q |- P", "steps": [
    {"goal": 0, "move": {"on_assumption": ["implies_elim", 2]}},
    {"goal": 1, "move": {"on_assumption": ["assumption", 3]}}
  ]},
  {"name": "letters used", "source": "forall x A(x)", "steps": [
    {"goal": 0, "move": {"on_goal": "forall_intro"}},
    {"goal": 1, "move": {"lemma": ["letters", 0, ["W(x4, x3, x2, x1)", "V(z, y, x, a, ?2)", "exists x U(x, b)"]]}},
    {"goal": 3, "move": {"settle": "?5 = f(?1, a)"}}
  ]},
  {"name": "names", "source": "exists x P(x, b) |- forall u v w x y T(u, v, w, x, y)", "steps": [
    {"goal": 0, "move": {"on_goal": "forall_intro"}},
    {"goal": 1, "move": {"have": "Q(d)"}},
    {"goal": 2, "move": {"on_assumption": ["exists_elim", 0]}},
    {"goal": 3, "move": {"on_goal": "forall_intro"}},
    {"goal": 5, "move": {"on_goal": "forall_intro"}},
    {"goal": 6, "move": {"on_goal": "forall_intro"}},
    {"goal": 7, "move": {"on_goal": "forall_intro"}}
  ]},
  {"name": "unknowns", "source": "forall x P(x), P(c) -> Q |- exists x y. P(y) & ~R(x, y) | S", "steps": [
    {"goal": 0, "move": {"on_goal": "exists_intro"}},
    {"goal": 1, "move": {"on_assumption": ["forall_elim", 0]}},
    {"goal": 2, "move": {"on_goal": "exists_intro"}},
    {"goal": 3, "move": {"on_goal": "or_intro_left"}},
    {"goal": 4, "move": {"on_goal": "and_intro"}},
    {"goal": 5, "move": {"on_assumption": ["assumption", 2]}},
    {"goal": 6, "move": {"settle": "?2 = g(?1)"}},
    {"goal": 6, "move": {"on_assumption": ["implies_elim", 1]}},
    {"goal": 8, "move": {"on_goal": "contradiction"}}
  ]},
  {"name": "have", "source": "P(a) |- exists x P(x)", "steps": [
    {"goal": 0, "move": {"on_goal": "exists_intro"}},
    {"goal": 1, "move": {"have": "P(?1)"}},
    {"goal": 2, "move": {"on_assumption": ["assumption", 0]}},
    {"goal": 3, "move": {"on_assumption": ["assumption", 1]}}
  ]},
  {"name": "notation", "source": "not P and Q or R -> S -> true <-> false, P /\\ Q \\/ R, forall x P(x) -> Q(x), ∃x y. R(x', y, 0) ∧ ⊤ ⊢ ¬P ∨ (Q → ⊥ ↔ ∀z R)", "steps": [
    {"goal": 0, "move": {"on_goal": "or_intro_right"}},
    {"goal": 1, "move": {"on_goal": "iff_intro"}},
    {"goal": 3, "move": {"on_goal": "implies_intro"}}
  ]}
]}
