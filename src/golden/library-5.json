{"proofs": [
  {"name": "both", "source": "forall x. P(x) & Q(x) |- forall x P(x)", "steps": [
    {"goal": 0, "move": {"on_goal": "forall_intro"}},
    {"goal": 1, "move": {"on_assumption": ["forall_elim", 0]}},
    {"goal": 2, "move": {"on_assumption": ["and_elim", 1]}},
    {"goal": 3, "move": {"on_assumption": ["assumption", 2]}}
  ]},
  {"name": "primed", "source": "forall y. R(x, y) & S(x, y) |- forall y R(x, y)", "steps": [
    {"goal": 0, "move": {"primed_lemma": ["both", 0, [{"variables": ["x'"], "formula": "S(x, x')"}], []]}}
  ]}
]}
