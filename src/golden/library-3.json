{"proofs": [
  {"name": "gaps", "source": "forall x exists y P(x, y) & forall x exists y Q(x, y)", "steps": [
    {"goal": 0, "move": {"on_goal": "and_intro"}},
    {"goal": 2, "move": {"restore": {"name": "a"}}},
    {"goal": 2, "move": {"on_goal": "forall_intro"}},
    {"goal": 3, "move": {"restore": {"unknown": 1}}},
    {"goal": 3, "move": {"on_goal": "exists_intro"}}
  ]},
  {"name": "typed", "source": "P(c) |- (forall y. P(y) -> exists x P(x)) & Q", "steps": [
    {"goal": 0, "move": {"on_goal": "and_intro"}},
    {"goal": 1, "move": {"on_goal": "forall_intro"}},
    {"goal": 3, "move": {"on_goal": "implies_intro"}},
    {"goal": 4, "move": {"on_goal": "exists_intro"}},
    {"goal": 2, "move": {"restore": {"confinement": 1}}},
    {"goal": 2, "move": {"have": "R(?1)"}}
  ]},
  {"name": "relied", "source": "P(f(a)), a = b, R -> Q(f(b)) |- exists x. P(x) & Q(x)", "steps": [
    {"goal": 0, "move": {"on_goal": "exists_intro"}},
    {"goal": 1, "move": {"on_goal": "and_intro"}},
    {"goal": 3, "move": {"restore": {"solution": "?1 = f(a)"}}},
    {"goal": 3, "move": {"replace": {"equation": 1, "is_reversed": false, "routes": [[0, 0]]}}},
    {"goal": 4, "move": {"on_assumption": ["implies_elim", 2]}}
  ]}
]}
