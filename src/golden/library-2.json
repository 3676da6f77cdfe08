{"proofs": [
  {"name": "something", "source": "exists x x = f(a)", "steps": [
    {"goal": 0, "move": {"on_goal": "exists_intro"}},
    {"goal": 1, "move": {"on_goal": "equals_intro"}}
  ]},
  {"name": "equals", "source": "forall x f(x) = x, a != b -> R(f(a), g(f(a))) |- exists y R(y, a)", "steps": [
    {"goal": 0, "move": {"on_assumption": ["forall_elim", 0]}},
    {"goal": 1, "move": {"replace": {"equation": 2, "is_reversed": false, "target": 1, "routes": [[1, 0], [1, 1, 0]]}}},
    {"goal": 2, "move": {"replace": {"equation": 2, "is_reversed": true, "routes": [[1]]}}}
  ]},
  {"name": "total", "source": "forall x R(x, f(x)) |- forall x exists y R(x, y)", "steps": [
    {"goal": 0, "move": {"on_goal": "forall_intro"}},
    {"goal": 1, "move": {"on_assumption": ["forall_elim", 0]}},
    {"goal": 2, "move": {"on_goal": "exists_intro"}},
    {"goal": 3, "move": {"on_assumption": ["assumption", 1]}}
  ]},
  {"name": "image", "source": "forall x P(x) |- P(f(a))", "steps": [
    {"goal": 0, "move": {"on_assumption": ["forall_elim", 0]}},
    {"goal": 1, "move": {"on_assumption": ["assumption", 1]}}
  ]},
  {"name": "total used before", "source": "forall x exists y S(x, y)", "steps": [
    {"goal": 0, "move": {"lemma": ["total", 0, []]}}
  ]},
  {"name": "image used before", "source": "exists x y. Q(x) & Q(y)", "steps": [
    {"goal": 0, "move": {"on_goal": "exists_intro"}},
    {"goal": 1, "move": {"on_goal": "exists_intro"}},
    {"goal": 2, "move": {"on_goal": "and_intro"}},
    {"goal": 4, "move": {"lemma": ["image", 0, []]}}
  ]},
  {"name": "other functions", "source": "Q(h(c)) & forall x exists y S(x, y)", "steps": [
    {"goal": 0, "move": {"on_goal": "and_intro"}},
    {"goal": 1, "move": {"general_lemma": ["image", 0, [], []]}},
    {"goal": 2, "move": {"general_lemma": ["total", 0, [], [{"letter": "f", "arity": 1, "stands_for": "g"}]]}}
  ]}
]}
