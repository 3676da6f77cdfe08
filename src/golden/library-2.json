{"proofs": [
  {"name": "something", "source": "exists x x = f(a)", "steps": [
    {"goal": 0, "move": {"on_goal": "exists_intro"}},
    {"goal": 1, "move": {"on_goal": "equals_intro"}}
  ]},
  {"name": "equals", "source": "forall x f(x) = x, a != b -> R(f(a), g(f(a))) |- exists y R(y, a)", "steps": [
    {"goal": 0, "move": {"on_assumption": ["forall_elim", 0]}},
    {"goal": 1, "move": {"replace": {"equation": 2, "is_reversed": false, "target": 1, "routes": [[1, 0], [1, 1, 0]]}}},
    {"goal": 2, "move": {"replace": {"equation": 2, "is_reversed": true, "routes": [[1]]}}}
  ]}
]}
