{"proofs": [
  {"name": "something", "source": "exists x x = f(a)", "steps": [
    {"goal": 0, "move": {"on_goal": "exists_intro"}},
    {"goal": 1, "move": {"on_goal": "equals_intro"}}
  ]}
]}
