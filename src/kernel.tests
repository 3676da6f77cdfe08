import ./parser { parse_claim }

// Certifies a derivation that doesn't branch.
fn accepts(statement: Str, rules: [Rule]) -> Bool {
  var branches = List<Derivation>()
  for rule in reverse rules { branches = [Derivation { rule, branches }] }
  certify(parse_claim(statement), branches[0]) is not none
}

test "good derivations are accepted" {
  expect accepts("P & Q -> Q | R", [:implies_intro, :and_elim(0), :or_intro_left, :assumption(2)])
  expect accepts("~~P |- P", [:contradiction, :not_elim(0), :assumption(1)])
  expect accepts("P <-> Q, Q |- P", [:iff_elim(0), :modus_ponens(3), :assumption(1)])
  expect accepts("exists x forall y R(x, y) |- forall y exists x R(x, y)", [
    :forall_intro("b"),
    :exists_elim(0, "a"),
    :forall_elim(1, :name("b")),
    :exists_intro(:name("a")),
    :assumption(2),
  ])
}

test "every subgoal needs a branch" {
  expect not accepts("P -> P", [:implies_intro])
  expect not accepts("P |- P & Q", [:and_intro, :assumption(0)])
}

test "a rule has to fit its goal and its assumption" {
  expect not accepts("P |- Q", [:assumption(0)])
  expect not accepts("P | Q |- P", [:and_elim(0), :assumption(1)])
  expect not accepts("P -> Q, P |- R", [:modus_ponens(0), :assumption(1)])
}

test "=I needs the same term on both sides" {
  expect accepts("f(a) = f(a)", [:equals_intro]) and not accepts("a = b", [:equals_intro])
}

fn replacing(equation: Size, target: Size?, routes: [Route], is_reversed: Bool = false) -> Rule {
  :equals_elim(Replacement { equation, is_reversed, target, routes: copy routes })
}

test "=E replaces one side by the other, in just the places that it names" {
  expect accepts("a = b |- b = a", [replacing(0, none, [[1]]), :equals_intro])
  expect accepts("a = b |- b = a", [replacing(0, none, [[0]], true), :equals_intro])
  expect accepts("a = b, R(a, a) |- R(a, b)", [replacing(0, 1, [[1]]), :assumption(2)])
  expect not accepts("a = b, R(a, a) |- R(b, b)", [replacing(0, 1, [[1]]), :assumption(2)])
  expect accepts("a = b, P | ~forall x R(x, f(a, a)) |- P | ~forall x R(x, f(b, b))", [
    replacing(0, 1, [[1, 1, 0], [1, 1, 1]]),
    :assumption(2),
  ])
}

test "=E needs an equation, and its side in each place" {
  expect not accepts("R(a, b), P(b) |- P(a)", [replacing(0, none, [[0]]), :assumption(1)])
  expect not accepts("a = b, P(b) |- P(c)", [replacing(0, none, [[0]]), :assumption(1)])
  expect not accepts("a = b, P(b) |- P(a)", [replacing(0, none, [[1]]), :assumption(1)])
  expect not accepts("a = b, P(b) |- P(a)", [replacing(0, 2, [[0]]), :assumption(1)])
  expect not accepts("x = b, forall x P(b) |- forall x P(x)", [
    replacing(0, none, [[0]]),
    :assumption(1),
  ])
}

test "=E refuses an equation whose variable a quantifier would capture" {
  loose: Formula = :equation(:name("a"), :bound(0))
  expect subgoals(replacing(0, none, [[0]]), [loose], parser.parse_formula("forall x P(a)")) is none
}

test "an assumption can't be used in the branch beside it" {
  uses_first = Derivation { rule: :assumption(0) }
  branches: List<Derivation> = [
    Derivation { rule: :implies_intro, branches: [uses_first] },
    uses_first,
  ]
  expect certify(parse_claim("(P -> P) & P"), Derivation { rule: :and_intro, branches }) is none
}

test "an arbitrary name can't be one that's already in use" {
  expect not accepts("P(a) |- forall x P(x)", [:forall_intro("a"), :assumption(0)])
  expect not accepts("exists x P(x) |- P(a)", [:exists_elim(0, "a"), :assumption(1)])
  expect not accepts("forall x R(x, x) |- exists y forall x R(x, y)", [
    :exists_intro(:name("a")),
    :forall_intro("a"),
    :forall_elim(0, :name("a")),
    :assumption(1),
  ])
}

test "a lemma proves just its instances" {
  derivation = Derivation {
    rule: :forall_elim(0, :name("a")),
    branches: [Derivation { rule: :assumption(1) }],
  }

  theorem = certify(parse_claim("forall x P(x) |- P(a)"), derivation) else panic("it's true")
  instance = Instance {
    definitions: [
      instances.Definition {
        letter: "P",
        arity: 1,
        body: parser.parse_formula("exists y R(z, y, a)", ["z"]),
      },
    ],
    constants: [instances.Constant { name: "a", term: :name("y") }],
  }

  rules: List<Rule> = [:lemma(Frozen.of(theorem), instance), :assumption(0)]
  expect accepts("forall x exists z R(x, z, a) |- exists z R(y, z, a)", rules)
  expect not accepts("forall x exists z R(x, z, a) |- exists y R(y, y, a)", rules)
  expect not accepts("exists z R(b, z, a) |- exists z R(y, z, a)", rules)
}

test "a lemma's function letter stands for one other, and its = for none" {
  derivation = Derivation {
    rule: replacing(0, none, [[0, 0]]),
    branches: [Derivation { rule: :equals_intro }],
  }

  theorem = certify(parse_claim("a = b |- f(a) = f(b)"), derivation) else panic("it's true")
  instance = Instance {
    definitions: [
      instances.Definition {
        letter: "=",
        arity: 2,
        body: parser.parse_formula("R(x, y)", ["x", "y"]),
      },
    ],
    functions: [instances.Renaming { letter: "f", arity: 1, stands_for: "g" }],
  }

  rules: List<Rule> = [:lemma(Frozen.of(theorem), instance), :assumption(0)]
  expect accepts("a = b |- g(a) = g(b)", rules)
  expect not accepts("a = b |- g(a) = f(b)", rules)
  expect not accepts("R(a, b) |- R(g(a), g(b))", rules)
}
