import ./parser { parse_claim }

// Certifies a derivation that doesn't branch.
fn accepts(statement: Str, rules: [Rule]) -> Bool {
  var branches = List<Derivation>()
  for rule in reverse rules { branches = [Derivation { rule, branches }] }
  certify(parse_claim(statement), branches[0]) is not none
}

test "good derivations are accepted" {
  expect accepts("P & Q -> Q | R", [:implies_intro, :and_elim(0), :or_intro_left, :assumption(2)])
  expect accepts("~~P |- P", [:contradiction, :not_elim(0), :assumption(1)])
  expect accepts("P <-> Q, Q |- P", [:iff_elim(0), :modus_ponens(3), :assumption(1)])
  expect accepts("exists x forall y R(x, y) |- forall y exists x R(x, y)", [
    :forall_intro("b"),
    :exists_elim(0, "a"),
    :forall_elim(1, :name("b")),
    :exists_intro(:name("a")),
    :assumption(2),
  ])
}

test "every subgoal needs a branch" {
  expect not accepts("P -> P", [:implies_intro])
  expect not accepts("P |- P & Q", [:and_intro, :assumption(0)])
}

test "a rule has to fit its goal and its assumption" {
  expect not accepts("P |- Q", [:assumption(0)])
  expect not accepts("P | Q |- P", [:and_elim(0), :assumption(1)])
  expect not accepts("P -> Q, P |- R", [:modus_ponens(0), :assumption(1)])
}

test "=I needs the same term on both sides" {
  expect accepts("f(a) = f(a)", [:equals_intro]) and not accepts("a = b", [:equals_intro])
}

test "an assumption can't be used in the branch beside it" {
  uses_first = Derivation { rule: :assumption(0) }
  branches: List<Derivation> = [
    Derivation { rule: :implies_intro, branches: [uses_first] },
    uses_first,
  ]
  expect certify(parse_claim("(P -> P) & P"), Derivation { rule: :and_intro, branches }) is none
}

test "an arbitrary name can't be one that's already in use" {
  expect not accepts("P(a) |- forall x P(x)", [:forall_intro("a"), :assumption(0)])
  expect not accepts("exists x P(x) |- P(a)", [:exists_elim(0, "a"), :assumption(1)])
  expect not accepts("forall x R(x, x) |- exists y forall x R(x, y)", [
    :exists_intro(:name("a")),
    :forall_intro("a"),
    :forall_elim(0, :name("a")),
    :assumption(1),
  ])
}

test "a lemma proves just its instances" {
  derivation = Derivation {
    rule: :forall_elim(0, :name("a")),
    branches: [Derivation { rule: :assumption(1) }],
  }

  theorem = certify(parse_claim("forall x P(x) |- P(a)"), derivation) else panic("it's true")
  instance = Instance {
    definitions: [
      instances.Definition {
        letter: "P",
        arity: 1,
        body: parser.parse_formula("exists y R(z, y, a)", ["z"]),
      },
    ],
    constants: [instances.Constant { name: "a", term: :name("y") }],
  }

  rules: List<Rule> = [:lemma(Frozen.of(theorem), instance), :assumption(0)]
  expect accepts("forall x exists z R(x, z, a) |- exists z R(y, z, a)", rules)
  expect not accepts("forall x exists z R(x, z, a) |- exists y R(y, y, a)", rules)
  expect not accepts("exists z R(b, z, a) |- exists z R(y, z, a)", rules)
}
