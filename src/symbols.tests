import ./parser { parse_claim, parse_formula, parse_term }

// The claim has the constant a. ?1 was made before the arbitrary name b, and ?2 and ?3 after it.
fn sample() -> Symbols {
  var symbols = Symbols.new(parse_claim("P(a)"))
  _ = symbols.new_unknown([])
  name = symbols.new_name()
  for _ in 0..2 { _ = symbols.new_unknown([name]) }
  symbols
}

fn unified(first: Str, second: Str) -> Text {
  var symbols = sample()
  symbols.unify(parse_formula(first), parse_formula(second)) catch refusal { return refusal.reason }
  show(symbols.fill(parse_formula("S(?1, ?2, ?3)")))
}

test unified {
  "forall y R(y, x)", "forall x R(x, x)"     => "x isn't x'."
  "R(?1, f(?2))", "R(a, f(b))"               => "S(a, b, ?3)"
  "R(?2, ?3)", "R(f(?3), b)"                 => "S(?1, f(b), b)"
  "P(?1)", "P(?3)"                           => "S(?1, ?2, ?1)"
  "forall x R(x, ?1)", "forall y R(y, c)"    => "S(c, ?2, ?3)"
  "R(?1, ?1)", "R(a, c)"                     => "a isn't c."
  "P(f(a))", "P(g(a))"                       => "f(a) isn't g(a)."
  "~P(a)", "~P(a, a)"                        => "P(a) isn't P(a, a)."
  "P -> Q & R", "P -> Q | R"                 => "Q ∧ R is a conjunction, but Q ∨ R is a disjunction."
  "?1 = f(?2)", "a = f(b)"                   => "S(a, b, ?3)"
  "a = b", "b = a"                           => "a isn't b."
  "a = b", "R(a, b)"                         => "a = b is an equation, but R(a, b) is atomic."
  "P(?1)", "P(f(?1))"                        => "?1 can't be f(?1), because it would contain itself."
  "forall x R(x, ?1)", "forall y R(y, f(y))" => "?1 can't be f(y), because the quantifier would capture y."
}

test "an arbitrary name can't escape, directly or through a younger unknown" {
  expect unified("P(?1)", "P(f(b))")
    == "?1 can't be f(b), because the arbitrary name b would escape: ?1 is also used where b isn't in scope."
  expect unified("R(?1, ?2)", "R(f(?2), b)").contains("b would escape")
  expect unified("R(?2, ?1)", "R(b, f(?2))").contains("b would escape")
  expect unified("T(?1, ?2, ?3)", "T(f(?2), g(?3), b)").contains("b would escape")
}

fn admitted(term: Str, scope: [Text]) -> Text {
  var symbols = sample()
  symbols.admit(parse_term(term).leaves(), scope) catch refusal { return refusal.reason }
  "next name: {symbols.new_name()}"
}

test "what's typed has to be in scope, and its constants are never made arbitrary" {
  expect admitted("f(a, b, ?2)", ["b"]) == "next name: c"
  expect admitted("f(c, d, e, ?1)", []) == "next name: a1"
  expect admitted("b", []) == "b is arbitrary in another part of the proof, and can't be used here."
  expect admitted("?2", []).contains("may yet stand for b")
  expect admitted("?0", []) == "There's no unknown ?0."
  expect admitted("?4", []) == "There's no unknown ?4."
}
