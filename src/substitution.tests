import ./parser { parse_formula, parse_term }
import ./printer { show }

fn instance_of(quantified: Str, term: Str) -> Text {
  :quantified(_, _, body) = parse_formula(quantified) else panic("it has no quantifier")
  show(instantiate(body, parse_term(term)))
}

test instance_of {
  "forall x. P(x) & Q(f(x))", "a"        => "P(a) ∧ Q(f(a))"
  "forall x. exists y. R(x, y)", "y"     => "∃y' R(y, y')"
  "forall x. exists y. R(x, y)", "f(y)"  => "∃y' R(f(y), y')"
  "forall x. P(x) & forall x. Q(x)", "a" => "P(a) ∧ ∀x Q(x)"
}

fn are_same(first: Str, second: Str) -> Bool {
  is_same(parse_formula(first), parse_formula(second))
}

test are_same {
  "forall x. ~P(x) & Q", "forall y. ~P(y) & Q" => true
  "forall x. P(x)", "exists x. P(x)"           => false
  "forall x y. R(x, y)", "forall y x. R(x, y)" => false
  "P & Q", "P | Q"                             => false
}
