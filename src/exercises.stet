// The starter exercises, roughly from the easiest to the hardest.

pub data Exercise { name: Str, source: Str }

pub const all: List<Exercise> = [
  Exercise { name: "identity", source: "P -> P" },
  Exercise { name: "and commutes", source: "P & Q -> Q & P" },
  Exercise { name: "or commutes", source: "P | Q -> Q | P" },
  Exercise { name: "chain", source: "P -> Q, Q -> R |- P -> R" },
  Exercise { name: "currying", source: "(P & Q -> R) <-> (P -> Q -> R)" },
  Exercise { name: "distribution", source: "P & (Q | R) -> P & Q | P & R" },
  Exercise { name: "modus tollens", source: "P -> Q, ~Q |- ~P" },
  Exercise { name: "one or the other", source: "P | Q, ~P |- Q" },
  Exercise { name: "not or", source: "~(P | Q) <-> ~P & ~Q" },
  Exercise { name: "double negation", source: "~~P -> P" },
  Exercise { name: "excluded middle", source: "P | ~P" },
  Exercise { name: "not and", source: "~(P & Q) <-> ~P | ~Q" },
  Exercise { name: "Peirce's law", source: "((P -> Q) -> P) -> P" },
  Exercise { name: "Socrates", source: "forall x. Man(x) -> Mortal(x), Man(s) |- Mortal(s)" },
  Exercise { name: "grandparent", source: "forall x R(x, f(x)) |- exists y z. R(a, y) & R(y, z)" },
  Exercise {
    name: "all over and",
    source: "(forall x. P(x) & Q(x)) <-> forall x P(x) & forall x Q(x)",
  },
  Exercise {
    name: "some over or",
    source: "(exists x. P(x) | Q(x)) <-> exists x P(x) | exists x Q(x)",
  },
  Exercise {
    name: "quantifier shift",
    source: "exists x forall y R(x, y) -> forall y exists x R(x, y)",
  },
  Exercise { name: "not some", source: "~exists x P(x) <-> forall x ~P(x)" },
  Exercise { name: "not all", source: "~forall x P(x) <-> exists x ~P(x)" },
  Exercise {
    name: "no way back",
    source: "forall x y z. R(x, y) & R(y, z) -> R(x, z), forall x ~R(x, x) |- R(a, b) -> ~R(b, a)",
  },
  Exercise { name: "the barber", source: "~exists x forall y. Shaves(x, y) <-> ~Shaves(y, y)" },
  Exercise { name: "the drinker", source: "exists x. Drinks(x) -> forall y Drinks(y)" },
  Exercise { name: "symmetry", source: "a = b |- b = a" },
  Exercise { name: "transitivity", source: "a = b, b = c |- a = c" },
  Exercise { name: "telling apart", source: "P(a), ~P(b) |- a != b" },
  Exercise { name: "one point", source: "P(a) <-> exists x. x = a & P(x)" },
  Exercise {
    name: "at most one",
    source: "exists x forall y. P(y) <-> y = x |- forall x y. P(x) & P(y) -> x = y",
  },
  Exercise {
    name: "left and right units",
    source: "forall x m(l, x) = x, forall x m(x, r) = x |- l = r",
  },
]
