~P   P & Q   P | Q   P -> Q   P <-> Q   true   false      tightest first
P, P -> Q |- Q                    premises come before |-
R(a, f(x))                        predicates are capitals, terms are not
f(a) = b   a != b                 two terms are the same thing, or aren't
forall x. P(x) -> Q(x)            after a dot, the scope runs to the end
exists x P(x) -> Q                with no dot, it covers just P(x)
