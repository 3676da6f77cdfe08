// The unknowns and names that a proof has in play, and unification.
//
// No two arbitrary names in a proof are alike. Each unknown remembers which of them were in scope
// when it was made, and can only be settled by a term that keeps to those.
part proofs/symbols

import ./formula { Formula, Sequent, Term }
import ./instances { Instance }
import ./printer { describe, show, show_term, unused_variable }
import ./refusal { refuse }
import ./syntax {
  Filling, filled, filled_instance, filled_term, has, is_closed, refines, sequent_has, term_for,
  term_has, unifies,
}

type Unknown { may_use: List<Text>, solution: Term? = none }

// Unknown n is at position n - 1.
pub type Symbols {
  unknowns: List<Unknown> = [],
  arbitrary: Set<Text> = Set(),
  constants: Set<Text> = Set(),
  // What each unknown stands for, when the solutions are followed to their end.
  pub readonly filling: ProofOnly<Filling> = proof_only(Filling { terms: [] }),
}
  claim is_most_general(@filling, @unknowns)

  // **No escape.** An unknown stands only for constants, for the arbitrary names that it may use,
  // and for unknowns that may use no more than it does. It never stands for a quantifier's
  // variable.
  claim keeps_to_scopes(@filling, @unknowns, @constants, @arbitrary)
  claim every name: Text { not (@constants.has(name) and @arbitrary.has(name)) }

pub fn Symbols.new(statement: Sequent) -> Symbols {
  claim every name: Text {
    if sequent_has(statement, :name(name)) { result.is_constant(name) }
  }

  var symbols = Symbols {}
  symbols.reserve(statement.leaves())
  symbols
}

pub fn Symbols.unknown_count(self) -> Size { @unknowns.size }

pub fn Symbols.unsettled(self) -> List<Size> {
  var numbers = List<Size>()
  for position, unknown in @unknowns {
    if unknown.solution is none { numbers.push(position + 1) }
  }

  numbers
}

pub fn Symbols.may_use(self, number: Size, name: Str) -> Bool {
  @unknowns[number - 1].may_use.has(name)
}

pub fn Symbols.is_confined_to(self, number: Size, scope: [Text]) -> Bool {
  @unknowns[number - 1].may_use.all(name => scope.has(name))
}

// Returns the term as it was when the unknown was settled, with nothing filled in since.
pub fn Symbols.solution(self, number: Size) -> Term? { @unknowns[number - 1].solution }

pub fn Symbols.describe_solution(self, number: Size) -> Text? {
  "?{number} is now {show_term(@fill_term(try @unknowns[number - 1].solution))}."
}

// `scope` has the arbitrary names that it may use.
pub fn Symbols.new_unknown(edit self, scope: [Text]) -> Term {
  claim @continues(old self)
  claim every name: Text { scope.has(name) or @keeps_from_term(name, result) }

  @unknowns.push(Unknown { may_use: copy scope })
  :unknown(@unknowns.size)
}

// Adds an unknown that's in no goal yet, so no arbitrary name is barred from it.
pub fn Symbols.add_spare_unknown(edit self) {
  claim @continues(old self)

  _ = @new_unknown(@arbitrary.keys())
}

// Bars an unknown from every arbitrary name that isn't in this scope.
pub fn Symbols.confine(edit self, number: Size, scope: [Text]) {
  claim @continues(old self)

  if not 1 <= number <= @unknowns.size { refuse("There's no unknown ?{number}.") }
  if @unknowns[number - 1].solution is not none { refuse("?{number} is settled already.") }
  @unknowns[number - 1].may_use.retain(name => scope.has(name))
}

// Returns the first of a to e, a1 to e1 and so on that the proof hasn't used.
pub fn Symbols.new_name(edit self) -> Text {
  claim @continues(old self)
  claim @is_arbitrary(result) and not (old self).is_arbitrary(result)

  var round = 0
  loop {
    for letter in "abcde".chars {
      name = if round == 0 { "{letter}" } else { "{letter}{round}" }
      if @constants.has(name) or @arbitrary.has(name) { continue }
      @arbitrary.add(name)
      return name
    }

    round += 1
  }
}

pub fn Symbols.primed_until_unused(self, wanted: Str) -> Text {
  claim not @is_constant(result) and not @is_arbitrary(result)

  var name: Text = wanted
  while @constants.has(name) or @arbitrary.has(name) { name.add("'") }
  name
}

// Replaces each unknown that has been settled.
pub fn Symbols.fill_term(self, term: Term) -> Term {
  claim result == filled_term(term, @filling)
  claim every number: Size {
    if term_has(result, :unknown(number)) { @is_unsettled(number) }
  }

  claim filled_term(result, @filling) == result
  claim every name: Text {
    if @keeps_from_term(name, term) { @keeps_from_term(name, result) }
  }

  claim every filling: Filling {
    if @agrees_with(filling) { filled_term(result, filling) == filled_term(term, filling) }
  }

  match term {
    :unknown(number) => if @unknowns[number - 1].solution is some(solution) {
      @fill_term(solution)
    } else {
      term
    }
    :apply(function, arguments) => :apply(function, arguments.map(argument => @fill_term(argument)))
    :bound(_) | :name(_) => term
  }
}

pub fn Symbols.fill(self, formula: Formula) -> Formula {
  claim result == filled(formula, @filling)
  claim every name: Text {
    if @keeps_from(name, formula) { @keeps_from(name, result) }
  }

  match formula {
    :truth(_) => formula
    :atom(letter, arguments) => :atom(letter, arguments.map(argument => @fill_term(argument)))
    :equation(left, right) => :equation(@fill_term(left), @fill_term(right))
    :negation(body) => :negation(@fill(body))
    :binary(connective, left, right) => :binary(connective, @fill(left), @fill(right))
    :quantified(quantifier, variable, body) => :quantified(quantifier, variable, @fill(body))
  }
}

pub fn Symbols.fill_instance(self, take instance: Instance) -> Instance {
  claim result == filled_instance(old instance, @filling)

  for edit definition in instance.definitions { definition.body = @fill(definition.body) }
  for edit constant in instance.constants { constant.term = @fill_term(constant.term) }
  instance
}

// Accepts the leaves of something that the student typed at a goal with these names in scope.
pub fn Symbols.admit(edit self, typed: [Term], scope: [Text]) {
  claim @continues(old self) and identical(@filling, old @filling)
  claim every name: Text {
    if succeeds and not scope.has(name) {
      every term in typed {
        term is :apply(_, _) or @keeps_from_term(name, filled_term(term, @filling))
      }
    }
  }

  for done, term in typed {
    invariant every own in typed[..done] {
      every leaf: Term {
        if term_has(filled_term(own, @filling), leaf) { @is_admitted(leaf, scope) }
      }
    }

    if term is :unknown(number) and not 1 <= number <= @unknowns.size {
      refuse("There's no unknown ?{number}.")
    }

    leaves = @fill_term(term).leaves()
    for checked, leaf in leaves {
      invariant every own in leaves[..checked] { @is_admitted(own, scope) }

      if leaf is :name(name) and @arbitrary.has(name) and not scope.has(name) {
        refuse("{name} is arbitrary in another part of the proof, and can't be used here.")
      }

      if leaf is :unknown(number)
          and @unknowns[number - 1].may_use.first_where(name => not scope.has(name)) is some(name) {
        refuse(
          "?{number} can't be used here, since it may yet stand for {name}, which is out of scope."
        )
      }
    }
  }

  @reserve(typed)
}

// Keeps the constants among these leaves from being chosen as arbitrary names.
fn Symbols.reserve(edit self, leaves: [Term]) {
  claim identical(self, Symbols { ..old self, constants: @constants }) and @continues(old self)
  claim every name: Text {
    if leaves.has(:name(name)) { @is_constant(name) or @is_arbitrary(name) }
  }

  for leaf in leaves {
    invariant identical(self, Symbols { ..old self, constants: @constants })
      and @continues(old self)

    if leaf is :name(name) and not @arbitrary.has(name) { @constants.add(name) }
  }
}

// Settles unknowns so that the formulas become the same, or says where they can't. Some may have
// been settled before a failure, so call this on a copy.
pub fn Symbols.unify(edit self, first: Formula, second: Formula, variables: [Text] = []) {
  // What was settled stays settled.
  claim @continues(old self)

  // The formulas are now the same, and stay so however the other unknowns are settled.
  claim if succeeds { unifies(@filling, first, second) }
  claim every filling: Filling {
    if succeeds and @agrees_with(filling) { unifies(filling, first, second) }
  }

  // It's refused only if nothing in scope could make them the same, and it rules out no way that
  // would.
  claim every filling: Filling {
    if (old self).permits(filling) and unifies(filling, first, second) {
      succeeds and @permits(filling)
    }
  }

  match (first, second) {
    (:truth(a), :truth(b)) if a == b => {}
    (:atom(p, these), :atom(q, those))
      if p == q and these.size == those.size => for position, term in these {
        invariant every filling: Filling {
          if @agrees_with(filling) {
            every at in 0..position {
              filled_term(these[at], filling) == filled_term(those[at], filling)
            }
          }
        }

        invariant every filling: Filling {
          if (old self).permits(filling) and unifies(filling, first, second) { @permits(filling) }
        }

        @unify_terms(term, those[position], variables)
      }
    (:equation(a_left, a_right), :equation(b_left, b_right)) => {
      @unify_terms(a_left, b_left, variables)
      @unify_terms(a_right, b_right, variables)
    }
    (:negation(a), :negation(b)) => @unify(a, b, variables)
    (:binary(c, a_left, a_right), :binary(d, b_left, b_right)) if c == d => {
      @unify(a_left, b_left, variables)
      @unify(a_right, b_right, variables)
    }
    (:quantified(q, _, a), :quantified(r, wanted, b)) if q == r => {
      // A message mustn't call the variable by a name that either side uses for something else.
      var variable = unused_variable(wanted, b, variables)
      while a.mentions(variable) { variable = unused_variable("{variable}'", b, variables) }
      @unify(a, b, variables + [variable])
    }
    (:atom(_, _) | :truth(_), :atom(_, _) | :truth(_)) =>
      refuse("{show(first, variables)} isn't {show(second, variables)}.")
    else => refuse(
      "{show(first, variables)} is {describe(first)}, but {show(second, variables)} is {describe(second)}."
    )
  }
}

pub fn Symbols.unify_terms(edit self, first: Term, second: Term, variables: [Text] = []) {
  claim @continues(old self)
  claim every filling: Filling {
    if succeeds and @agrees_with(filling) {
      filled_term(first, filling) == filled_term(second, filling)
    }
  }

  claim every filling: Filling {
    if (old self).permits(filling) and filled_term(first, filling) == filled_term(second, filling) {
      succeeds and @permits(filling)
    }
  }

  (one, other) = (@fill_term(first), @fill_term(second))
  if one == other { return }

  match (one, other) {
    // Of two unknowns, the older one stays on the screen.
    (:unknown(a), :unknown(b)) => @settle(max(a, b), :unknown(min(a, b)), variables)
    (:unknown(number), _) => @settle(number, other, variables)
    (_, :unknown(number)) => @settle(number, one, variables)
    (:apply(f, these), :apply(g, those))
      if f == g and these.size == those.size => for position, term in these {
        invariant every filling: Filling {
          if @agrees_with(filling) {
            every at in 0..position {
              filled_term(these[at], filling) == filled_term(those[at], filling)
            }
          }
        }

        @unify_terms(term, those[position], variables)
      }
    else => refuse("{show_term(one, variables)} isn't {show_term(other, variables)}.")
  }
}

fn Symbols.settle(edit self, number: Size, term: Term, variables: [Text]) {
  proved require term != :unknown(number)
  proved require @is_unsettled(number) and filled_term(term, @filling) == term
  proved require every inner: Size {
    if term_has(term, :unknown(inner)) { @is_unsettled(inner) }
  }

  claim @continues(old self)
  claim if succeeds {
    1 <= number <= @unknowns.size and @unknowns[number - 1].solution == some(term)
  }

  claim every filling: Filling {
    if (old self).permits(filling) and term_for(number, filling) == filled_term(term, filling) {
      succeeds and @permits(filling)
    }
  }

  leaves = term.leaves()
  for done, leaf in leaves {
    invariant every own in leaves[..done] { @may_hold(number, own) }

    if @objection(number, leaf, variables) is some(reason) {
      proof objection_is_final(self, number, term, leaf)
      refuse("?{number} can't be {show_term(term, variables)}, because {reason}.")
    }
  }

  // Otherwise a name could get out later: as a constant that's made arbitrary, or through an inner
  // unknown.
  @reserve(leaves)
  narrow(edit @unknowns, leaves, number)

  spec earlier = self
  @filling = proof_only(with_solution(@filling, @unknowns.size, number, term))
  @unknowns[number - 1].solution = term
  proof still_solves(earlier.filling, earlier.unknowns, @unknowns, number, term)
  proof still_in_scope(earlier, @unknowns, number, term)
}

// Lets the unknowns among the leaves use only the names that the outer one may.
fn narrow(edit unknowns: List<Unknown>, leaves: [Term], outer: Size) {
  claim 1 <= outer <= unknowns.size and is_narrowed(unknowns, old unknowns, leaves, outer)

  may_use = unknowns[outer - 1].may_use
  for leaf in leaves {
    if leaf is :unknown(inner) {
      unknowns[inner - 1].may_use.retain(name => may_use.has(name))
    }
  }
}

// Returns why this leaf can't be part of what the unknown stands for.
fn Symbols.objection(self, number: Size, leaf: Term, variables: [Text]) -> Text? {
  claim (result is none) == @may_hold(number, leaf)

  match leaf {
    :bound(level) => "the quantifier would capture {variables[level]}"
    :unknown(inner) if inner == number => "it would contain itself"
    :name(name) if @arbitrary.has(name) and not @may_use(number, name) => {
      "the arbitrary name {name} would escape: ?{number} is also used where {name} isn't in scope"
    }
    else => none
  }
}

// Whether the filling agrees with every solution, and decides no more than they do.
spec fn is_most_general(filling: Filling, unknowns: [Unknown]) -> Bool {
  filling.terms.size <= unknowns.size
    and solves(filling, unknowns)
    and (every later: Filling {
      if solves(later, unknowns) { refines(later, filling) }
    })
    and every number: Size {
      if 1 <= number <= unknowns.size and unknowns[number - 1].solution is none {
        term_for(number, filling) == :unknown(number)
      }
    }
}

spec fn keeps_to_scopes(
  filling: Filling,
  unknowns: [Unknown],
  constants: Set<Text>,
  arbitrary: Set<Text>,
) -> Bool {
  every number: Size {
    every leaf: Term {
      if 1 <= number <= unknowns.size and term_has(term_for(number, filling), leaf) {
        leaf is not :bound(_) and is_known(leaf, constants, arbitrary) and every name: Text {
          unknowns[number - 1].may_use.has(name) or is_clear_of(leaf, name, unknowns, constants)
        }
      }
    }
  }
}

spec fn is_known(leaf: Term, constants: Set<Text>, arbitrary: Set<Text>) -> Bool {
  if leaf is :name(name) { constants.has(name) or arbitrary.has(name) } else { true }
}

// Whether the leaf isn't this arbitrary name, and can never come to hold it.
spec fn is_clear_of(leaf: Term, name: Text, unknowns: [Unknown], constants: Set<Text>) -> Bool {
  match leaf {
    :name(own) => own != name or constants.has(name)
    :unknown(number) => 1 <= number <= unknowns.size and not unknowns[number - 1].may_use.has(name)
    :bound(_) | :apply(_, _) => true
  }
}

pub spec fn Symbols.keeps_from_term(self, name: Text, term: Term) -> Bool {
  every leaf: Term {
    if term_has(term, leaf) { is_clear_of(leaf, name, @unknowns, @constants) }
  }
}

// Whether this arbitrary name isn't in the formula, and can't get there through an unknown.
pub spec fn Symbols.keeps_from(self, name: Text, formula: Formula) -> Bool {
  every leaf: Term {
    if has(formula, leaf) { is_clear_of(leaf, name, @unknowns, @constants) }
  }
}

pub spec fn Symbols.keeps_from_instance(self, name: Text, instance: Instance) -> Bool {
  (every definition in instance.definitions { @keeps_from(name, definition.body) })
    and every constant in instance.constants { @keeps_from_term(name, constant.term) }
}

pub spec fn Symbols.is_constant(self, name: Text) -> Bool { @constants.has(name) }

pub spec fn Symbols.is_arbitrary(self, name: Text) -> Bool { @arbitrary.has(name) }

// Whether the filling agrees with every solution.
spec fn solves(filling: Filling, unknowns: [Unknown]) -> Bool {
  every number: Size {
    if 1 <= number <= unknowns.size and unknowns[number - 1].solution is some(solution) {
      term_for(number, filling) == filled_term(solution, filling)
    }
  }
}

// Whether the unknowns could yet be settled like this: it keeps to their solutions and their
// scopes.
pub spec fn Symbols.permits(self, filling: Filling) -> Bool {
  solves(filling, @unknowns) and is_closed(filling) and every number: Size {
    every name: Text {
      if 1 <= number <= @unknowns.size
          and @arbitrary.has(name)
          and term_has(term_for(number, filling), :name(name)) {
        @unknowns[number - 1].may_use.has(name)
      }
    }
  }
}

pub spec fn Symbols.agrees_with(self, filling: Filling) -> Bool { solves(filling, @unknowns) }

pub spec fn Symbols.is_unsettled(self, number: Size) -> Bool {
  1 <= number <= @unknowns.size and @unknowns[number - 1].solution is none
}

// Whether every unknown that was settled earlier still has the same solution, none may use more
// names than it could, and each name is of the kind that it was.
pub spec fn Symbols.continues(self, earlier: Symbols) -> Bool {
  earlier.unknowns.size <= @unknowns.size
    and every at, unknown in earlier.unknowns {
      (unknown.solution is none or @unknowns[at].solution == unknown.solution)
        and every name: Text {
          if @unknowns[at].may_use.has(name) { unknown.may_use.has(name) }
        }
    }
    and every name: Text {
      (@constants.has(name) or not earlier.constants.has(name))
        and (@arbitrary.has(name) or not earlier.arbitrary.has(name))
    }
}
