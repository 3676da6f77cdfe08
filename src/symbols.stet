// The unknowns and names that a proof has in play, and unification.
//
// No two arbitrary names in a proof are alike. Each unknown remembers which of them were in scope
// when it was made, and can only be settled by a term that keeps to those.
part proofs/symbols

import ./formula { Formula, Sequent, Term }
import ./instances { Instance }
import ./printer { describe, show, show_term, unused_variable }
import ./refusal { refuse }
import ./syntax { Filling, filled, filled_term, term_for, term_has, unifies }

type Unknown { may_use: List<Text>, solution: Term? = none }

// Unknown n is at position n - 1.
pub type Symbols {
  unknowns: List<Unknown> = [],
  arbitrary: Set<Text> = Set(),
  constants: Set<Text> = Set(),
  // What each unknown stands for, when the solutions are followed to their end.
  pub readonly filling: ProofOnly<Filling> = proof_only(Filling { terms: [] }),
}
  // The solutions never contradict each other, as ?1 = f(?1) would.
  claim solves(@filling, @unknowns)

  // An unknown that has no solution stands for itself.
  claim @filling.terms.size <= @unknowns.size
  claim every at in 0..@unknowns.size {
    if @unknowns[at].solution is none { term_for(at + 1, @filling) == :unknown(at + 1) }
  }

// Whether the filling agrees with every solution.
spec fn solves(filling: Filling, unknowns: [Unknown]) -> Bool {
  every at, unknown in unknowns {
    if unknown.solution is some(solution) {
      filling.terms.get(at) == some(filled_term(solution, filling))
    }
  }
}

pub spec fn Symbols.agrees_with(self, filling: Filling) -> Bool { solves(filling, @unknowns) }

pub spec fn Symbols.is_settled(self, number: Size) -> Bool {
  1 <= number <= @unknowns.size and @unknowns[number - 1].solution is not none
}

// Whether every unknown that was settled earlier still has the same solution.
pub spec fn Symbols.continues(self, earlier: Symbols) -> Bool {
  earlier.unknowns.size <= @unknowns.size and every at, unknown in earlier.unknowns {
    unknown.solution is none or @unknowns[at].solution == unknown.solution
  }
}

pub fn Symbols.new(statement: Sequent) -> Symbols {
  var symbols = Symbols {}
  for formula in statement.formulas() { symbols.reserve(formula.leaves()) }
  symbols
}

pub fn Symbols.unsettled(self) -> List<Size> {
  var numbers = List<Size>()
  for position, unknown in @unknowns {
    if unknown.solution is none { numbers.push(position + 1) }
  }

  numbers
}

pub fn Symbols.may_use(self, number: Size, name: Str) -> Bool {
  @unknowns[number - 1].may_use.has(name)
}

pub fn Symbols.describe_solution(self, number: Size) -> Text? {
  "?{number} is now {show_term(@fill_term(try @unknowns[number - 1].solution))}."
}

// `scope` has the arbitrary names that it may use.
pub fn Symbols.new_unknown(edit self, scope: [Text]) -> Term {
  @unknowns.push(Unknown { may_use: copy scope })
  :unknown(@unknowns.size)
}

// Returns the first of a to e, a1 to e1 and so on that the proof hasn't used.
pub fn Symbols.new_name(edit self) -> Text {
  var round = 0
  loop {
    for letter in "abcde".chars {
      name = if round == 0 { "{letter}" } else { "{letter}{round}" }
      if @constants.has(name) or @arbitrary.has(name) { continue }
      @arbitrary.add(name)
      return name
    }

    round += 1
  }
}

// Replaces each unknown that has been settled.
pub fn Symbols.fill_term(self, term: Term) -> Term {
  claim result == filled_term(term, @filling)
  claim every number: Size {
    if term_has(result, :unknown(number)) { not @is_settled(number) }
  }

  claim filled_term(result, @filling) == result
  claim every filling: Filling {
    if @agrees_with(filling) { filled_term(result, filling) == filled_term(term, filling) }
  }

  match term {
    :unknown(number) => if @unknowns[number - 1].solution is some(solution) {
      @fill_term(solution)
    } else {
      term
    }
    :apply(function, arguments) => :apply(function, arguments.map(argument => @fill_term(argument)))
    :bound(_) | :name(_) => term
  }
}

pub fn Symbols.fill(self, formula: Formula) -> Formula {
  claim result == filled(formula, @filling)

  match formula {
    :truth(_) => formula
    :atom(letter, arguments) => :atom(letter, arguments.map(argument => @fill_term(argument)))
    :negation(body) => :negation(@fill(body))
    :binary(connective, left, right) => :binary(connective, @fill(left), @fill(right))
    :quantified(quantifier, variable, body) => :quantified(quantifier, variable, @fill(body))
  }
}

pub fn Symbols.fill_instance(self, take instance: Instance) -> Instance {
  for edit definition in instance.definitions { definition.body = @fill(definition.body) }
  for edit constant in instance.constants { constant.term = @fill_term(constant.term) }
  instance
}

// Accepts the leaves of something that the student typed at a goal with these names in scope.
pub fn Symbols.admit(edit self, typed: [Term], scope: [Text]) {
  for term in typed {
    if term is :unknown(number) and not 1 <= number <= @unknowns.size {
      refuse("There's no unknown ?{number}.")
    }

    for leaf in @fill_term(term).leaves() {
      if leaf is :name(name) and @arbitrary.has(name) and not scope.has(name) {
        refuse("{name} is arbitrary in another part of the proof, and can't be used here.")
      }

      if leaf is :unknown(number)
          and @unknowns[number - 1].may_use.first_where(name => not scope.has(name)) is some(name) {
        refuse(
          "?{number} can't be used here, since it may yet stand for {name}, which is out of scope."
        )
      }
    }
  }

  @reserve(typed)
}

// Keeps the constants among these leaves from being chosen as arbitrary names.
fn Symbols.reserve(edit self, leaves: [Term]) {
  for leaf in leaves {
    if leaf is :name(name) and not @arbitrary.has(name) { @constants.add(name) }
  }
}

// Settles unknowns so that the formulas become the same, or says where they can't. Some may have
// been settled before a failure, so call this on a copy.
pub fn Symbols.unify(edit self, first: Formula, second: Formula, variables: [Text] = []) {
  // What was settled stays settled.
  claim @continues(old self)

  // The formulas are now the same, and stay so however the other unknowns are settled.
  claim if succeeds { unifies(@filling, first, second) }
  claim every filling: Filling {
    if succeeds and @agrees_with(filling) { unifies(filling, first, second) }
  }

  match (first, second) {
    (:truth(a), :truth(b)) if a == b => {}
    (:atom(p, these), :atom(q, those))
      if p == q and these.size == those.size => for position, term in these {
        invariant @continues(old self)
        invariant every filling: Filling {
          if @agrees_with(filling) {
            every at in 0..position {
              filled_term(these[at], filling) == filled_term(those[at], filling)
            }
          }
        }

        @unify_terms(term, those[position], variables)
      }
    (:negation(a), :negation(b)) => @unify(a, b, variables)
    (:binary(c, a_left, a_right), :binary(d, b_left, b_right)) if c == d => {
      @unify(a_left, b_left, variables)
      @unify(a_right, b_right, variables)
    }
    (:quantified(q, _, a), :quantified(r, wanted, b)) if q == r => {
      // A message mustn't call the variable by a name that either side uses for something else.
      var variable = unused_variable(wanted, b, variables)
      while a.mentions(variable) { variable = unused_variable("{variable}'", b, variables) }
      @unify(a, b, variables + [variable])
    }
    (:atom(_, _) | :truth(_), :atom(_, _) | :truth(_)) =>
      refuse("{show(first, variables)} isn't {show(second, variables)}.")
    else => refuse(
      "{show(first, variables)} is {describe(first)}, but {show(second, variables)} is {describe(second)}."
    )
  }
}

pub fn Symbols.unify_terms(edit self, first: Term, second: Term, variables: [Text] = []) {
  claim @continues(old self)
  claim every filling: Filling {
    if succeeds and @agrees_with(filling) {
      filled_term(first, filling) == filled_term(second, filling)
    }
  }

  (one, other) = (@fill_term(first), @fill_term(second))
  if one == other { return }

  match (one, other) {
    // Of two unknowns, the older one stays on the screen.
    (:unknown(a), :unknown(b)) => @settle(max(a, b), :unknown(min(a, b)), variables)
    (:unknown(number), _) => @settle(number, other, variables)
    (_, :unknown(number)) => @settle(number, one, variables)
    (:apply(f, these), :apply(g, those))
      if f == g and these.size == those.size => for position, term in these {
        invariant @continues(old self)
        invariant every filling: Filling {
          if @agrees_with(filling) {
            every at in 0..position {
              filled_term(these[at], filling) == filled_term(those[at], filling)
            }
          }
        }

        @unify_terms(term, those[position], variables)
      }
    else => refuse("{show_term(one, variables)} isn't {show_term(other, variables)}.")
  }
}

fn Symbols.settle(edit self, number: Size, term: Term, variables: [Text]) {
  proved require not @is_settled(number) and filled_term(term, @filling) == term
  claim @continues(old self)
  claim if succeeds {
    1 <= number <= @unknowns.size and @unknowns[number - 1].solution == some(term)
  }

  leaves = term.leaves()
  for done, leaf in leaves {
    invariant not leaves[..done].has(:unknown(number))

    if @objection(number, leaf, variables) is some(reason) {
      refuse("?{number} can't be {show_term(term, variables)}, because {reason}.")
    }
  }

  // Otherwise a name could get out later, through an inner unknown.
  may_use = @unknowns[number - 1].may_use
  for leaf in leaves {
    invariant @unknowns.size == old @unknowns.size
    invariant every at, unknown in @unknowns { unknown.solution == (old @unknowns)[at].solution }

    if leaf is :unknown(inner) {
      @unknowns[inner - 1].may_use.retain(name => may_use.has(name))
    }
  }

  proof nothing_to_replace(term, number, term)
  prove every other: Term {
    filled_term(other, with_solution(@filling, @unknowns.size, number, term))
      == replaced(filled_term(other, @filling), number, term)
  } by {
    fills_in_two_steps(other, @filling, @unknowns.size, number, term)
  }

  @filling = proof_only(with_solution(@filling, @unknowns.size, number, term))
  @unknowns[number - 1].solution = term
}

// Returns why this leaf can't be part of what the unknown stands for.
fn Symbols.objection(self, number: Size, leaf: Term, variables: [Text]) -> Text? {
  match leaf {
    :bound(level) => "the quantifier would capture {variables[level]}"
    :unknown(inner) if inner == number => "it would contain itself"
    :name(name) if @arbitrary.has(name) and not @may_use(number, name) => {
      "the arbitrary name {name} would escape: ?{number} is also used where {name} isn't in scope"
    }
    else => none
  }
}
