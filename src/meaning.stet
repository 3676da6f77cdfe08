// What it means for a formula to be true. The claims about substitution and about finished proofs
// are stated in these terms, which call none of the program's code. None of this runs.
import ./formula { Formula, Term }
import ./instances { Definition, Renaming }

// A world has any finite number of things in it, and at least one. They're numbered from 0.
// With no layers, its tables say which facts are true. A function letter that's renamed uses
// another letter's table. = is true only of a thing and itself.
pub spec data World {
  tables: Tables,
  names: List<Naming>,
  renamings: List<Renaming>,
  layers: List<Layer>,
}

// A layer defines some predicates by formulas about the layers after it. A lemma holds in these
// worlds too, which is why its instances hold.
pub spec data Layer {
  definitions: List<Definition>,
  names: List<Naming>,
  renamings: List<Renaming>,
}

pub spec data Tables {
  last_thing: Int,
  functions: List<Row>,
  facts: List<Row>,
  unknowns: List<Int>,
}

// One value of a function or a predicate. For a predicate, 0 is false.
pub spec data Row { letter: Text, inputs: List<Int>, output: Int }

pub spec data Naming { name: Text, thing: Int }

// What a part of a formula is judged in: a world, and the things that the quantifiers around it
// have picked.
pub spec data Situation { world: World, picked: List<Int> }

pub spec fn population(world: World) -> Int { max(world.tables.last_thing, 0) + 1 }

// The thing that a term stands for.
pub spec fn value(term: Term, world: World, picked: [Int]) -> Int {
  claim if picked.is_empty() { 0 <= result < population(world) }

  match term {
    :bound(level) => if level < picked.size { picked[level] } else { 0 }
    :name(name) => thing(world, named(world.names, name))
    :apply(function, arguments) => thing(
      world,
      look_up(
        world.tables.functions,
        meant(world.renamings, function, arguments.size),
        arguments.map(argument => value(argument, world, picked)),
      ),
    )
    :unknown(number) => thing(
      world,
      if number < world.tables.unknowns.size { world.tables.unknowns[number] } else { 0 },
    )
  }
}

pub spec fn values(terms: [Term], world: World, picked: [Int]) -> [Int] {
  terms.map(term => value(term, world, picked))
}

pub spec fn holds(formula: Formula, world: World, picked: [Int]) -> Bool {
  decreases (world.layers.size, size(formula))

  match formula {
    :truth(is_true) => is_true
    :atom(letter, arguments) =>
      is_fact(letter, values(arguments, world, picked), world.tables, world.layers)
    :equation(left, right) => value(left, world, picked) == value(right, world, picked)
    :negation(body) => not holds(body, world, picked)
    :binary(:conjunction, left, right) => holds(left, world, picked) and holds(right, world, picked)
    :binary(:disjunction, left, right) => holds(left, world, picked) or holds(right, world, picked)
    :binary(:implication, left, right) =>
      not holds(left, world, picked) or holds(right, world, picked)
    :binary(:equivalence, left, right) => holds(left, world, picked) == holds(right, world, picked)
    :quantified(:universal, _, body) => every one in 0..population(world) {
      holds(body, world, picked + [one])
    }
    :quantified(:existential, _, body) => any one in 0..population(world) {
      holds(body, world, picked + [one])
    }
  }
}

spec fn is_fact(letter: Text, things: [Int], tables: Tables, layers: [Layer]) -> Bool {
  decreases (layers.size, 0)

  if layers.size == 0 { return look_up(tables.facts, letter, things) != 0 }
  if layers[0].definitions.first_where(own => own.letter == letter and own.arity == things.size)
      is some(definition) {
    holds(
      definition.body,
      World { tables, names: layers[0].names, renamings: layers[0].renamings, layers: layers[1..] },
      things,
    )
  } else {
    is_fact(letter, things, tables, layers[1..])
  }
}

spec fn size(formula: Formula) -> Int {
  claim result >= 1

  match formula {
    :truth(_) | :atom(_, _) | :equation(_, _) => 1
    :negation(body) | :quantified(_, _, body) => 1 + size(body)
    :binary(_, left, right) => 1 + size(left) + size(right)
  }
}

pub spec fn holds_all(formulas: [Formula], world: World) -> Bool {
  every formula in formulas { holds(formula, world, []) }
}

// No world makes the assumptions true and the conclusion false.
pub spec fn follows(assumptions: [Formula], conclusion: Formula) -> Bool {
  every world: World {
    if holds_all(assumptions, world) { holds(conclusion, world, []) }
  }
}

// The same world, except that the name stands for this thing.
pub spec fn renamed(world: World, name: Text, one: Int) -> World {
  World { ..world, names: [Naming { name, thing: one }] + world.names }
}

pub spec fn named(names: [Naming], name: Text) -> Int {
  if names.size == 0 { return 0 }
  if names[0].name == name { names[0].thing } else { named(names[1..], name) }
}

pub spec fn meant(renamings: [Renaming], letter: Text, arity: Int) -> Text {
  if renamings.size == 0 { return letter }
  if renamings[0].letter == letter and renamings[0].arity == arity {
    renamings[0].stands_for
  } else {
    meant(renamings[1..], letter, arity)
  }
}

spec fn thing(world: World, number: Int) -> Int {
  if 0 <= number < population(world) { number } else { 0 }
}

spec fn look_up(rows: [Row], letter: Text, inputs: [Int]) -> Int {
  opaque

  if rows.first_where(row => row.letter == letter and row.inputs == inputs) is some(row) {
    row.output
  } else {
    0
  }
}

// Whether all of the term's variables belong to the first `depth` quantifiers.
pub spec fn is_within(term: Term, depth: Int) -> Bool {
  match term {
    :bound(level) => level < depth
    :apply(_, arguments) => every argument in arguments { is_within(argument, depth) }
    :name(_) | :unknown(_) => true
  }
}

pub proof fn ignores_inner_variables(term: Term, world: World, outer: [Int], inner: [Int]) {
  require is_within(term, outer.size)

  about value(term, world, outer + inner)
  claim value(term, world, outer + inner) == value(term, world, outer)

  if term is :apply(_, arguments) {
    prove every argument in arguments {
      value(argument, world, outer + inner) == value(argument, world, outer)
    } by {
      ignores_inner_variables(argument, world, outer, inner)
    }
  }
}

pub spec fn occurs_in_term(name: Str, term: Term) -> Bool {
  match term {
    :name(own) => own == name
    :apply(_, arguments) => any argument in arguments { occurs_in_term(name, argument) }
    :bound(_) | :unknown(_) => false
  }
}

pub spec fn occurs(name: Str, formula: Formula) -> Bool {
  match formula {
    :truth(_) => false
    :atom(_, arguments) => any argument in arguments { occurs_in_term(name, argument) }
    :equation(left, right) => occurs_in_term(name, left) or occurs_in_term(name, right)
    :negation(body) | :quantified(_, _, body) => occurs(name, body)
    :binary(_, left, right) => occurs(name, left) or occurs(name, right)
  }
}

proof fn term_ignores_other_names(term: Term, name: Text, world: World, one: Int, picked: [Int]) {
  require not occurs_in_term(name, term)

  about value(term, renamed(world, name, one), picked)
  claim value(term, renamed(world, name, one), picked) == value(term, world, picked)

  if term is :apply(_, arguments) {
    prove every argument in arguments {
      value(argument, renamed(world, name, one), picked) == value(argument, world, picked)
    } by {
      term_ignores_other_names(argument, name, world, one, picked)
    }
  }
}

pub proof fn ignores_other_names(
  formula: Formula,
  name: Text,
  world: World,
  one: Int,
  picked: [Int],
) {
  require not occurs(name, formula)

  about holds(formula, renamed(world, name, one), picked)
  claim holds(formula, renamed(world, name, one), picked) == holds(formula, world, picked)

  match formula {
    :truth(_) | :atom(_, _) | :equation(_, _) => {}
    :negation(body) => ignores_other_names(body, name, world, one, picked)
    :binary(_, left, right) => {
      ignores_other_names(left, name, world, one, picked)
      ignores_other_names(right, name, world, one, picked)
    }
    :quantified(_, _, body) => {
      prove every next in 0..population(world) {
        holds(body, renamed(world, name, one), picked + [next])
          == holds(body, world, picked + [next])
      } by {
        ignores_other_names(body, name, world, one, picked + [next])
      }
    }
  }
}
