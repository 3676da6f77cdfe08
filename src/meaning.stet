// What it means for a formula to be true. The claims about substitution and about finished proofs
// are stated in these terms, which call none of the program's code. None of this runs.
import ./formula { Formula, Term }

// A world has any finite number of things in it, and at least one. They're numbered from 0.
pub spec data World { tables: Tables, names: List<Naming> }

pub spec data Tables {
  last_thing: Int,
  functions: List<Row>,
  facts: List<Row>,
  unknowns: List<Int>,
}

// One value of a function or a predicate. For a predicate, 0 is false.
pub spec data Row { letter: Text, inputs: List<Int>, output: Int }

pub spec data Naming { name: Text, thing: Int }

// A place inside a formula: a world, and the things that the quantifiers so far have picked.
pub spec data Place { world: World, picked: List<Int> }

pub spec fn population(world: World) -> Int { max(world.tables.last_thing, 0) + 1 }

// The thing that a term stands for.
pub spec fn value(term: Term, world: World, picked: [Int]) -> Int {
  match term {
    :bound(level) => if level < picked.size { picked[level] } else { 0 }
    :name(name) => thing(world, named(world.names, name))
    :apply(function, arguments) => thing(
      world,
      look_up(
        world.tables.functions,
        function,
        arguments.map(argument => value(argument, world, picked)),
      ),
    )
    :unknown(number) => thing(
      world,
      if number < world.tables.unknowns.size { world.tables.unknowns[number] } else { 0 },
    )
  }
}

pub spec fn values(terms: [Term], world: World, picked: [Int]) -> [Int] {
  terms.map(term => value(term, world, picked))
}

pub spec fn holds(formula: Formula, world: World, picked: [Int]) -> Bool {
  match formula {
    :truth(is_true) => is_true
    :atom(letter, arguments) =>
      look_up(world.tables.facts, letter, values(arguments, world, picked)) != 0
    :negation(body) => not holds(body, world, picked)
    :binary(:conjunction, left, right) => holds(left, world, picked) and holds(right, world, picked)
    :binary(:disjunction, left, right) => holds(left, world, picked) or holds(right, world, picked)
    :binary(:implication, left, right) =>
      not holds(left, world, picked) or holds(right, world, picked)
    :binary(:equivalence, left, right) => holds(left, world, picked) == holds(right, world, picked)
    :quantified(:universal, _, body) => every one in 0..population(world) {
      holds(body, world, picked + [one])
    }
    :quantified(:existential, _, body) => any one in 0..population(world) {
      holds(body, world, picked + [one])
    }
  }
}

// The same world, except that the name stands for this thing.
pub spec fn renamed(world: World, name: Text, one: Int) -> World {
  World { ..world, names: [Naming { name, thing: one }] + world.names }
}

pub spec fn named(names: [Naming], name: Text) -> Int {
  if names.size == 0 { return 0 }
  if names[0].name == name { names[0].thing } else { named(names[1..], name) }
}

spec fn thing(world: World, number: Int) -> Int {
  if 0 <= number < population(world) { number } else { 0 }
}

spec fn look_up(rows: [Row], letter: Text, inputs: [Int]) -> Int {
  opaque

  if rows.first_where(row => row.letter == letter and row.inputs == inputs) is some(row) {
    row.output
  } else {
    0
  }
}

// Whether all of the term's variables belong to the first `depth` quantifiers.
pub spec fn is_within(term: Term, depth: Int) -> Bool {
  match term {
    :bound(level) => level < depth
    :apply(_, arguments) => every argument in arguments { is_within(argument, depth) }
    :name(_) | :unknown(_) => true
  }
}

pub proof fn ignores_inner_variables(term: Term, world: World, outer: [Int], inner: [Int]) {
  require is_within(term, outer.size)

  about value(term, world, outer + inner)
  claim value(term, world, outer + inner) == value(term, world, outer)

  if term is :apply(_, arguments) {
    prove every argument in arguments {
      value(argument, world, outer + inner) == value(argument, world, outer)
    } by {
      ignores_inner_variables(argument, world, outer, inner)
    }
  }
}
