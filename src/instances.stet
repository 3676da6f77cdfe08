// Instances of a lemma, in which formulas stand for its predicate letters, terms for its
// constants, and function letters for its own. Its = stands only for =.
import ./formula { Formula, Term }
import ./meaning { Layer, Naming, Situation, World, holds, meant, named, population, value, values }
import ./substitution { says_the_same, substitute, uses_only_outer }
import ./syntax

// The body's first `arity` variables are the letter's arguments.
pub data Definition { letter: Text, arity: Size, body: Formula }
pub data Constant { name: Text, term: Term }
pub data Renaming { letter: Text, arity: Size, stands_for: Text }

// A letter or a constant that isn't listed stands for itself.
pub data Instance {
  definitions: List<Definition> = [],
  constants: List<Constant> = [],
  functions: List<Renaming> = [],
}

// The formula lies under `depth` quantifiers.
pub fn Instance.apply(self, formula: Formula, depth: Size = 0) -> Formula {
  claim result == syntax.applied(self, formula, depth)

  // Nothing is captured: the result says what the formula does once its letters are reinterpreted.
  claim every situation: Situation {
    if situation.picked.size == depth { is_instance(result, formula, self, situation) }
  }

  match formula {
    :truth(_) => formula
    :atom(letter, arguments) => {
      terms = arguments.map(argument => @apply_to_term(argument))
      prove every situation: Situation {
        values(terms, situation.world, situation.picked)
          == values(arguments, reinterpreted(situation.world, self), situation.picked)
      }

      definition = @definitions.first_where(own => own.letter == letter and own.arity == terms.size)
        else return :atom(letter, terms)
      substitute(definition.body, terms, depth)
    }
    :equation(left, right) => :equation(@apply_to_term(left), @apply_to_term(right))
    :negation(body) => :negation(@apply(body, depth))
    :binary(connective, left, right) =>
      :binary(connective, @apply(left, depth), @apply(right, depth))
    :quantified(quantifier, variable, body) => {
      applied = @apply(body, depth + 1)
      prove every situation: Situation {
        every one in 0..population(situation.world) {
          if situation.picked.size == depth {
            holds(applied, situation.world, situation.picked + [one])
              == holds(body, reinterpreted(situation.world, self), situation.picked + [one])
          }
        }
      }

      :quantified(quantifier, variable, applied)
    }
  }
}

fn Instance.apply_to_term(self, term: Term) -> Term {
  claim result == syntax.applied_to_term(self, term)
  claim every situation: Situation {
    value(result, situation.world, situation.picked)
      == value(term, reinterpreted(situation.world, self), situation.picked)
  }

  match term {
    :name(name) => {
      prove every situation: Situation {
        named(reinterpreted(situation.world, self).names, name)
          == thing_for(name, @constants, situation.world)
      } by {
        first_naming_wins(name, @constants, situation.world)
      }

      constant = @constants.first_where(own => own.name == name) else return term
      if not uses_only_outer(constant.term, 0) { panic("a term has a variable that nothing binds") }
      prove every situation: Situation {
        value(constant.term, situation.world, situation.picked)
          == value(constant.term, situation.world, [])
      } by {
        meaning.ignores_inner_variables(constant.term, situation.world, [], situation.picked)
      }

      constant.term
    }
    :apply(function, arguments) => {
      prove every situation: Situation {
        meant(reinterpreted(situation.world, self).renamings, function, arguments.size) == meant(
          situation.world.renamings,
          syntax.function_for(function, arguments.size, @functions),
          arguments.size,
        )
      } by {
        first_renaming_wins(function, arguments.size, @functions, situation.world)
      }

      renaming =
        @functions.first_where(own => own.letter == function and own.arity == arguments.size)
      :apply(
        renaming?.stands_for else function,
        arguments.map(argument => @apply_to_term(argument)),
      )
    }
    :bound(_) | :unknown(_) => term
  }
}

// The world in which each letter and constant means what the instance puts in its place.
pub spec fn reinterpreted(world: World, instance: Instance) -> World {
  World {
    tables: world.tables,
    names: namings(instance.constants, world) + world.names,
    renamings: renamings(instance.functions, world) + world.renamings,
    layers: [
      Layer { definitions: instance.definitions, names: world.names, renamings: world.renamings },
    ] + world.layers,
  }
}

pub spec fn is_instance(
  applied: Formula,
  formula: Formula,
  instance: Instance,
  situation: Situation,
) -> Bool {
  holds(applied, situation.world, situation.picked)
    == holds(formula, reinterpreted(situation.world, instance), situation.picked)
}

spec fn namings(constants: [Constant], world: World) -> [Naming] {
  constants.map(constant => Naming { name: constant.name, thing: value(constant.term, world, []) })
}

spec fn renamings(functions: [Renaming], world: World) -> [Renaming] {
  functions.map(own => Renaming {
    ..own,
    stands_for: meant(world.renamings, own.stands_for, own.arity),
  })
}

spec fn thing_for(name: Text, constants: [Constant], world: World) -> Int {
  if constants.first_where(own => own.name == name) is some(constant) {
    value(constant.term, world, [])
  } else {
    named(world.names, name)
  }
}

proof fn first_naming_wins(name: Text, constants: [Constant], world: World) {
  claim named(namings(constants, world) + world.names, name) == thing_for(name, constants, world)

  if constants.size > 0 { first_naming_wins(name, constants[1..], world) }
}

proof fn first_renaming_wins(letter: Text, arity: Int, functions: [Renaming], world: World) {
  claim meant(renamings(functions, world) + world.renamings, letter, arity)
    == meant(world.renamings, syntax.function_for(letter, arity, functions), arity)

  if functions.size > 0 { first_renaming_wins(letter, arity, functions[1..], world) }
}
