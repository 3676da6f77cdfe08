// Looks for a small world in which the assumptions are true and the conclusion is false.
//
// It works the formulas out in a world that's only partly decided. Whenever it needs a fact or a
// value that isn't there, it tries each possibility in turn.
import ./formula { Formula, Sequent, Term }

const most_things = 3

// These keep the search to a fraction of a second, and within the stack.
const most_steps = 500_000
const most_cells = 1000

// A predicate or a function at some arguments. A name is a function of none.
data Cell { is_fact: Bool, symbol: Text, arguments: List<Int> }

type Stop = undecided(Cell) | out_of_time

// A fact's value is 1 if it's true. Once an equation has been worked out, it may matter how many
// things there are, even if no cell has one in it.
type Search {
  things: Int,
  cells: Map<Cell, Int> = Map(),
  steps: Int = 0,
  has_met_equation: Bool = false,
}

// Describes the world that it found. None doesn't mean that there isn't one. The sequent mustn't
// have unknowns.
pub fn find(sequent: Sequent) -> Text? {
  for things in 1..=most_things {
    var search = Search { things }
    if search.refutes(sequent) { return search.describe() }
  }

  none
}

fn Search.refutes(edit self, sequent: Sequent) -> Bool {
  if @steps > most_steps or @cells.size > most_cells { return false }

  @is_counterexample(sequent) catch e {
    :undecided(cell) = e else return false
    for value in 0..if cell.is_fact { 2 } else { @things } {
      @cells[cell] = value
      if @refutes(sequent) { return true }
    }

    _ = @cells.swap_remove(cell)
    false
  }
}

fn Search.is_counterexample(edit self, sequent: Sequent) -> Bool {
  not @is_true(sequent.conclusion, []) and sequent.assumptions.all(formula => @is_true(formula, []))
}

fn Search.is_true(edit self, formula: Formula, picked: [Int]) -> Bool {
  @steps += 1
  if @steps > most_steps { fail Stop.out_of_time }

  match formula {
    :truth(is_true) => is_true
    :atom(letter, arguments) => @look_up(true, letter, arguments, picked) == 1
    :equation(left, right) => {
      @has_met_equation = true
      @value(left, picked) == @value(right, picked)
    }
    :negation(body) => not @is_true(body, picked)
    :binary(:conjunction, left, right) => @is_true(left, picked) and @is_true(right, picked)
    :binary(:disjunction, left, right) => @is_true(left, picked) or @is_true(right, picked)
    :binary(:implication, left, right) => not @is_true(left, picked) or @is_true(right, picked)
    :binary(:equivalence, left, right) => @is_true(left, picked) == @is_true(right, picked)
    :quantified(quantifier, _, body) => {
      decisive = quantifier == :existential
      for thing in 0..@things {
        if @is_true(body, picked + [thing]) == decisive { return decisive }
      }

      not decisive
    }
  }
}

fn Search.value(self, term: Term, picked: [Int]) -> Int {
  match term {
    :bound(level) => picked[level]
    :name(name) => @look_up(false, name, [], picked)
    :apply(function, arguments) => @look_up(false, function, arguments, picked)
    :unknown(_) => panic("the sequent has no unknowns")
  }
}

fn Search.look_up(self, is_fact: Bool, symbol: Str, terms: [Term], picked: [Int]) -> Int {
  cell = Cell { is_fact, symbol, arguments: terms.map(term => @value(term, picked)) }
  @cells.get(cell) else fail Stop.undecided(cell)
}

fn Search.describe(self) -> Text {
  entries = @cells.entry_list()
    .sorted_by(entry => (entry.key.is_fact, entry.key.symbol[..], entry.key.arguments[..]))
  facts = entries.map(entry => describe_cell(entry.key, entry.value))
  if not @has_met_equation
      and entries.all(entry => entry.key.is_fact and entry.key.arguments.is_empty()) {
    return if facts.is_empty() { "in every world" } else { "when {facts.join(", ")}" }
  }

  things = List.filled_by(@things, thing => "#{thing + 1}").join(", ")
  world = "in a world of just {things}"
  if facts.is_empty() { world } else { "{world}, where {facts.join(", ")}" }
}

fn describe_cell(cell: Cell, value: Int) -> Text {
  arguments = cell.arguments.map(thing => "#{thing + 1}").join(", ")
  subject = if arguments.is_empty() { cell.symbol } else { "{cell.symbol}({arguments})" }
  if cell.is_fact { "{subject} is {value == 1}" } else { "{subject} is #{value + 1}" }
}
