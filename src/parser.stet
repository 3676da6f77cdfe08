// Reads the notation that students type. README.md describes it.
import scan { Scanner }
import ./formula { Connective, Formula, Quantifier, Sequent, Term }
import ./refusal { refuse }
import ./syntax { has_no_unknowns }

// This keeps everything that walks a formula well within the stack.
const max_nesting = 1000

const digits = ascii_set("0123456789")
const name_chars = ascii_set_where(c => c is 'a'..='z' | '0'..='9' | '_' | '\'')
const letter_chars = ascii_set_where(c => c is 'A'..='Z' | 'a'..='z' | '0'..='9' | '_' | '\'')
const keywords = ["and", "exists", "false", "forall", "not", "or", "true"]
const unequal_signs = ["≠", "!="]

// Each binds more tightly than the one before it.
const connectives: [Connective; 4] = [:equivalence, :implication, :disjunction, :conjunction]

// `variables` has the names that are bound at this point, the outermost first.
type Parser { input: Scanner, variables: List<Text> }

// Reads a formula, or assumptions and a conclusion, as in "P, P -> Q |- Q".
pub fn parse_claim(text: Str) -> Sequent {
  claim if succeeds { has_no_unknowns(result) }

  var parser = Parser { input: scan.new(text), variables: [] }
  sequent = parser.sequent() catch TooDeep(_) { refuse_nesting() }
  parser.finish()
  if sequent.formulas().any(formula => formula.leaves().any(term => term is :unknown(_))) {
    refuse("A claim can't have an unknown in it.")
  }

  sequent
}

// The parameters are read as if quantifiers around the formula had bound them.
pub fn parse_formula(text: Str, parameters: [Text] = []) -> Formula {
  var parser = Parser { input: scan.new(text), variables: copy parameters }
  formula = parser.formula() catch TooDeep(_) { refuse_nesting() }
  parser.finish()
  formula
}

pub fn parse_term(text: Str) -> Term {
  var parser = Parser { input: scan.new(text), variables: [] }
  term = parser.term() catch TooDeep(_) { refuse_nesting() }
  parser.finish()
  term
}

pub fn parse_function_letter(text: Str) -> Text {
  letter = text.trim()
  if letter.is_empty() or letter.skip(0, name_chars) < letter.size {
    refuse("Type just a function letter, in lower case, such as g.")
  }

  letter
}

fn refuse_nesting() -> never { refuse("That's nested too deeply to read.") }

fn Parser.sequent(edit self) -> Sequent {
  if @eat(["|-", "⊢"]) { return Sequent { assumptions: [], conclusion: @formula() } }

  var formulas: List<Formula> = [@formula()]
  while @eat([","]) { formulas.push(@formula()) }
  if @eat(["|-", "⊢"]) {
    return Sequent { assumptions: formulas, conclusion: @formula() }
  }

  if formulas.size > 1 { @expected("|- and a conclusion") }
  Sequent { assumptions: [], conclusion: formulas[0] }
}

// Reads a formula whose connectives are at position `loosest` or later. All group to the right.
fn Parser.formula(edit self, loosest: Size = 0) -> Formula {
  max_depth max_nesting

  var left = @operand()
  for position in reverse loosest..connectives.size {
    connective = connectives[position]
    if @eat_connective(connective) { left = :binary(connective, left, @formula(position)) }
  }

  left
}

fn Parser.eat_connective(edit self, connective: Connective) -> Bool {
  _ = @input.skip_to_token()
  match connective {
    :conjunction => @eat(["∧", "&", `/\`]) or @eat_keyword("and")
    :disjunction =>
      not @input.rest.starts_with("|-") and (@eat(["∨", "|", `\/`]) or @eat_keyword("or"))
    :implication => @eat(["→", "->"])
    :equivalence => @eat(["↔", "<->"])
  }
}

fn Parser.operand(edit self) -> Formula {
  max_depth max_nesting

  if @is_at_equation() { return @equation() }
  if @eat(["¬", "~"]) or @eat_keyword("not") { return :negation(@operand()) }
  if @eat(["∀"]) or @eat_keyword("forall") { return @quantified(:universal) }
  if @eat(["∃"]) or @eat_keyword("exists") { return @quantified(:existential) }
  if @eat(["⊥"]) or @eat_keyword("false") { return :truth(false) }
  if @eat(["⊤"]) or @eat_keyword("true") { return :truth(true) }
  if @eat(["("]) {
    inner = @formula()
    if not @eat([")"]) { @expected("a connective or )") }
    return inner
  }

  if @input.skip_to_token() is not some('A'..='Z') { @expected("a formula, such as P or R(a, b),") }
  letter: Text = @input.eat_word(letter_chars)
  arguments = @arguments()
  if is_at_sign(@input) {
    refuse("= goes between terms, which are in lower case. Between formulas, write <->.")
  }

  :atom(letter, arguments)
}

fn Parser.equation(edit self) -> Formula {
  left = @term()
  is_negated = @eat(unequal_signs)
  if not is_negated and not @eat(["="]) { @expected("= or !=") }

  equation = Formula.equation(left, @term())
  if is_at_sign(@input) {
    refuse("An equation has just two sides. Join two equations with &.")
  }

  if is_negated { :negation(equation) } else { equation }
}

// Only the sign after a term tells it from a keyword or a quantifier's next variable. Compare
// "forall x f(x) = a" with "forall x y (x = y)".
fn Parser.is_at_equation(self) -> Bool {
  var ahead = copy @input
  _ = ahead.eat_token("?")
  if ahead.eat_word(name_chars).is_empty() { return false }

  var depth = if ahead.eat_token("(") { 1 } else { 0 }
  while depth > 0 {
    next = ahead.next() else return false
    if next == '(' { depth += 1 }
    if next == ')' { depth -= 1 }
  }

  is_at_sign(ahead)
}

// Someone who types => means an arrow.
fn is_at_sign(take ahead: Scanner) -> Bool {
  if ahead.eat_token("=>") { return false }
  ahead.eat_token("=") or unequal_signs.any(sign => ahead.eat_token(sign))
}

// After a dot the scope runs as far right as it can. Without one, it's as short as that of ¬.
fn Parser.quantified(edit self, quantifier: Quantifier) -> Formula {
  max_depth max_nesting

  if not @is_at_variable() { @expected("a variable, such as x,") }
  variable: Text = @input.eat_word(name_chars)
  @variables.push(variable)
  body = if @is_at_variable() and not @is_at_equation() {
    @quantified(quantifier)
  } else if @eat(["."]) {
    @formula()
  } else {
    @operand()
  }

  _ = @variables.pop()
  :quantified(quantifier, variable, body)
}

fn Parser.is_at_variable(self) -> Bool {
  var ahead = copy @input
  word = ahead.eat_word(name_chars)
  word.get(0) is some('a'..='z') and not keywords.has(word)
}

fn Parser.arguments(edit self) -> List<Term> {
  if not @eat(["("]) { return [] }

  var terms: List<Term> = [@term()]
  while @eat([","]) { terms.push(@term()) }
  if not @eat([")"]) { @expected("a comma or )") }
  terms
}

fn Parser.term(edit self) -> Term {
  max_depth max_nesting

  if @eat(["?"]) {
    number = @input.eat_while(digits).to_int() else @expected("the number of an unknown")
    return :unknown(Size.of(number) else refuse("There's no unknown ?{number}."))
  }

  name: Text = @input.eat_word(name_chars)
  if name.is_empty() { @expected("a term in lower case, such as a or f(x),") }

  arguments = @arguments()
  if not arguments.is_empty() { return :apply(name, arguments) }
  if @variables.find_last_where(variable => variable == name) is some(level) {
    :bound(level)
  } else {
    :name(name)
  }
}

fn Parser.eat(edit self, spellings: [Str]) -> Bool {
  spellings.any(token => @input.eat_token(token))
}

fn Parser.eat_keyword(edit self, keyword: Str) -> Bool { @input.eat_keyword(keyword, letter_chars) }

fn Parser.finish(edit self) {
  if @input.skip_to_token() is not none { @expected("a connective or the end") }
}

fn Parser.expected(self, what: Str) -> never {
  rest = @input.rest.trim()
  refuse(
    if rest.is_empty() {
      "Expected {what} at the end."
    } else {
      "Expected {what} at \"{rest.first_bytes(24)}\"."
    }
  )
}
