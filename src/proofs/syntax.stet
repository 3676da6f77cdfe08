// Lemmas on where the leaves of a formula come from.
part of syntax

// Filling in adds just the leaves of the terms that it puts in.
pub proof fn leaves_of_filled_term(term: Term, filling: Filling, leaf: Term) {
  about term_has(filled_term(term, filling), leaf)
  claim term_has(filled_term(term, filling), leaf)
    == ((term_has(term, leaf) and leaf is not :unknown(_)) or any number: Size {
      term_has(term, :unknown(number)) and term_has(term_for(number, filling), leaf)
    })

  if term is :apply(_, arguments) {
    prove every argument in arguments {
      term_has(filled_term(argument, filling), leaf)
        == ((term_has(argument, leaf) and leaf is not :unknown(_)) or any number: Size {
          term_has(argument, :unknown(number)) and term_has(term_for(number, filling), leaf)
        })
    } by {
      leaves_of_filled_term(argument, filling, leaf)
    }
  }
}

pub proof fn leaves_of_filled(formula: Formula, filling: Filling, leaf: Term) {
  about has(filled(formula, filling), leaf)
  claim if has(filled(formula, filling), leaf) {
    (has(formula, leaf) and leaf is not :unknown(_)) or any number: Size {
      has(formula, :unknown(number)) and term_has(term_for(number, filling), leaf)
    }
  }
}

pub proof fn leaves_of_substituted_term(body: Term, terms: [Term], depth: Size, leaf: Term) {
  about term_has(substituted_term(body, terms, depth), leaf)
  claim if term_has(substituted_term(body, terms, depth), leaf) and leaf is not :bound(_) {
    term_has(body, leaf) or any level: Size {
      level < terms.size and term_has(body, :bound(level)) and term_has(terms[level], leaf)
    }
  }
}

pub proof fn leaves_of_substituted(body: Formula, terms: [Term], depth: Size, leaf: Term) {
  about has(substituted(body, terms, depth), leaf)
  claim if has(substituted(body, terms, depth), leaf) and leaf is not :bound(_) {
    has(body, leaf) or any level: Size {
      level < terms.size and has(body, :bound(level)) and term_has(terms[level], leaf)
    }
  }
}

pub proof fn leaves_of_applied_term(instance: Instance, term: Term, leaf: Term) {
  about term_has(applied_to_term(instance, term), leaf)
  claim if term_has(applied_to_term(instance, term), leaf) {
    instance_has(instance, leaf) or (term_has(term, leaf) and not replaces(instance, leaf))
  }
}

pub proof fn leaves_of_applied(instance: Instance, formula: Formula, depth: Size, leaf: Term) {
  about has(applied(instance, formula, depth), leaf)
  claim if has(applied(instance, formula, depth), leaf) and leaf is not :bound(_) {
    instance_has(instance, leaf) or (has(formula, leaf) and not replaces(instance, leaf))
  }
}
