// Using a lemma and answering its questions, as the student sees it.
import random
import system { FakeDisk, FakeLog }
import ../formula { Formula, Term }
import ../goldens { golden_library }
import ../lemmas { variables_up_to }
import ../proof { Proof }
import ../shelf { Shelf }
import ../substitution { is_same }
import ../windows { backspace, down, left, open_window, right, screen_after, shift_tab }

with Fs, Disk, FileInfo, FileControl = FakeDisk.new(), Log = FakeLog.new()

fn prove_both() {
  _ = screen_after("forall x. P(x) & Q(x) |- forall x P(x)\rfFA\rboth\r")
}

// Returns the variables of the question on the screen, and checks that they avoid the used names.
fn variables_asked(screen: Str, plain: [Str], used: [Text]) -> List<Text> {
  (_, some(rest)) = screen.cut_text("What does ") else panic("there's a question")
  (heading, _) = rest.cut_text(" stand for")
  variables = heading.split_in(ascii_set("(), "))
    .filter(word => not word.is_empty())[1..]
    .map(word => "{word}")
  expect variables.size == plain.size
  for at, variable in variables {
    expect variable.trim_chars("'") == plain[at] and not used.has(variable)
    expect variable == plain[at] or used.has(variable.trim_suffix("'"))
  }

  variables
}

fn open_conclusions(work: Proof) -> List<Formula> {
  work.open_goals().map(id => work.goal(id).conclusion)
}

test "a lemma is offered, asks for its open letters, and explains a refusal" {
  expect screen_after("P\rL").contains("There are no lemmas yet.")
  _ = screen_after("P -> Q, ~Q |- ~P\rnNI\rtollens\r")

  start = "A -> B & C, ~(B & C) |- ~A\r"
  expect screen_after(start).contains("L lemma")
  expect screen_after(start + "L1").contains("What does Q stand for in tollens?")
  expect screen_after(start + "L\rB &\r").contains("Expected a formula")
  expect screen_after(start + "L\rB & C\r\r\r\r").contains("saved as the lemma")
  expect open_window(left + "dy").screen
    .contains(`"tollens" can't be deleted, because "proof" uses it.`)

  expect not screen_after("A & B\r").contains("L lemma")
  expect screen_after("A & B\rL1").contains("tollens concludes ¬P, which doesn't match the goal")
}

test "a constant called x can be named in the answer for a lemma's letter" {
  prove_both()
  start = "forall y. R(x, y) & S(x, y) |- forall y R(x, y)\rL1"
  expect screen_after(start).contains("What does Q(x') stand for in both?")
  expect screen_after(start + "S(x, x')\r").contains("▸ ∀x' (R(x, x') ∧ S(x, x'))  open")
  expect screen_after(start + "S(x, x')\r\r\r").contains("saved as the lemma")
  reopened = open_window(left + down + "\r").screen
  expect reopened.contains("Proof: finished") and reopened.contains("∀x' (R(x, x') ∧ S(x, x'))")

  expect screen_after("forall y. R(y) & S(x, y) |- forall y R(y)\rL1S(x, x')\r\r")
    .contains("Proof: finished")
}

test "without a clash, the question is about x" {
  prove_both()
  start = "forall y. R(c, y) & S(c, y) |- forall y R(c, y)\rL1"
  expect screen_after(start).contains("What does Q(x) stand for in both?")
  expect screen_after(start + "S(c, x)\r\r").contains("Proof: finished")
}

test "every name in an answer means what it does in the proof, now and later" (seed: u16) {
  _ = screen_after(
    "P, Z, forall x Q(x), forall x y R(x, y), forall p q r s T(p, q, r, s) |- P\r\r\r"
  )
  var rng = random.new(seed), window = open_window()
  names: List<Text> = ["x", "x", "x'", "x''", "y", "y'", "x1", "x4", "x4'", "c"]
  var used = List.filled_by(3, _ => names[rng.below(names.size)])

  // One name is in the claim, and the others are typed in a branch that the lemma isn't in.
  start = "nA({used[0]}) & exists w B(w)\ra\te={used[1]}\rhC({used[2]})\r{shift_tab}L1"
  var screen = window.press(start), meant = List<Formula>()
  plain: List<List<Str>> = [[], ["x"], ["x", "y"], ["x1", "x2", "x3", "x4"]]
  for letter in plain {
    variables = variables_asked(screen, letter, used)
    if rng.choice(names) is some(name) and not variables.has(name) { used.push(name) }
    screen = window.press("S({(variables + used).join(", ")})\r")

    terms = variables_up_to(letter.size) + used.map(name => Term.name(name))
    var formula = Formula.atom("S", terms)
    for _ in letter { formula = :quantified(:universal, "v", formula) }
    meant.push(formula)
  }

  // Taking back the other branch's steps frees its names, and makes the lemma's step again.
  for keys in ["s\r", down.repeat(5) + backspace + "s"] {
    _ = window.press(keys)
    library = Shelf.load("library.json").library
    for work in [
      copy window.workspace().proof(),
      copy library.open(library.entries[1].record).now.proof.value,
    ] {
      for at, formula in meant { expect is_same(open_conclusions(work)[at + 1], formula) }
    }
  }

  expect window.workspace().proof().step_count() == 2
}

test "an answer that was saved before variables got primes keeps its meaning" {
  Fs.files["library.json"] = golden_library(4).into_bytes()
  goal = "▸ ∀x' (R(x, x') ∧ S(x', y))  open"
  expect open_window(right + "\r").screen.contains(goal)
  expect open_window(right + "\rfsu").screen.contains(goal)
  expect open_window(right + "\ru").screen.contains(goal)
}

test "a lemma about f serves for g, but its = stands only for =" {
  _ = screen_after("a = b |- f(a) = f(b)\rD1dsame\r")
  expect screen_after("g(c) = g(d)\r").contains("L lemma")
  expect screen_after("g(c) = g(d)\rL").contains("leaves c = d")
  expect screen_after("g(c) = g(d)\rL1").contains("▸ c = d  open")
  expect screen_after("g(c) = h(d)\rL").contains("doesn't fit")
  expect screen_after("g(c) = h(d)\rL1").contains("with g for f,")
  expect screen_after("R(g(c), g(d))\rL").contains("doesn't fit")
  expect screen_after("R(g(c), g(d))\rL1").contains("equation, but R(g(c), g(d)) is atomic.")
}

test "the student is asked for a function letter that the goal doesn't decide" {
  _ = screen_after("forall x R(x, f(x)) |- forall x exists y R(x, y)\rfFe\rtotal\r")
  start = "forall x exists y S(x, y)\rL"
  expect screen_after(start).contains("leaves ∀x S(x, [f](x)), once you've chosen f")
  expect screen_after(start + "1").contains("What does f stand for in total?")
  expect screen_after(start + "1" + each("", "G", "g(x)", "[f]") + "\r")
    .contains("Type just a function letter")
  expect screen_after(start + "1g\rs\r").contains("▸ ∀x S(x, g(x))  open")
  expect open_window(right + "\r").screen.contains("▸ ∀x S(x, g(x))  open")
  expect open_window(left + "dy").screen
    .contains(`"total" can't be deleted, because "proof" uses it.`)
}
