import random
import system { FakeDisk, FakeLog }
import ./exercises
import ./formula { Formula, Term }
import ./lemmas { variables_up_to }
import ./moves { Move }
import ./proof { Proof }
import ./samples { proof_after }
import ./shelf { Shelf }
import ./substitution { is_same }
import ./windows {
  Window, backspace, down, escape, left, open_window, page_up, right, screen_after, shift_tab, up,
}

with Fs, Disk, FileInfo, FileControl = FakeDisk.new(), Log = FakeLog.new()

test "a claim is shown as it was understood" { expect screen_after("P & Q").contains("P ∧ Q") }

test "the notation's help shows equations" {
  expect screen_after("")
    .contains("f(a) = b   a != b                 two terms are the same thing, or aren't")
}

test "¬I on a ≠ b assumes a = b" {
  screen = screen_after(each("~a = b", "a != b", "a ≠ b") + "\rn")
  expect screen.contains("⊢ a ≠ b  by ¬I") and screen.contains("│1. a = b")
  expect screen.contains("▸ ⊥  open")
}

test "each rule has its key" {
  for keys in [
    "P & Q -> Q & P\riAa\r\r",
    "P | Q -> Q | P\riOr\rl\r",
    "P <-> Q, ~Q |- ~P\rnNBI4\r",
    "true <-> (false -> P)\rbiXt",
    "~~P |- P\rcN1\r",
    "exists x forall y R(x, y) |- forall y exists x R(x, y)\rfEFe\r",
    "P |- P\rhP | P\rl\r\r",
  ] {
    expect screen_after(keys).contains("Proof: finished")
  }
}

test "neither Enter nor d turns an equation round" {
  start = "a = b |- b = a\r"
  expect screen_after(start + "\r").contains("Assumption 1 doesn't match the goal: a isn't b.")
  expect screen_after(start + "d").contains("The sides of b = a don't match: b isn't a.")
  expect screen_after(start + "\rdu").contains("There's nothing to undo.")
  expect not screen_after(start).contains("d =I")
}

test "d settles unknowns as any match does" {
  expect screen_after("exists x x = f(a)\re").contains("d =I")
  expect screen_after("exists x x = f(a)\re?").contains("Try =I (press d)")
  expect screen_after("exists x x = f(a)\red").contains("Proof: finished")
  expect screen_after("exists x x = f(x)\red")
    .contains("?1 can't be f(?1), because it would contain")
  expect screen_after("exists y forall x x = y\refd").contains("the arbitrary name a")
  expect screen_after("exists y forall x x = y\refd").contains("▸ a = ?1  open")
}

test "D asks which result, unless there's only one" {
  start = "a = b |- b = a\r"
  expect screen_after(start).contains("D =E 1")
  expect screen_after(start + "D").contains("which of these 2 results?")
  expect screen_after(start + "D").contains("1. b = b")
    and screen_after(start + "D").contains("2. a = a")
  expect screen_after(start + "D1d").contains("Proof: finished")
  expect screen_after(start + "D2d").contains("Proof: finished")
  expect screen_after("a = b |- R(a, a)\rD3").contains("▸ R(b, b)  open")
  expect screen_after("x = b |- forall x R(x, b)\rD").contains("▸ ∀x' R(x', x)  open")

  screen = screen_after("a = b, P(a) |- Q\rD")
  expect screen.contains("││2. P(a)") and screen.contains("││3. P(b)")
  expect screen.contains("by =E 1 on 2")
}

test "an equation with no place isn't offered, and D says what wasn't found" {
  expect not screen_after("a = b |- P(c)\r").contains("=E")
  expect screen_after("a = b |- P(c)\rD").contains("neither a nor b was found.")
  expect screen_after("c = d, a = b |- P(a)\r").contains("D =E 2 ")
  expect screen_after("P |- Q\rD").contains("=E needs an assumption of the form s = t")
}

test "D settles an unknown, which is saved and can be undone" {
  screen = screen_after("forall x f(x) = x, P(a) |- P(f(a))\rFD1s\r")
  reopened = open_window(right + "\r").screen
  for shown in [screen, reopened] {
    expect shown.contains("▸ P(a)  open") and shown.contains("││3. f(a) = a")
  }

  undone = open_window(right + "\ru").screen
  expect undone.contains("▸ P(f(a))  open") and undone.contains("││3. f(?1) = ?1")
}

test "an equation frees no variable, and lets no name escape" {
  start = "forall x f(x) = x |- forall y P(f(y))\r"
  expect screen_after(start + "FD").contains("neither f(?1) nor ?1 was found.")
  expect screen_after(start + "FD").contains("holds a quantifier's variable is never a place.")
  expect screen_after(start + "FfD").contains("neither f(?1) nor ?1 was found.")
  expect screen_after(start + "FfD").contains("the arbitrary name a would escape")
  expect screen_after(start + "fFD1").contains("▸ P(a)  open")
}

test "the selected goal has its own assumptions and rules" {
  start = "P | Q |- R & (S -> S)\raO"
  expect screen_after(start).contains("│2. P") and screen_after(start).contains("O ∨E 1   c RAA")
  expect screen_after(start + "\t").contains("│2. Q")
  expect not screen_after(start + shift_tab).contains("│2.")
  expect screen_after(start + shift_tab).contains("i →I")
  expect screen_after(start + up + "i").contains("This line has its step already.")
}

test "the arrows go to the next open goal and the one before" {
  start = "P & Q & R\ra{right}a"
  expect screen_after(start).contains("▸ Q  open")
  expect screen_after(start + left).contains("▸ P  open")
  expect screen_after(start + left + right + right).contains("▸ R  open")
}

test "a rule that fits many assumptions is listed with the first four" {
  expect screen_after("A & B, B & C, C & D, D & E, E & F |- G\r").contains("│A ∧E 1,2,3,4,… ")
}

test "arbitrary names go on from e to a1, and are listed beside the proof" {
  screen = screen_after("forall u v w x y z R(u, v, w, x, y, z)\rffffff")
  expect screen.contains("▸ R(a, b, c, d, e, a1)  open")
  expect screen.contains("││Arbitrary: a, b, c, d, e,") and screen.contains("││a1 ")
}

test "a menu asks which assumption, and Esc leaves it" {
  start = "P(a), P(b) |- exists x P(x)\re\r"
  expect screen_after(start).contains("Match which assumption?")
  expect screen_after(start + down + "\r").contains("by ∃I with b")
  expect screen_after(start + "1").contains("by ∃I with a")
  expect screen_after(start + escape).contains("▸ P(?1)")
}

test "12 in a menu chooses the twelfth assumption, and not the second" {
  start = "P, A & B, P, P, P, P, P, P, P, P, P, C & D |- C\rA"
  expect screen_after(start + "12").contains("by ∧E 12")
}

test "a menu waits for another digit only if one could follow" {
  start = "A & B, C & D, P, P, P, P, P, P, P, P, P, E & F |- C\rA"
  expect screen_after(start + "2").contains("by ∧E 2")
  expect screen_after(start + "1").contains("Type another digit, or press Enter for 1.")
  expect screen_after(start + "1\r").contains("by ∧E 1 ")
  expect screen_after(start + "13").contains("There's no number 13 in this list.")

  // A wrong number or an arrow starts the number again.
  expect screen_after(start + "132").contains("by ∧E 2")
  expect screen_after(start + "1" + down + "2").contains("by ∧E 2")
}

// Types the keys at a menu, and Enter if it's still waiting. Returns the moves that were made.
fn moves_chosen(take window: Window, keys: Str) -> List<Move> {
  _ = window.press(keys)
  if window.has_menu() { _ = window.press("\r") }
  window.workspace().proof().actions.map(action => action.move)
}

test "any number in a menu chooses what's listed beside it" (seed: u16) {
  var rng = random.new(seed)
  premises = List.filled_by(rng.below(130), _ => if rng.below(4) == 0 { "A & B" } else { "P" })
  var window = open_window()
  window.app.typed = "A & B, {(premises + ["A & B"]).join(", ")} |- true"
  if seed % 2 == 0 {
    truth = proof_after("true", [:on_goal(:true_intro)])
    for number in 0..=rng.below(25) {
      window.app.shelf.change(:put(Record.of("{number}", truth), [], none))
    }
  }

  _ = window.press(if seed % 2 == 0 { "n\rL" } else { "n\rA" })
  :choosing(menu) = window.workspace().mode else panic("there's a menu")
  choice = menu.choices[rng.below(menu.choices.size)]
  expect moves_chosen(window, "{choice.number}") == [choice.move]
}

test "refusals are explained" {
  expect screen_after("P\r\r").contains("There are no assumptions in scope")
  expect screen_after("Q |- P\r\r").contains("The goal P is atomic with the letter P, and no")
  expect screen_after("Q |- P\rA").contains("∧E needs an assumption of the form A ∧ B")
  expect screen_after("exists x forall y. P(y) -> P(x)\refi\r")
    .contains("?1 can't be a, because the arbitrary name a")
  expect screen_after("exists x forall y. P(y) -> P(x)\refi").contains("?1 can't use a")
  expect screen_after("P\rhQ &\r").contains("Expected a formula")
}

test "Enter explains the three newest assumptions that nearly match" {
  screen = screen_after("P(a), P(b), P(c), P(d) |- P(e)\r\r")
  expect screen.lines().filter(line => line.contains("Assumption")).map(line => line.trim()) == [
    "Assumption 4 doesn't match the goal: d isn't e.",
    "Assumption 3 doesn't match the goal: c isn't e.",
    "Assumption 2 doesn't match the goal: b isn't e.",
  ]
}

test "= needs an unknown, and ? needs an open goal" {
  expect screen_after("P -> P\r=").contains("There's no unknown at this goal.")

  var window = open_window("nP -> P\ri\r{escape}")
  expect window.press("?").contains("The proof is finished.")
}

test "a match says what each unknown that it settled is now" {
  expect screen_after("R(a, f(b)), S |- exists x y. R(x, y) & S\reea\r")
    .contains("?1 is now a. ?2 is now f(b).")
}

test "an unknown is settled by hand, and undo unsettles it" {
  start = "exists x. P(x) & Q(x)\rea=f(c)\r"
  expect screen_after(start).contains("○ Q(f(c))")
    and screen_after(start).contains("?1 is now f(c).")
  expect screen_after(start + "u").contains("○ Q(?1)")
  expect screen_after(start + "uU").contains("○ Q(f(c))")
}

const wrong_side = "P | Q, R |- (Q | P) & R\ral\t\r{up}{backspace}"

test "Backspace takes back one wrong step, and keeps the later ones" {
  screen = screen_after(wrong_side)
  expect screen.contains("Took back 1 step. Press u to bring it back.")
  expect screen.contains("▸ Q ∨ P  open") and screen.contains("Proof: 1 open goal")
  expect not screen.contains("Q  open") and screen.contains("⊢ R  by 2")
  expect screen_after(wrong_side + "Or\rl\r").contains("Proof: finished")
}

test "it works on a terminal that sends Ctrl-H for Backspace" {
  expect screen_after("P -> P\ri" + up + "\x08").contains("Took back 1 step.")
}

test "u brings the step back, and U takes it back again" {
  screen = screen_after(wrong_side + "u")
  expect screen.contains("▸ Q ∨ P  by ∨I left") and screen.contains("○ Q  open")
  expect screen.contains("⊢ R  by 2")
  expect screen_after(wrong_side + "uU") == screen_after(wrong_side + "\t")
}

test "Backspace counts the steps that go, and takes their assumptions with them" {
  start = "P & Q -> Q & P\riAa\r" + up.repeat(3) + backspace
  screen = screen_after(start)
  expect screen.contains("Took back 3 steps. Press u to bring them back.")
  expect screen.contains("▸ Q ∧ P  open") and screen.contains("││1. P ∧ Q")
  expect not screen.contains("2. P")
  expect screen_after(start + up + backspace + "\t") == screen_after("P & Q -> Q & P\r")
}

test "Backspace on a match makes its unknown unknown again" {
  start = "P(a), P(b), Q(b) |- exists x. P(x) & Q(x)\rea\r1"
  expect screen_after(start).contains("▸ Q(a)  open")

  screen = screen_after(start + up + backspace)
  expect screen.contains("▸ P(?1)  open") and screen.contains("○ Q(?1)  open")
  expect screen_after(start + up + backspace + "\r2\r").contains("Proof: finished")
}

test "= is taken back only with its line, and isn't counted" {
  start = "exists x. P(x) & Q(x)\re"
  screen = screen_after(start + "a=c\r" + up + backspace)
  expect screen.contains("▸ P(?1) ∧ Q(?1)  open") and screen.contains("Took back 1 step.")
  expect screen_after(start + "=c\ra" + up + backspace).contains("▸ P(c) ∧ Q(c)  open")
}

test "Backspace makes a finished proof unfinished" {
  var window = open_window("nP -> P\ri\r{escape}")
  screen = window.press(down + backspace)
  expect screen.contains("Proof: 1 open goal") and not screen.contains("finished")
  expect window.press("\r").contains("Proof: finished")
}

const offer_to_save = "Press s to save it."

test "undo finishes a proof without asking for its name, so U still redoes" {
  var window = open_window("nP -> P\ri\r{escape}")
  screen = window.press(down + backspace + "u")
  expect screen.contains("Proof: finished") and screen.contains(offer_to_save)
  expect not screen.contains("Name your new lemma")
  expect window.press("U").contains("▸ P  open")
  expect window.press("us").contains("Name your new lemma")
}

test "nor does redo ask, and q then offers to save" {
  var window = open_window("nP -> P\ri\r{escape}")
  screen = window.press("uU")
  expect screen.contains("Proof: finished") and screen.contains(offer_to_save)
  expect not screen.contains("Name your new lemma")
  expect window.press("q").contains("Save this proof first?")
}

test "a draft that redo finishes becomes a lemma, since it has its name" {
  var window = open_window("nP -> P\ri\r{escape}")
  expect window.press("usmine\rU").contains(`saved as the lemma "mine"`)
}

test "Backspace is refused on an open goal, and deletes a character in an answer" {
  start = "P -> P\riu" + backspace
  expect screen_after(start).contains("This line has no step to take back.")
  expect screen_after(start + "U").contains("by →I")

  screen = screen_after(start + "UhPQ" + backspace + "\r")
  expect screen.contains("by →I") and screen.contains("⊢ P  by have")
  expect screen.contains("├ ▸ P  open")
}

test "Backspace takes back no step in a menu or a question, or in the list of keys" {
  start =
    each("P(a), P(b) |- exists x P(x)\re\r", "P -> P\ri\r", "P -> P\ri{up}q", "P -> P\ri{up}k")
  expect screen_after(start + backspace) == screen_after(start)
}

test "the screen offers Backspace just when it would take back a step" {
  offer = "Backspace take back this step"
  expect screen_after("P -> P\ri" + up).contains(offer)
  expect screen_after("P -> P\ri\r" + escape).contains(offer)
  expect not screen_after("P -> P\ri").contains(offer)
  expect not screen_after("P -> P\ri\r").contains(offer)
}

test "k lists the keys, and they all fit on the screen" {
  screen = screen_after("P\rk")
  for words in [
    "To prove the goal",
    "argue by cases",
    "d =I  t = t  match the two sides       D =E  s = t  replace equals by equals",
    "Backspace  take back the selected line's step, and those on the goals it left",
    "so use f and E first.",
  ] {
    expect screen.contains(words)
  }
}

fn saved_proofs() -> List<Text> {
  Shelf.load("library.json").library.entries
    .map(entry => "{entry.record.name}: {entry.open_goals} open")
}

test "a finished proof is named, and listed among the lemmas" {
  expect screen_after("P -> P\ri\r").contains("Name your new lemma")
  expect screen_after("P -> P\ri\rsame\r").contains(`saved as the lemma "same"`)
  expect screen_after("Q -> Q\ri\rsame\r").contains(`There's already a lemma called "same".`)
  expect open_window(left).screen.contains("✓ same") and saved_proofs() == ["same: 0 open"]
}

test "a draft is resumed with its undo, and becomes a lemma when it's finished" {
  _ = screen_after("P -> P & P\riasmine\r")
  expect saved_proofs() == ["mine: 2 open"] and open_window(right).screen.contains("2 open")
  expect open_window(right + "\ru").screen.contains("▸ P ∧ P  open")
  _ = open_window(right + "\r\rs")
  expect saved_proofs() == ["mine: 1 open"]
  expect open_window(right + "\r\r").screen.contains("saved as the lemma")
    and saved_proofs() == ["mine: 0 open"]
}

test "leaving asks about unsaved work" {
  expect screen_after("P -> Q\rq").contains("new claim")
  expect screen_after("P -> Q\riq").contains("Save this proof first?")
  expect screen_after("P -> Q\riqn").contains("new claim") and saved_proofs().is_empty()
  expect screen_after("P -> Q\riqy\r" + right).contains("… proof")
    and saved_proofs() == ["proof: 1 open"]
}

test "changing a lemma saves a copy, and deleting one asks first" {
  _ = screen_after("P -> P\ri\rsame\r")
  expect open_window(left + "\ruuq").screen.contains("new claim")
  _ = open_window(left + "\rucs\r")
  _ = open_window(left + "dn")
  expect saved_proofs() == ["same: 0 open", "same 2: 1 open"]
  _ = open_window(left + "dy")
  expect saved_proofs() == ["same 2: 1 open"]
}

test "taking back a step of a lemma leaves the lemma as it is" {
  _ = screen_after("P, Q |- P & Q\ra\r\rboth\r")
  start = left + "\r" + down + backspace
  expect open_window(start + "q").screen.contains("Save this proof first?")
  expect open_window(start + "uq").screen.contains("new claim")
  _ = open_window(start + "s\r")
  expect saved_proofs() == ["both: 0 open", "both 2: 1 open"]
}

test "a lemma can be deleted once its use has been taken back and that's saved" {
  _ = screen_after("P -> P\ri\rsame\r")
  _ = screen_after("(A -> A) & (B -> C)\raL1ismine\r")
  expect open_window(left + "dy").screen.contains(`"same" can't be deleted`)
  _ = open_window(right + "\r" + up + up + backspace + "s")
  _ = open_window(left + "dy")
  expect saved_proofs() == ["mine: 2 open"] and open_window(right + "\r").screen.contains("by →I")
}

test "a save that fails says so, and the work stays on the screen" {
  Fs.free_bytes = 0
  screen = screen_after("P -> P\ri\r\r")
  expect screen.contains("The library can't be changed") and screen.contains("by →I")
}

test "a lemma is offered, asks for its open letters, and explains a refusal" {
  expect screen_after("P\rL").contains("There are no lemmas yet.")
  _ = screen_after("P -> Q, ~Q |- ~P\rnNI\rtollens\r")

  start = "A -> B & C, ~(B & C) |- ~A\r"
  expect screen_after(start).contains("L lemma")
  expect screen_after(start + "L1").contains("What does Q stand for in tollens?")
  expect screen_after(start + "L\rB &\r").contains("Expected a formula")
  expect screen_after(start + "L\rB & C\r\r\r\r").contains("saved as the lemma")
  expect open_window(left + "dy").screen
    .contains(`"tollens" can't be deleted, because "proof" uses it.`)

  expect not screen_after("A & B\r").contains("L lemma")
  expect screen_after("A & B\rL1").contains("tollens concludes ¬P, which doesn't match the goal")
}

fn prove_both() {
  _ = screen_after("forall x. P(x) & Q(x) |- forall x P(x)\rfFA\rboth\r")
}

test "a constant called x can be named in the answer for a lemma's letter" {
  prove_both()
  start = "forall y. R(x, y) & S(x, y) |- forall y R(x, y)\rL1"
  expect screen_after(start).contains("What does Q(x') stand for in both?")
  expect screen_after(start + "S(x, x')\r").contains("▸ ∀x' (R(x, x') ∧ S(x, x'))  open")
  expect screen_after(start + "S(x, x')\r\r\r").contains("saved as the lemma")
  reopened = open_window(left + down + "\r").screen
  expect reopened.contains("Proof: finished") and reopened.contains("∀x' (R(x, x') ∧ S(x, x'))")

  expect screen_after("forall y. R(y) & S(x, y) |- forall y R(y)\rL1S(x, x')\r\r")
    .contains("Proof: finished")
}

test "without a clash, the question is about x" {
  prove_both()
  start = "forall y. R(c, y) & S(c, y) |- forall y R(c, y)\rL1"
  expect screen_after(start).contains("What does Q(x) stand for in both?")
  expect screen_after(start + "S(c, x)\r\r").contains("Proof: finished")
}

// Returns the variables of the question on the screen, and checks that they avoid the used names.
fn variables_asked(screen: Str, plain: [Str], used: [Text]) -> List<Text> {
  (_, some(rest)) = screen.cut_text("What does ") else panic("there's a question")
  (heading, _) = rest.cut_text(" stand for")
  variables = heading.split_in(ascii_set("(), "))
    .filter(word => not word.is_empty())[1..]
    .map(word => "{word}")
  expect variables.size == plain.size
  for at, variable in variables {
    expect variable.trim_chars("'") == plain[at] and not used.has(variable)
    expect variable == plain[at] or used.has(variable.trim_suffix("'"))
  }

  variables
}

fn open_conclusions(work: Proof) -> List<Formula> {
  work.open_goals().map(id => work.goal(id).conclusion)
}

test "every name in an answer means what it does in the proof, now and later" (seed: u16) {
  _ = screen_after(
    "P, Z, forall x Q(x), forall x y R(x, y), forall p q r s T(p, q, r, s) |- P\r\r\r"
  )
  var rng = random.new(seed), window = open_window()
  names: List<Text> = ["x", "x", "x'", "x''", "y", "y'", "x1", "x4", "x4'", "c"]
  var used = List.filled_by(3, _ => names[rng.below(names.size)])

  // One name is in the claim, and the others are typed in a branch that the lemma isn't in.
  start = "nA({used[0]}) & exists w B(w)\ra\te={used[1]}\rhC({used[2]})\r{shift_tab}L1"
  var screen = window.press(start), meant = List<Formula>()
  plain: List<List<Str>> = [[], ["x"], ["x", "y"], ["x1", "x2", "x3", "x4"]]
  for letter in plain {
    variables = variables_asked(screen, letter, used)
    if rng.choice(names) is some(name) and not variables.has(name) { used.push(name) }
    screen = window.press("S({(variables + used).join(", ")})\r")

    terms = variables_up_to(letter.size) + used.map(name => Term.name(name))
    var formula = Formula.atom("S", terms)
    for _ in letter { formula = :quantified(:universal, "v", formula) }
    meant.push(formula)
  }

  // Taking back the other branch's steps frees its names, and makes the lemma's step again.
  for keys in ["s\r", down.repeat(5) + backspace + "s"] {
    _ = window.press(keys)
    library = Shelf.load("library.json").library
    for work in [
      copy window.workspace().proof(),
      copy library.open(library.entries[1].record).now.proof.value,
    ] {
      for at, formula in meant { expect is_same(open_conclusions(work)[at + 1], formula) }
    }
  }

  expect window.workspace().proof().step_count() == 2
}

const before_primes: Str = embed "golden/library-4.json"

test "an answer that was saved before variables got primes keeps its meaning" {
  Fs.files["library.json"] = copy before_primes.bytes
  goal = "▸ ∀x' (R(x, x') ∧ S(x', y))  open"
  expect open_window(right + "\r").screen.contains(goal)
  expect open_window(right + "\rfsu").screen.contains(goal)
  expect open_window(right + "\ru").screen.contains(goal)
}

test "a lemma about f serves for g, but its = stands only for =" {
  _ = screen_after("a = b |- f(a) = f(b)\rD1dsame\r")
  expect screen_after("g(c) = g(d)\r").contains("L lemma")
  expect screen_after("g(c) = g(d)\rL").contains("leaves c = d")
  expect screen_after("g(c) = g(d)\rL1").contains("▸ c = d  open")
  expect screen_after("g(c) = h(d)\rL").contains("doesn't fit")
  expect screen_after("g(c) = h(d)\rL1").contains("with g for f,")
  expect screen_after("R(g(c), g(d))\rL").contains("doesn't fit")
  expect screen_after("R(g(c), g(d))\rL1").contains("equation, but R(g(c), g(d)) is atomic.")
}

test "the student is asked for a function letter that the goal doesn't decide" {
  _ = screen_after("forall x R(x, f(x)) |- forall x exists y R(x, y)\rfFe\rtotal\r")
  start = "forall x exists y S(x, y)\rL"
  expect screen_after(start).contains("leaves ∀x S(x, [f](x)), once you've chosen f")
  expect screen_after(start + "1").contains("What does f stand for in total?")
  expect screen_after(start + "1" + each("", "G", "g(x)", "[f]") + "\r")
    .contains("Type just a function letter")
  expect screen_after(start + "1g\rs\r").contains("▸ ∀x S(x, g(x))  open")
  expect open_window(right + "\r").screen.contains("▸ ∀x S(x, g(x))  open")
  expect open_window(left + "dy").screen
    .contains(`"total" can't be deleted, because "proof" uses it.`)
}

test "work isn't saved on top of a lemma that another window has swapped for a different one" {
  _ = screen_after("P |- P | Q\rl\rside\r")
  var window = open_window("nA | B\rL1")
  expect window.screen.contains("▸ A  open")

  _ = open_window(left + "dy")
  _ = screen_after("Q |- P | Q\rr\rside\r")

  // Saved, it would come back with B to prove. The second try comes after the file has been reread.
  for keys in ["smine\r", "\r"] {
    expect window.press(keys).contains(`The lemma "side" was deleted in another window.`)
  }

  expect saved_proofs() == ["side: 0 open"]
  expect window.press(escape).contains("▸ A  open")
  expect window.press("uL1smine\r").contains(`Saved as "mine".`)
}

test "a lemma that another window has deleted can be saved again" {
  var window = open_window("nP -> P\ri\rsame\rs")
  expect window.screen.contains("This is saved already.")

  _ = open_window(left + "dy")
  expect window.press("s").contains("Name your new lemma")
  expect window.press("\r").contains("saved as the lemma") and saved_proofs() == ["same: 0 open"]
}

test "a draft isn't deleted if another window has changed it since the question" {
  var first = open_window("nP -> P & P\ris")
  expect first.screen.contains("Name this unfinished proof")
  _ = first.press("mine\r")

  var second = open_window(right + "d")
  expect second.screen.contains(`Delete "mine"?`)
  _ = first.press("as")
  screen = second.press("y")
  expect screen.contains(`"mine" was changed in another window.`)
  expect screen.contains("… mine") and screen.contains("2 open")
}

test "when s says that a proof is saved, the file has it" (seed: u16) {
  var rng = random.new(seed), window = open_window(["nP -> P\ri\r\r", "nP -> P\ris\r"][seed % 2])
  elsewhere = ["", left + "dy", right + "dy", "nQ -> Q\ri\r\r", right + "\rcs"]
  for _ in 0..6 {
    if rng.below(2) == 0 { _ = window.press(["\r", "u", "U"][rng.below(3)] + escape) }

    _ = open_window(elsewhere[rng.below(elsewhere.size)])
    _ = window.press("s")
    if window.workspace().mode is :asking(_) { _ = window.press("\r") }

    space = copy window.workspace()
    if space.notice.tone != :bad {
      expect Shelf.load("library.json").library.find(space.filing.title)?.record
        == some(Record.of(space.filing.title, space.proof()))
    }

    _ = window.press(escape)
  }
}

test "an exercise is resumed where it was left, and ticked when it's proved" {
  expect open_window("d").screen.contains("You've saved no work on this exercise.")
  expect open_window("\riqy\r").screen.contains("… identity")
  expect open_window("\r\rq").screen.contains("✓ identity")
    and saved_proofs() == ["identity: 0 open"]
}

test "? gives a hint" {
  expect screen_after("P -> P\r?").contains("Try →I (press i)")
  expect screen_after("P & Q |- P\r?").contains("Try ∧E on assumption 1, P ∧ Q (press A).")
  expect screen_after("P | ~P\rl?").contains("dead end, so undo. It fails when P is false.")
  expect screen_after("P\r?").contains("The claim itself can't be proved.")
}

// Returns the hint after these keys, which the screen has to show in full, though it may wrap.
fn hint_after(keys: Str) -> Text {
  window = open_window("n{keys}?")
  advice = copy window.workspace().notice.text
  expect window.screen.words().list().join(" ").contains(advice)
  advice
}

test hint_after {
  "P | ~P\r"                          => "Try RAA (press c): suppose that the goal is false."
  "exists x P(x) |- exists x P(x)\re" => "No short proof was found. If an unknown came before a name that it needs, undo, and use ∀I and ∃E first."
  "P, ~P, ~Q |- P\rN3"                => "The only proof that was found leads back to a goal above this one, so undo."
}

// Asks for a hint, and presses the key and the assumption's number that it names.
fn press_as_hinted(edit window: Window) {
  _ = window.press("?")
  advice = copy window.workspace().notice.text
  (_, some(rest)) = advice.cut_text("(press ") else panic("it has no step: {advice}")
  (key, _) = rest.cut(')')
  _ = window.press(if key == "Enter" { "\r" } else { key })
  if window.has_menu() {
    (_, some(number)) = advice.cut_text("assumption ") else panic("it names one")
    _ = window.press(number.cut(',').0)
  }

  if window.has_menu() { _ = window.press("\r") }
}

const relation = "forall x y. R(x, y) -> R(y, x), forall x y z. R(x, y) & R(y, z) -> R(x, z), R(a, b), R(c, b) |- R(a, c)"

test "pressing the keys that the hints name finishes a proof, with undo and redo between" {
  set_time_limit(120s)
  var window = open_window("n{relation}\r")
  for _ in 0..100 {
    press_as_hinted(edit window)
    if window.workspace().proof().is_finished() { break }
    _ = window.press("uU")
  }

  expect window.screen.contains("Proof: finished")
}

test "so does pressing them if the proof is saved and reopened after every step" {
  set_time_limit(120s)
  _ = screen_after("{relation}\rs\r")
  for _ in 0..100 {
    var window = open_window(right + "\r")
    press_as_hinted(edit window)
    if window.press("s").contains("Proof: finished") { break }
  }

  expect saved_proofs() == ["proof: 0 open"]
}

test "? uses both rules of identity, and shows worlds in which = is identity" {
  expect screen_after("a = b, P(a) |- P(b)\r?")
    .contains("Try =E with assumption 1, a = b, to get P(a) (press D). It's choice 2.")
  expect screen_after("a = b, P(a) |- P(b)\rD2").contains("▸ P(a)  open")
  expect screen_after("P(a), P(b) |- a = b\r?")
    .contains("It fails in a world of just #1, #2, where")
  expect screen_after("exists x y. x != y\r?").contains("It fails in a world of just #1.")
}

// Each answer leaves any question that was open, so that the keys after it are commands again.
const any_keys = [
  "a",
  "l",
  "r",
  "i",
  "b",
  "n",
  "f",
  "e",
  "c",
  "t",
  "A",
  "O",
  "I",
  "B",
  "N",
  "F",
  "E",
  "X",
  "D",
  "\r",
  "\r",
  "\t",
  up,
  down,
  left,
  "u",
  "U",
  backspace,
  up + backspace,
  "1",
  "2",
  "L",
  "k",
  "q",
  "y",
  "d",
  escape,
  "s\r",
  "=f(a)\r" + escape,
  "hP(?1) | Q(a)\r" + escape,
]

test "no keys cause a panic at any size, or spoil the library" (seed: u8) {
  var rng = random.new(seed)
  var app = open_window(down.repeat(seed % exercises.all.size)).app
  var session = ui.Session.new((rng.below(100), rng.below(30)))
  session.send_keys("\r")
  for _ in 0..60 {
    session.send_keys(any_keys[rng.below(any_keys.size)], uses_alt: false)
    _ = session.render((edit provider) => with ui.View = edit provider { show(edit app) })
  }

  expect saved_proofs().size == app.shelf.library.entries.size
}

test "many assumptions scroll, starting from the newest" {
  start = List.filled_by(30, at => "P{at + 1}").join(", ") + " |- Q\r"
  expect screen_after(start).contains("││30. P30") and not screen_after(start).contains("││1. P1 ")
  expect screen_after(start + page_up + page_up).contains("││1. P1 ")
}
