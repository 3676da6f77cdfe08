#!/usr/bin/env python3
"""Types very large proofs into the built program, and checks that they're saved and read back."""
import json, os, select, time
from terminal import paste, saved, start_program


def run(name, keys, expected):
    """Sends the keys, waits for the expected text to be drawn, and quits."""
    start = time.monotonic()
    left, drawn, is_done = keys.encode(), b"", False
    with start_program() as (child, terminal):
        os.set_blocking(terminal.fileno(), False)
        while child.poll() is None:
            assert time.monotonic() - start < 120, f"{name} didn't end: {drawn[-2000:]}"
            if not left and not is_done and expected.encode() in drawn:
                left, is_done = b"qq", True
            can_type = left and b"Natural deduction" in drawn
            readable, writable, _ = select.select([terminal], [terminal] if can_type else [], [], 0.05)
            if readable:
                drawn += os.read(terminal.fileno(), 1 << 16)
            if writable:
                left = left[os.write(terminal.fileno(), left[:256]):]

    assert child.wait() == 0 and b"panic" not in drawn.lower(), f"{name}: {drawn[-2000:]}"
    print(f"{name}: {time.monotonic() - start:.1f} s")


size = int(os.environ.get("SIZE", 200))
deep = "".join(f"P{n} -> " for n in range(size)) + "P0"
run("a deep proof", "n" + paste(deep) + "\r" + "i" * size + "\rdeep\r", 'lemma "deep"')
wide = " & ".join(["P"] * size)
run("a wide proof", "n" + paste("P |- " + wide) + "\r" + "a\r" * (size - 1) + "\rwide\r", 'lemma "wide"')
assert [len(proof["steps"]) for proof in saved()] == [size + 1, 2 * size - 1]
run("both read back", "\x1b[D\rq\x1b[B\r", "Proof: finished")

# This one has no proof, and no finite countermodel either, so both searches run to their limits.
endless = "forall x exists y R(x, y), forall x y z. R(x, y) & R(y, z) -> R(x, z) |- exists x R(x, x)"
run("a hopeless hint", "n" + paste(endless) + "\r?", "No short proof")

# The search runs to its limit on this, and then a truth table finds a proof of over 400 steps.
parity = "((S <-> (Q <-> R)) <-> (((P <-> (R <-> Q)) <-> Q) <-> (Q <-> R))) <-> (R <-> (S <-> P))"
run("a hint on a dozen connectives", "n" + paste(parity) + "\r?", "Try ↔I")

# No equation here has a place, so each is tried on every formula whenever the screen is drawn.
apart = ", ".join(f"a{n} = b{n}" for n in range(size))
run("many equations", "n" + paste(apart + " |- P(c)") + "\rD", "was found")
chain = ", ".join(f"a{n} = a{n + 1}" for n in range(size))
run("a hint on a chain", "n" + paste(f"{chain} |- a0 = a{size}") + "\r?", "No short proof")
many = "a = b |- R(" + ", ".join(["a"] * size) + ") | true"
run("many places", "n" + paste(many) + f"\rD{size + 1}rtplaces\r", 'lemma "places"')
nested = "forall x f(x) = x |- P(" + "f(" * size + "a" + ")" * size + ") | true"
run("a deep term", "n" + paste(nested) + f"\rFD{size}rtnested\r", 'lemma "nested"')

os.remove("library.json")
up, backspace = "\x1b[A", "\x7f"
run("a deep proof taken back", "n" + paste(deep) + "\r" + "i" * size + up * size + backspace, f"{size} steps")

# The left branch makes many names and unknowns, and the right one has to keep the next of each.
layers = "".join(f"forall x{n} exists y{n} " for n in range(size // 2)) + "P"
keys = f"\ra{'fe' * (size // 2)}\t{'fe' * (size // 2)}\t{up * size}{backspace}sgaps\r"
run("many names taken back", "n" + paste(f"{layers} & {layers}") + keys, 'Saved as "gaps"')
assert sum("restore" in step["move"] for step in saved()[-1]["steps"]) == size
run("they read back", "\x1b[C\r", "2 open goals")

os.remove("library.json")
run("one lemma", "\x1b[B\riAa\r\r\r", "saved as the lemma")
[lemma] = saved()
with open("library.json", "w") as file:
    json.dump({"proofs": [{**lemma, "name": f"lemma {n}"} for n in range(5 * size)]}, file)
run("a large library", "nA & B -> B & A\rL\rlast\r", 'lemma "last"')
assert len(saved()) == 5 * size + 1
