#!/usr/bin/env python3
"""Stops the built program while it's busy with a key, and checks that the steps are kept.

A test's clock stands still while the program computes, so only a real signal can arrive then.
"""
import os, select, signal, time
from terminal import paste, saved, start_program


def read_until(terminal, is_done):
    drawn, start = b"", time.monotonic()
    while not is_done(drawn):
        assert time.monotonic() - start < 120, f"it's stuck at {drawn[-2000:]}"
        if select.select([terminal], [], [], 0.05)[0]:
            drawn += terminal.read(1 << 16)


def steps_kept(claim, keys, slow_key, how):
    """Types the keys and then the slow one, and stops the program soon after."""
    with start_program() as (child, terminal):
        read_until(terminal, lambda drawn: b"Natural deduction" in drawn)
        terminal.write(f"n{paste(claim)}\r{keys}U".encode())
        read_until(terminal, lambda drawn: b"nothing to redo" in drawn)
        terminal.write(slow_key.encode())
        time.sleep(0.5)
        if how == "closing the terminal":
            terminal.close()
            child.wait(120)
        else:
            if how == "Ctrl-C":
                terminal.write(b"\x03")
            else:
                child.send_signal(getattr(signal, how))
            read_until(terminal, lambda _: child.poll() is not None)

    assert os.path.exists("library.json"), f"{how} after {slow_key!r} saved nothing"
    [proof] = saved()
    os.remove("library.json")
    assert proof["name"] == "proof (recovered)"
    return [step["move"] for step in proof["steps"]]


def addition(n):
    term, total = ("s(" * size + "0" + ")" * size for size in (n, 2 * n))
    return f"forall x p(x, 0) = x, forall x y p(x, s(y)) = s(p(x, y)) |- p({term}, {term}) = {total}"


for n in (10, 20):
    for how in ("closing the terminal", "SIGTERM"):
        kept = steps_kept(addition(n), "F2", "?", how)
        assert kept == [{"on_assumption": ["forall_elim", 1]}], kept

# Ctrl-C is a key, so it waits its turn.
assert len(steps_kept(addition(4), "F2", "?", "Ctrl-C")) == 1

# Each key that searches is given work that outlasts the five seconds which a signal leaves.
endless = "forall x exists y R(x, y), forall x y z. R(x, y) & R(y, z) -> R(x, z) |- exists x R(x, x)"
slow_keys = [
    ("?", addition(100)),
    ("?", "".join(f"exists x P{n}(x), " for n in range(80)) + endless),
    ("D", "a = b, " * 20 + "P |- R(" + ", ".join(["a"] * 2000) + ")"),
]
for key, claim in slow_keys:
    for how in ("closing the terminal", "SIGTERM", "SIGHUP", "SIGINT", "SIGQUIT"):
        kept = steps_kept(claim, "c", key, how)
        assert kept == [{"on_goal": "contradiction"}], kept
