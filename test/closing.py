#!/usr/bin/env python3
"""Stops the built program while it's busy with a key, and checks that the steps are kept.

A test's clock stands still while the program computes, so only a real signal can arrive then.
"""
import fcntl, json, os, pty, select, signal, struct, subprocess, termios, time


def read_until(terminal, is_done):
    drawn, start = b"", time.monotonic()
    while not is_done(drawn):
        assert time.monotonic() - start < 120, f"it's stuck at {drawn[-2000:]}"
        if select.select([terminal], [], [], 0.05)[0]:
            drawn += os.read(terminal, 1 << 16)


def steps_kept(claim, keys, slow_key, how):
    """Types the keys and then the slow one, and stops the program soon after."""
    ours, theirs = pty.openpty()
    fcntl.ioctl(ours, termios.TIOCSWINSZ, struct.pack("HHHH", 24, 80, 0, 0))
    child = subprocess.Popen(
        [os.environ["PROGRAM"], "library.json"],
        stdin=theirs,
        stdout=theirs,
        stderr=theirs,
        start_new_session=True,
        preexec_fn=lambda: fcntl.ioctl(0, termios.TIOCSCTTY, 0),
    )
    try:
        read_until(ours, lambda drawn: b"Natural deduction" in drawn)
        os.write(ours, f"n\x1b[200~{claim}\x1b[201~\r{keys}U".encode())
        read_until(ours, lambda drawn: b"nothing to redo" in drawn)
        os.write(ours, slow_key.encode())
        time.sleep(0.5)
        if how == "closing the terminal":
            os.close(ours)
            child.wait(120)
        else:
            if how == "Ctrl-C":
                os.write(ours, b"\x03")
            else:
                child.send_signal(getattr(signal, how))
            read_until(ours, lambda _: child.poll() is not None)
            os.close(ours)
    finally:
        child.kill()
        os.close(theirs)

    assert os.path.exists("library.json"), f"{how} after {slow_key!r} saved nothing"
    with open("library.json") as file:
        [proof] = json.load(file)["proofs"]
    os.remove("library.json")
    assert proof["name"] == "proof (recovered)"
    return [step["move"] for step in proof["steps"]]


def addition(n):
    term, total = ("s(" * size + "0" + ")" * size for size in (n, 2 * n))
    return f"forall x p(x, 0) = x, forall x y p(x, s(y)) = s(p(x, y)) |- p({term}, {term}) = {total}"


for n in (10, 20):
    for how in ("closing the terminal", "SIGTERM"):
        kept = steps_kept(addition(n), "F2", "?", how)
        assert kept == [{"on_assumption": ["forall_elim", 1]}], kept

# Ctrl-C is a key, so it waits its turn.
assert len(steps_kept(addition(4), "F2", "?", "Ctrl-C")) == 1

# Each key that searches is given work that outlasts the five seconds which a signal leaves.
endless = "forall x exists y R(x, y), forall x y z. R(x, y) & R(y, z) -> R(x, z) |- exists x R(x, x)"
slow_keys = [
    ("?", addition(100)),
    ("?", "".join(f"exists x P{n}(x), " for n in range(80)) + endless),
    ("D", "a = b, " * 20 + "P |- R(" + ", ".join(["a"] * 2000) + ")"),
]
for key, claim in slow_keys:
    for how in ("closing the terminal", "SIGTERM", "SIGHUP", "SIGINT", "SIGQUIT"):
        kept = steps_kept(claim, "c", key, how)
        assert kept == [{"on_goal": "contradiction"}], kept
