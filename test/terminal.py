"""A helper for the scripts, which runs the built program on a terminal of its own."""
import contextlib, fcntl, json, os, pty, struct, subprocess, termios


@contextlib.contextmanager
def start_program():
    """Gives the process and our end of its terminal, and makes sure that both end."""
    ours, theirs = pty.openpty()
    with open(ours, "r+b", buffering=0) as terminal, open(theirs, "r+b", buffering=0):
        fcntl.ioctl(ours, termios.TIOCSWINSZ, struct.pack("HHHH", 24, 80, 0, 0))
        child = subprocess.Popen(
            [os.environ["PROGRAM"], "library.json"],
            stdin=theirs,
            stdout=theirs,
            stderr=theirs,
            # As its controlling terminal, this one sends it SIGHUP when it's closed.
            start_new_session=True,
            preexec_fn=lambda: fcntl.ioctl(0, termios.TIOCSCTTY, 0),
        )
        try:
            yield child, terminal
        finally:
            child.kill()
            child.wait()


def paste(text):
    return f"\x1b[200~{text}\x1b[201~"


def saved():
    with open("library.json") as file:
        return json.load(file)["proofs"]
