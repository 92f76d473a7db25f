"""Helpers that run the built program, with its houses kept below the working folder."""
import collections, contextlib, fcntl, os, pty, re, select, struct, subprocess, termios, time

Terminal = collections.namedtuple("Terminal", "line game")


@contextlib.contextmanager
def window(*arguments, columns=80):
    """Starts the program on a terminal of its own, and kills it at the end."""
    ours, theirs = pty.openpty()
    fcntl.ioctl(theirs, termios.TIOCSWINSZ, struct.pack("HHHH", 24, columns, 0, 0))
    game = subprocess.Popen(
        [os.environ["PROGRAM"], *arguments],
        stdin=theirs, stdout=theirs, env={"TERM": "xterm-256color", "HOME": os.getcwd()},
    )
    try:
        yield Terminal(ours, game)
    finally:
        game.kill()
        game.wait()


def ask(terminal, keys, pattern):
    """Types the keys, and returns the first match in what the program then draws."""
    drawn = b""
    if keys:
        os.write(terminal.line, f"{keys}\x0c".encode())  # Ctrl-L has the whole screen drawn again.
    while True:
        text = re.sub(r"(\x1b\[[0-9;?]*[A-Za-z])+", " ", drawn.decode(errors="replace"))
        if found := re.search(pattern, " ".join(text.split())):
            return found
        drawn = drawn[-20000:] + read(terminal, f"it didn't show {pattern}: {text}")


def press(terminal, keys, pattern):
    """Types the keys, and returns the seconds until the program has drawn the pattern."""
    started = time.monotonic()
    ask(terminal, keys, pattern)
    return time.monotonic() - started


def leave(terminal):
    """Quits, and waits until the screen is put back and the program has exited with 0."""
    os.write(terminal.line, b"q")
    drawn = b""
    while b"\x1b[?1049l" not in drawn:
        drawn += read(terminal, "it didn't quit")
    assert terminal.game.wait(20) == 0


def read(terminal, complaint):
    assert select.select([terminal.line], [], [], 20)[0], complaint
    return os.read(terminal.line, 65536)
