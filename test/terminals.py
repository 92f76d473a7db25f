"""Helpers that run the built program, with its houses kept below the working folder."""
import contextlib, fcntl, os, pty, re, select, struct, subprocess, termios, time


@contextlib.contextmanager
def window(*arguments):
    """Starts the program on a terminal of its own, and kills it at the end."""
    ours, theirs = pty.openpty()
    fcntl.ioctl(theirs, termios.TIOCSWINSZ, struct.pack("HHHH", 24, 80, 0, 0))
    game = subprocess.Popen(
        [os.environ["PROGRAM"], *arguments],
        stdin=theirs, stdout=theirs, env={"TERM": "xterm-256color", "HOME": os.getcwd()},
    )
    try:
        yield ours
    finally:
        game.kill()
        game.wait()


def press(terminal, keys, pattern):
    """Types the keys, and returns the seconds until the program has drawn the pattern."""
    started, drawn = time.monotonic(), b""
    if keys:
        os.write(terminal, f"{keys}\x0c".encode())  # Ctrl-L has the whole screen drawn again.
    while True:
        text = re.sub(r"(\x1b\[[0-9;?]*[A-Za-z])+", " ", drawn.decode(errors="replace"))
        if re.search(pattern, " ".join(text.split())):
            return time.monotonic() - started
        assert select.select([terminal], [], [], 30)[0], f"it didn't show {pattern}: {text}"
        drawn = drawn[-20000:] + os.read(terminal, 65536)
