#!/usr/bin/env python3
"""Plays the largest house to the attic in the built program, by following its tips."""
import fcntl, os, pty, re, select, struct, subprocess, termios, time

KEYS = {"north": "k", "east": "l", "south": "j", "west": "h"}

ours, theirs = pty.openpty()
fcntl.ioctl(theirs, termios.TIOCSWINSZ, struct.pack("HHHH", 24, 120, 0, 0))
game = subprocess.Popen(
    [os.environ["PROGRAM"], "folly", "1"],
    stdin=theirs, stdout=theirs, env={"TERM": "xterm-256color", "HOME": os.getcwd()},
)


def read_until(pattern):
    """Returns the first match in what the program draws from now on."""
    drawn = b""
    while True:
        text = re.sub(r"(\x1b\[[0-9;?]*[A-Za-z])+", " ", drawn.decode(errors="replace"))
        if found := re.search(pattern, " ".join(text.split())):
            return found
        assert select.select([ours], [], [], 20)[0], f"it didn't show {pattern}: {text}"
        drawn += os.read(ours, 65536)


def press(keys):
    # Enter closes any sheet, and Ctrl-L has the whole screen drawn again.
    os.write(ours, f"{keys}\r\x0c".encode())


try:
    read_until("An inventor built")
    press("")
    slowest = 0
    for _ in range(100):
        started = time.monotonic()
        press("t")
        side, steps = read_until(r"Go (\w+)\. You could be up here in (\d+) step").groups()
        slowest = max(slowest, time.monotonic() - started)
        press(KEYS[side])
        if steps == "1":
            break
        read_until("turns behind you|full circle")
    read_until("The attic!")
    press("q")
    assert game.wait(20) == 0
    print(f"the slowest tip took {slowest:.2f} s")
finally:
    game.kill()
