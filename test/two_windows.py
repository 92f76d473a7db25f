#!/usr/bin/env python3
"""Checks that real windows can tell which came first, which takes clocks that they share."""
import os
from terminals import leave, press, window

FOLDER = ".local/state/odometer-house"


def block():
    os.rename(FOLDER, "away")
    open(FOLDER, "w").close()


def mend():
    os.remove(FOLDER)
    os.rename("away", FOLDER)


def walk(terminal, keys, pattern):
    """Enter closes the help, and any page that falls open."""
    press(terminal, "\r" + "\r".join(keys) + "\r", pattern)


def set_aside():
    return [name for name in os.listdir(FOLDER) if "damaged" in name]


# A visit that's first kept after a window opened is replaced, and the lower best survives.
with window("cottage", "1") as first, window("cottage", "1") as second:
    press(first, "", "An inventor built")
    press(second, "", "An inventor built")
    walk(first, "lhlhhklk", "The attic!")
    walk(second, "l", "Steps 00001 .* Best 00008")
    assert set_aside() == []

# One that was kept before is set aside.
block()
with window("cottage", "1") as terminal:
    press(terminal, "", "An inventor built")
    mend()
    walk(terminal, "l", "Best 00008 .* Your last visit couldn't be read")
    assert set_aside() == ["cottage-1.damaged-1"]

# q saves a step that couldn't be saved, behind a house that was played in since.
with window("villa", "13") as terminal:
    press(terminal, "", "An inventor built")
    block()
    walk(terminal, "kl", "Steps 00002 .* Not saved")
    mend()
    with window("cottage", "1") as other:
        press(other, "", "You're back in the")
    leave(terminal)

with window() as terminal:
    press(terminal, "", "You're back in the")
    press(terminal, "v", "cottage 1 step 1 .* villa 13 step 2")
