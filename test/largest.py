#!/usr/bin/env python3
"""Plays the largest house to the attic in the built program, by following its tips."""
import time
from terminals import ask, leave, press, window

KEYS = {"north": "k", "east": "l", "south": "j", "west": "h"}

with window("folly", "1", columns=120) as terminal:
    press(terminal, "", "An inventor built")
    press(terminal, "\r", "Gears tick")
    slowest = 0
    for _ in range(100):
        started = time.monotonic()
        side, steps = ask(terminal, "t", r"Go (\w+)\. You could be up here in (\d+) step").groups()
        slowest = max(slowest, time.monotonic() - started)
        if steps == "1":
            break
        # Enter closes any page that falls open.
        press(terminal, KEYS[side] + "\r", "turns behind you|full circle")
    press(terminal, KEYS[side], "The attic!")
    leave(terminal)

print(f"the slowest tip took {slowest:.2f} s")
