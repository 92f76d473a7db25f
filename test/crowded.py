#!/usr/bin/env python3
"""Keeps 1,000 houses and a trail of 10,000 steps in the built program, kills it and comes back.

Then it winds all of those steps back, and takes them again.
"""
import os
from terminals import press, window

with window("folly") as terminal:
    press(terminal, "", "An inventor built")
    for _ in range(1000):
        # Every house has a first step on some side. Enter closes any page that it opens.
        press(terminal, "\rh\rj\rk\rl\rn", "Another house")
        press(terminal, "4", "Gears tick")

kept = os.listdir(".local/state/odometer-house")
assert sum(name.startswith("folly-") for name in kept) == 1000

with window("manor", "4") as terminal:
    press(terminal, "", "An inventor built")
    for steps in range(100, 10001, 100):
        press(terminal, "\r" + "lh" * 50, f"Steps {steps:05}")

with window() as terminal:
    times = {
        "starting": press(terminal, "", "Steps 10000 .* You're back in the"),
        "u": press(terminal, "u", "Steps 09999"),
        "v": press(terminal, "v", "manor 4 step 9999"),
        "Enter": press(terminal, "\r", "You're back in the"),
        "restarting": press(terminal, "ry", "Steps 00000"),
    }

with window() as terminal:
    times["starting with all ahead"] = press(terminal, "", "Ahead 10000 .* You're back in the")
    times["f"] = press(terminal, "f", "Steps 00001 .* Ahead 09999")
    for steps in range(101, 10000, 100):
        press(terminal, "f" * 100, f"Steps {steps:05}")
    press(terminal, "f" * 100, "Steps 10000 .* There's no step to take again")

print(", ".join(f"{name} {seconds * 1000:.0f} ms" for name, seconds in times.items()))
assert max(times.values()) < 2
