#!/usr/bin/env python3
"""Has the built program, $PROGRAM, review thousands of pushes in the largest level."""
from harness import run, walled

# Sixty barrels each have 58 squares to go, straight down.
LEVEL = walled(["", " " + "$" * 60, " @"] + [""] * 57 + [" " + "." * 60, ""])

# The first push loses the level. Playing on changes neither the answer nor, by much, the time.
short = run(LEVEL, "review", "U", codes=[1])
assert "lost at push 1 " in short.output and "can't get to any mark" in short.output, short
game = "Ud" + "r" * 60 + "uu" + ("l" + "D" * 58 + "u" * 58) * 59
longer = run(LEVEL, "review", game, codes=[1])
assert longer.output == short.output, longer
assert longer.seconds < 10 * short.seconds, (short.seconds, longer.seconds)

# Nor does a line that can still be won wait for a brief search after each of its 290 pushes.
early = run(LEVEL, "review", "luur")
later = run(LEVEL, "review", "luur" + ("D" * 58 + "u" * 58 + "r") * 5)
assert "Solved in 3,540 pushes" in early.output and "Solved in 3,250 pushes" in later.output, later
assert later.seconds < 10 * early.seconds, (early.seconds, later.seconds)
