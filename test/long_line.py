#!/usr/bin/env python3
"""Has the built program, $PROGRAM, review thousands of pushes in the largest level."""
import os, resource, subprocess

# Sixty barrels each have 58 squares to go, straight down.
rows = ["", " " + "$" * 60, " @"] + [""] * 57 + [" " + "." * 60, ""]
level = "\n".join(["#" * 64] + [f"#{row:62}#" for row in rows] + ["#" * 64])


def review(moves, code=1):
    before = resource.getrusage(resource.RUSAGE_CHILDREN).ru_utime
    command = [os.environ["PROGRAM"], "review", "-", moves]
    run = subprocess.run(command, input=level, capture_output=True, text=True)
    assert run.returncode == code, run
    return run.stdout, resource.getrusage(resource.RUSAGE_CHILDREN).ru_utime - before


# The first push loses the level. Playing on changes neither the answer nor, by much, the time.
answer, seconds = review("U")
assert "lost at push 1 " in answer and "can't get to any mark" in answer, answer
longer_answer, longer_seconds = review("Ud" + "r" * 60 + "uu" + ("l" + "D" * 58 + "u" * 58) * 59)
assert longer_answer == answer, longer_answer
assert longer_seconds < 10 * seconds, (seconds, longer_seconds)

# Nor does a line that can still be won wait for a brief search after each of its 290 pushes.
answer, seconds = review("luur", code=0)
later_answer, later_seconds = review("luur" + ("D" * 58 + "u" * 58 + "r") * 5, code=0)
assert "Solved in 3,540 pushes" in answer and "Solved in 3,250 pushes" in later_answer, later_answer
assert later_seconds < 10 * seconds, (seconds, later_seconds)
