#!/usr/bin/env python3
"""Runs choices in the built program, $PROGRAM, for what takes real levels, cores and memory."""
import re
from harness import WORKBOOK, run, start, walled


def check_against_review():
    """Along a level with 8 barrels, each verdict is review's, on any number of cores."""
    output = run(WORKBOOK, "choices", "--level", 1, "--along").output
    assert run(WORKBOOK, "choices", "--level", 1, "--along", cores=1).output == output

    blocks = output.split("\n\n")[1:-1]
    assert len(blocks) == 17 and blocks[-1].startswith("After 16 pushes: solved."), output
    for block in blocks:
        level = "\n".join(row for row in block.splitlines() if row.startswith("#"))
        for moves, verdict in re.findall(r" by (\w+): (.*)", block):
            is_fatal = verdict.startswith("fatal")
            review = run(level, "review", moves, codes=[1 if is_fatal else 0]).output
            to_go = re.fullmatch(r"(?:best|safe), (\d+) to go", verdict)
            expected = "lost at push 1 " if is_fatal else (
                "Solved already" if to_go[1] == "0" else f"Solved in {to_go[1]} push")
            assert expected in review, (block, moves, review)


def check_settled():
    """The start's own search reaches this limit, but none of those after its 18 pushes does."""
    output = run(WORKBOOK, "choices", "--level", 42, "--max-states", 20_000).output
    assert "After 0 pushes: 21 to go." in output and "listed: 8 best," in output, output
    assert output == run(WORKBOOK, "choices", "--level", 42).output


def check_memory():
    """Many searches that each reach the limit take about the memory of one."""
    # The barrels that are packed onto marks never move, but they make each state large.
    rows = ["@", "  $  o  $  o", "", "", "   $  o  $  o", "", "      . . . . . . . .", ""]
    level = walled(rows + ["#" * 30] + ["*" * 30] * 5, 30)
    one = run(level, "review", "", "--max-states", 60_000, codes=[3])
    many = run(level, "choices", "--max-states", 60_000, codes=[3])
    assert many.output.count(": undecided\n") >= 12, many.output

    # The allocator keeps some of what's freed. Holding every search would take over ten times.
    assert many.peak_bytes < 3 * one.peak_bytes, (one.peak_bytes, many.peak_bytes)


def check_streaming():
    """The first block is printed while a search for the second still has far to go."""
    rows = [".  .", " #  o O", "    ####", "  $", ".$+o #  ##", "  #  O  .", " O   #  o", ""]
    with start(walled(rows, 10), "choices", "--along", "--max-states", 20_000_000) as process:
        followed = next(line for line in process.stdout if line.startswith(">"))
        process.kill()
        assert "best, 6 to go" in followed and "Pushes listed" not in process.stdout.read()


def check_largest():
    """In a room of 64 by 64, the last barrel has two squares to go."""
    level = walled(["@"] + [""] * 57 + [" " * 60 + "$", "", " " * 60 + ".", "*" * 60])
    output = run(level, "choices", "--along").output
    solution = run(level, "solve").lines[-1]
    assert output.endswith(f"2 best, 4 safe, 2 fatal, 0 undecided.\nLine: {solution}\n"), output


check_against_review()
check_settled()
check_memory()
check_streaming()
check_largest()
