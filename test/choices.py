#!/usr/bin/env python3
"""Runs choices in the built program, $PROGRAM, for what takes real levels, cores and memory."""
import os, pathlib, re, subprocess

PROGRAM = os.environ["PROGRAM"]
WORKBOOK = str(pathlib.Path(__file__).parent / "../levels/workbook.txt")


def start(level, *arguments):
    pathlib.Path("level").write_text(level)
    command = [PROGRAM, arguments[0], "level", *arguments[1:]]
    return subprocess.Popen(command, stdout=subprocess.PIPE, text=True)


def run(level, *arguments):
    """Returns the output, and the resources that were used."""
    process = start(level, *arguments)
    output = process.stdout.read()
    return output, os.wait4(process.pid, 0)[2]


def walled(rows, width):
    edge = "#" * (width + 2)
    return "\n".join([edge] + [f"#{row:{width}}#" for row in rows] + [edge])


def check_against_review():
    """Along a level with 8 barrels, each verdict is review's, on any number of cores."""
    command = [PROGRAM, "choices", WORKBOOK, "--level", "1", "--along"]
    output = subprocess.check_output(command, text=True)
    one_core = {**os.environ, "STET_CORES": "1"}
    assert subprocess.check_output(command, text=True, env=one_core) == output

    blocks = output.split("\n\n")[1:-1]
    assert len(blocks) == 17 and blocks[-1].startswith("After 16 pushes: solved."), output
    for block in blocks:
        level = "\n".join(row for row in block.splitlines() if row.startswith("#"))
        for moves, verdict in re.findall(r" by (\w+): (.*)", block):
            review, _ = run(level, "review", moves)
            to_go = re.fullmatch(r"(?:best|safe), (\d+) to go", verdict)
            expected = "lost at push 1 " if verdict.startswith("fatal") else (
                "Solved already" if to_go[1] == "0" else f"Solved in {to_go[1]} push")
            assert expected in review, (block, moves, review)


def check_settled():
    """The start's own search reaches this limit, but none of those after its 18 pushes does."""
    command = [PROGRAM, "choices", WORKBOOK, "--level", "42"]
    output = subprocess.check_output(command + ["--max-states", "20000"], text=True)
    assert "After 0 pushes: 21 to go." in output and "listed: 8 best," in output, output
    assert output == subprocess.check_output(command, text=True)


def check_memory():
    """Many searches that each reach the limit take about the memory of one."""
    # The barrels that are packed onto marks never move, but they make each state large.
    rows = ["@", "  $  o  $  o", "", "", "   $  o  $  o", "", "      . . . . . . . .", ""]
    level = walled(rows + ["#" * 30] + ["*" * 30] * 5, 30)
    _, one = run(level, "review", "", "--max-states", "60000")
    output, many = run(level, "choices", "--max-states", "60000")
    assert output.count(": undecided\n") >= 12, output

    # The allocator keeps some of what's freed. Holding every search would take over ten times.
    assert many.ru_maxrss < 3 * one.ru_maxrss, (one.ru_maxrss, many.ru_maxrss)


def check_streaming():
    """The first block is printed while a search for the second still has far to go."""
    rows = [".  .", " #  o O", "    ####", "  $", ".$+o #  ##", "  #  O  .", " O   #  o", ""]
    with start(walled(rows, 10), "choices", "--along", "--max-states", "20000000") as process:
        followed = next(line for line in process.stdout if line.startswith(">"))
        process.kill()
        assert "best, 6 to go" in followed and "Pushes listed" not in process.stdout.read()


def check_largest():
    """In a room of 64 by 64, the last barrel has two squares to go."""
    level = walled(["@"] + [""] * 57 + [" " * 60 + "$", "", " " * 60 + ".", "*" * 60], 62)
    output, _ = run(level, "choices", "--along")
    solution = run(level, "solve")[0].splitlines()[-1]
    assert output.endswith(f"2 best, 4 safe, 2 fatal, 0 undecided.\nLine: {solution}\n"), output


check_against_review()
check_settled()
check_memory()
check_streaming()
check_largest()
