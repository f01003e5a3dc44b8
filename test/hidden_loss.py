#!/usr/bin/env python3
"""Has the built program, $PROGRAM, find a loss that playing on has hidden, at the default limit."""
import os, resource, subprocess

LEVEL = """\
##########
#       *#
# $$ $$  #
# .. ..  #
#        #
# $$ $$  #
# .. ..  #
#        #
# ########
#   .    #
# # o#.o #
##       #
## .  #  #
#    #  ##
#   $@$ ##
#O$o.O   #
#      ..#
##########
"""


def run(command, moves):
    """Returns the output, and the seconds of work that it took."""
    before = resource.getrusage(resource.RUSAGE_CHILDREN).ru_utime
    command = [os.environ["PROGRAM"], command, "-", moves]
    done = subprocess.run(command, input=LEVEL, capture_output=True, text=True)
    assert done.returncode == 1, done
    return done.stdout, resource.getrusage(resource.RUSAGE_CHILDREN).ru_utime - before


# Before the fatal push, a barrel in the top room may be pushed up and back down many times.
for repeats in [0, 15, 40]:
    start = "RuruulllldddRluuuuu" + "lluurru" + "UruulDrddl" * repeats + "dllddrr" + "rD"
    answer, seconds = run("review", start)
    assert f"lost at push {3 + 2 * repeats} " in answer, answer

    # A search of the game's end would take thirty times as long, and then be undecided.
    game = start + "drrrddlddLrrUlL"
    for moves in [game, game + "ddL"]:
        longer_answer, longer_seconds = run("review", moves)
        assert longer_answer == answer, longer_answer
        assert longer_seconds < 5 * seconds, (seconds, longer_seconds)

    block, block_seconds = run("choices", game)
    assert f"After {6 + 2 * repeats} pushes: hopeless." in block, block
    assert block_seconds < 5 * seconds, (seconds, block_seconds)
