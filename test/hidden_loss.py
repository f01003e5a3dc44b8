#!/usr/bin/env python3
"""Has the built program, $PROGRAM, find a loss that playing on has hidden, at the default limit."""
from harness import run

LEVEL = """\
##########
#       *#
# $$ $$  #
# .. ..  #
#        #
# $$ $$  #
# .. ..  #
#        #
# ########
#   .    #
# # o#.o #
##       #
## .  #  #
#    #  ##
#   $@$ ##
#O$o.O   #
#      ..#
##########
"""

# Before the fatal push, a barrel in the top room may be pushed up and back down many times.
for repeats in [0, 15, 40]:
    start = "RuruulllldddRluuuuu" + "lluurru" + "UruulDrddl" * repeats + "dllddrr" + "rD"
    short = run(LEVEL, "review", start, codes=[1])
    assert f"lost at push {3 + 2 * repeats} " in short.output, short

    # A search of the game's end would take thirty times as long, and then be undecided.
    game = start + "drrrddlddLrrUlL"
    for moves in [game, game + "ddL"]:
        longer = run(LEVEL, "review", moves, codes=[1])
        assert longer.output == short.output, longer
        assert longer.seconds < 5 * short.seconds, (short, longer)

    block = run(LEVEL, "choices", game, codes=[1])
    assert f"After {6 + 2 * repeats} pushes: hopeless." in block.output, block
    assert block.seconds < 5 * short.seconds, (short, block)
