# cellar

A cellar keeper has to get every barrel onto a mark. A push moves an upright barrel one square, but
a barrel on its side rolls until a wall or another barrel stops it. This command solves such levels
in the fewest pushes, and shows their designer where they become hopeless.

    stet build -o tmp/cellar
    tmp/cellar solve levels/tour.txt --steps
    tmp/cellar traps levels/tour.txt --level 3
    tmp/cellar review levels/tour.txt --level 3 UUddlluRdrU

- **solve** prints each level's solution, or why it has none. `--steps` draws every push.
- **traps** also maps the squares from which a barrel can't get to a mark, and draws the deadlock
  patterns that the search learned, with moves that fall into each. `--top N` says how many.
- **review** plays your moves, and finds the push after which the level can't be solved:

```
Level 3: The vault
The level is lost at push 4 (move 11).
Hopeless: this arrangement can never be cleared.

position   to blame
########   ########
#     ##   #     ##
# $$ o #   # $$   #
# #$ #.#   # #$ #.#
#. @.. #   #.  .. #
#   #  #   #   #  #
########   ########

This keeps the pushes before it, and solves the level:
UUddlluRluuurrrdddrruuLullDulldddrRRllluuurrdDrdRdrUlluluulldddrRRuluurDlLulDD
```

Moves are `l u r d` to walk, and `L U R D` to push. Under "to blame", `~` is floor that the keeper
is shut out of.

A search gives up at about 1 GB, or at `--max-states N`. The exit code is 0 if all is solved, 1 for
hopeless, 2 for bad input or lost output, and 3 for undecided.

## Levels

| | Wall | Floor | Keeper | Upright barrel | Barrel on its side |
|-|-|-|-|-|-|
| Plain | `#` | space or `-` | `@` | `$` | `o` |
| On a mark | | `.` | `+` | `*` | `O` |

A level is walled in, is at most 64 by 64, and has one keeper and as many marks as barrels. Blank
lines separate levels. A line that starts with `;` is a comment, and the first of those directly
above a level is its title. The file `-` is standard input.

## How it works

The plain search is A* over pushes (src/search.stet), bounded by the cheapest pairing of barrels
with marks. It floods the keeper's floor on bitboards, and packs each state into a few words: one
holds 8 barrels in a room of 10 by 11.

After a push, it tries to prove that the barrels around the one that moved can never be cleared.
It tries every line of an easier game, in which a roll may stop anywhere, since some other barrel
might be there to stop it (src/deadlock.stet). If they all lose, the arrangement is kept as bitmasks.

A level that's still open after 4,000 states goes to the deep search (src/deep/), if it has 2 to 16
barrels, and at most 256 squares of floor within 15 by 31. That's an A* too, with the same patterns,
but it runs on all cores and has much closer bounds:
- It solves every game of two barrels in advance (pairs.stet).
- It works out where each barrel can afford to go, and so which rolls could be stopped (outlook.stet).
- If it runs long, it looks for a few barrels that lose the level by themselves (subgame.stet).

A file's levels are begun side by side, and the hard ones are finished one at a time. The output is
the same on any number of cores, and `STET_CORES` limits them.

On four cores, the sixty levels of levels/workbook.txt take about 6 seconds and 80 MB. The plain
search alone takes minutes and 885 MB, and leaves four undecided. About one such level in 300 still
takes from 5 to 25 seconds, and so do a few reviews in a hundred, or longer.

## What's proved, checked and tested

**Proved**
- In the referee (src/rules.stet), an upright barrel moves one square, and a lying one until it's
  stopped. Nothing passes through or ends up in a wall or a barrel, and no barrel is lost or gained.
- A pattern is made only from an arrangement whose easier game was played and lost. That the game is
  played correctly, and that losing it means the real level is lost, are only tested.
- The flood's carry trick is right for any word, and its shifts for any bitboard of two words. The
  flood as a whole is only tested.

**Checked on every run**
- The referee replays each solution, walking included, before the solver returns it.

**Only tested,** mostly against a slow model that plays on the text of small random levels
- No solution has fewer pushes, and nothing that can be solved is called hopeless.
- States count as one exactly when only a walk separates them.
- The push that `review` blames is the first fatal one, and the way into each trap is legal.
- Reading levels, writing moves, and the drawings.
- The deep search needs as few pushes as the plain one, and none of its bounds rules out a solution.
- Pausing a search, or running it on one core, changes nothing.
- Five million states of a level with 11 barrels fit in 250 MB.

Run the scripts with `stet test --thorough --scripts`. They take minutes in an unoptimized build.
