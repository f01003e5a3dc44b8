# cellar

A cellar keeper has to get every barrel onto a mark. A push moves an upright barrel one square, but
a barrel on its side rolls until a wall or another barrel stops it. This command solves such levels
in the fewest pushes, and shows their designer where they become hopeless.

    stet build -o tmp/cellar
    tmp/cellar solve levels/tour.txt --steps
    tmp/cellar traps levels/tour.txt --level 3
    tmp/cellar review levels/tour.txt --level 3 UUddlluRdrU

- **solve** prints each level's solution, or why it has none. `--steps` draws every push.
- **traps** also maps the squares from which a barrel can't get to a mark, and draws the deadlock
  patterns that the search learned, with moves that fall into each. `--top N` says how many.
- **review** plays your moves, and finds the push after which the level can't be solved:

```
Level 3: The vault
The level is lost at push 4 (move 11).
Hopeless: this arrangement can never be cleared.

position   to blame
########   ########
#     ##   #     ##
# $$ o #   # $$   #
# #$ #.#   # #$ #.#
#. @.. #   #.  .. #
#   #  #   #   #  #
########   ########

This keeps the pushes before it, and solves the level:
UUddlluRluuurrrdddrruuLullDulldddrRRllluuurrdDrdRdrUlluluulldddrRRuluurDlLulDD
```

Moves are `l u r d` to walk, and `L U R D` to push. Under "to blame", `~` is floor that the keeper
is shut out of.

A search gives up at about 1 GB, or at `--max-states N`. The exit code is 0 if all is solved, 1 for
hopeless, 2 for bad input or lost output, and 3 for undecided.

## Levels

| | Wall | Floor | Keeper | Upright barrel | Barrel on its side |
|-|-|-|-|-|-|
| Plain | `#` | space or `-` | `@` | `$` | `o` |
| On a mark | | `.` | `+` | `*` | `O` |

A level is walled in, is at most 64 by 64, and has one keeper and as many marks as barrels. Blank
lines separate levels. A line that starts with `;` is a comment, and the first of those directly
above a level is its title. The file `-` is standard input.

## How it works

The search is A* over pushes (src/search.stet), bounded by the cheapest pairing of barrels with
marks. It floods the keeper's floor on bitboards, and packs each state into a few words: one holds 8
barrels in a room of 10 by 11. With 11 barrels, 10 million states took 10 seconds and 364 MB.

After a push, it tries to prove that the barrels around the one that moved can never be cleared.
It tries every line of an easier game, in which a roll may stop anywhere, since some other barrel
might be there to stop it (src/deadlock.stet). If they all lose, the arrangement is kept as bitmasks.

## What's proved, checked and tested

**Proved**
- In the referee (src/rules.stet), an upright barrel moves one square, and a lying one until it's
  stopped. Nothing passes through or ends up in a wall or a barrel, and no barrel is lost or gained.
- A pattern is made only from an arrangement whose easier game was played and lost. That the game is
  played correctly, and that losing it means the real level is lost, are only tested.
- The flood's carry trick is right for any word, and its shifts for any bitboard of two words. The
  flood as a whole is only tested.

**Checked on every run**
- The referee replays each solution, walking included, before the solver returns it.

**Only tested,** mostly against a slow model that plays on the text of small random levels
- No solution has fewer pushes, and nothing that can be solved is called hopeless.
- States count as one exactly when only a walk separates them.
- The push that `review` blames is the first fatal one, and the way into each trap is legal.
- Reading levels, writing moves, and the drawings.
- Five million states of a level with 11 barrels fit in 250 MB.
