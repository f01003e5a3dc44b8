# cellar

A cellar keeper has to get every barrel onto a mark. A push moves an upright barrel one square, but
a barrel on its side rolls until a wall or another barrel stops it. This command solves such levels
in the fewest pushes, and shows their designer where they become hopeless.

    stet build -o tmp/cellar
    tmp/cellar solve levels/tour.txt --steps
    tmp/cellar solve levels/tour.txt --level 3 --par
    tmp/cellar traps levels/tour.txt --level 3
    tmp/cellar review levels/tour.txt --level 3 UUddlluRdrU
    tmp/cellar choices levels/tour.txt --level 3 --along

- **solve** prints each level's solution, or why it has none. `--steps` draws every push. `--par`
  prints one that also wastes no moves: of all those with the fewest pushes, it has the fewest
  letters. If that search reaches its limit, you get the usual solution and "Par undecided". Five
  barrels far from their marks in an open room can be enough for that. A par keeps the fewest pushes,
  so a player who spends more pushes may use fewer moves.

```
Level 3: The vault
Par is 16 pushes and 58 moves:
UUdrrruuLulllldddRRRRdrUllllluuurrDDuulldddrRRuluurDlLulDD
```

- **traps** also maps the squares from which a barrel can't get to a mark, and draws the deadlock
  patterns that the search learned, with moves that fall into each. `--top N` says how many.
- **review** plays your moves, and finds the push after which the level can't be solved:

```
Level 3: The vault
The level is lost at push 4 (move 11).
Hopeless: this arrangement can never be cleared.

position   to blame
########   ########
#     ##   #     ##
# $$ o #   # $$   #
# #$ #.#   # #$ #.#
#. @.. #   #.  .. #
#   #  #   #   #  #
########   ########

This keeps the pushes before it, and solves the level:
UUddlluRluuurrrdddrruuLullDulldddrRRllluuurrdDrdRdrUlluluulldddrRRuluurDlLulDD
```

- **choices** lists every push that can be made at the start, or after your moves, and its cost:

```
Level 3: The vault

After 0 pushes: 16 to go.
########
#     ##
# $  o #
# #  #.#
#.$$.. #
#  @#  #
########
- 3,3 to 3,2 by lluuuurrdL: fatal
- 3,3 to 3,4 by lluuuR: safe, 16 to go
- 3,6 to 3,4 by lluuuurrddrdrruuL: fatal
- 3,6 to 3,7 by lluuuurrdrR: fatal, dead square
- 5,4 to 4,4 by U: best, 15 to go
- 5,4 to 6,4 by lluuuurrddD: fatal, dead square

Pushes listed: 1 best, 1 safe, 4 fatal, 0 undecided.
```

A line has the barrel's row and column, where it comes to rest, and the moves that push it there.
A `best` push is on a shortest solution, and a `safe` one is any other that leaves the level
solvable. A dead square is an x of the `traps` map. `--along` prints such a block for the start and
after each push: first yours, and then the first best one of each block. It marks those with `>`,
and ends with their moves joined.

If a position's own search reaches the limit, its pushes settle it, provided that one of them solves
the level or none is undecided. Otherwise it's `undecided`, and no push is rated best, so **a `safe`
push in an undecided position may really be best.**

Moves are `l u r d` to walk, and `L U R D` to push. Under "to blame", `~` is floor that the keeper
is shut out of.

A search gives up at about 1 GB (up to about 1.5 GB in the deep search, or for a par), or at
`--max-states N`. There's no limit of time. The exit code is 0 if all is solved, 1 for hopeless, 2
for bad input or lost output, and 3 if a level or its par is undecided. For `choices`, it's 3 if
anything printed is undecided, else 1 if the last position is hopeless.

## Levels

| | Wall | Floor | Keeper | Upright barrel | Barrel on its side |
|-|-|-|-|-|-|
| Plain | `#` | space or `-` | `@` | `$` | `o` |
| On a mark | | `.` | `+` | `*` | `O` |

A level is walled in, is at most 64 by 64, and has one keeper and as many marks as barrels. Blank
lines separate levels. A line that starts with `;` is a comment, and the first of those directly
above a level is its title. The file `-` is standard input.

## How it works

The plain search is A* over pushes (src/search.stet), bounded by the cheapest pairing of barrels
with marks. It floods the keeper's floor on bitboards, and packs each state into a few words: one
holds 8 barrels in a room of 10 by 11.

Where more than 16 barrels are on marks, it puts off pushing those that every cheapest pairing leaves
where they are, until it has ruled out all shorter solutions. So two barrels with 59 squares to go,
among 1,740 that needn't move, take 236 states and 5 seconds, and their par takes 150 seconds. That
helps only while the bound is close: if the 1,740 are on their sides, the level stays undecided.
Such a search may take a few minutes to give up.

After a push, it tries to prove that the barrels around the one that moved can never be cleared.
It tries every line of an easier game, in which a roll may stop anywhere, since some other barrel
might be there to stop it (src/deadlock.stet). If they all lose, the arrangement is kept as bitmasks.

A level that's still open after 4,000 states goes to the deep search (src/deep/), if it has 2 to 16
barrels, and at most 256 squares of floor within 15 by 31. That's an A* too, with the same patterns,
but it runs on all cores and has much closer bounds:
- It solves every game of two barrels in advance (pairs.stet).
- It works out where each barrel can afford to go, and so which rolls could be stopped (outlook.stet).
- If it runs long, it looks for a few barrels that lose the level by themselves (subgame.stet).

A file's levels are begun side by side, and the hard ones are finished one at a time. The output is
the same on any number of cores, and `STET_CORES` limits them.

On four cores, the sixty levels of levels/workbook.txt take about 6 seconds and 80 MB. The plain
search alone takes minutes and 885 MB, and leaves four undecided. About one such level in 300 still
takes from 5 to 25 seconds, and so do a few reviews in a hundred, or longer. A level may also stay
undecided though it can be solved: one in 1,600 did. Reaching the limit, or showing that a roomy
level with five or six barrels is hopeless, can take several minutes.

Later pushes can hide a deadlock. So while a search of `review` runs long, it takes turns with
searches of 1,000 states from each earlier position of the line (src/review.stet). Before it says
"Undecided" or "perhaps sooner", it finishes those. They take about a millisecond for each push in
a small level, but a tenth of a second in one of 64 by 64 with 60 barrels.

`choices` gives each push a search of its own (src/choices.stet), unless it ends on a dead square,
begins the solution that's already known, or was fatal a turn earlier and leads to the same position
in either order. Only one large search runs at a time, so it needs the memory of one `review`, and
up to about 100 MB that's been freed but not given back. Of 100 generated levels of 10 by 12 with 8
barrels, `--along` took under a second for most and at most 2 seconds for nine in ten. Three took
20 seconds or more, and one of those was stopped after 100. In a level of 64 by 64, one block can
take half a minute with 60 barrels, and many minutes with hundreds.

`--par` solves the level first, and then searches again on all cores (src/par/). It goes one push at
a time, through every state that the bounds say might be solved with the pushes that are left. For
each, it keeps the squares that pushes left the keeper on, and the moves that it took to get there.
So the time grows with the number of orders in which the barrels can be pushed, and a level that's
solved at once may have a slow par. These times are for four cores, and include the solving:

| Levels | Time for a par |
|-|-|
| 90 generated, 8 by 8 with 3 barrels | under 0.01 s each |
| 92 generated, 10 by 12 with 8 barrels and up to 23 pushes | at most 0.2 s |
| 19 generated, 32 by 32 with 3 barrels | at most 0.1 s |
| 10 generated, 64 by 64 with 5 barrels | up to 2.2 s |
| The workbook, up to 14 by 19 with 7 to 12 barrels | 43 within 1 s, 11 more within 8 s, and 4 in 12 to 27 s |
| Its level 6, whose 412 moves come down to 115 | 5 to 7 s and 160 MB |
| Its levels 32 and 52 | undecided after 25 s and 1.1 GB |
| A row of 20 barrels that can be pushed in any order | 3 s |
| An open room of 12 by 15 with 12 barrels, each two pushes from its mark | undecided after 20 s and 1 GB |
| 64 by 64 with 120 barrels | undecided after 35 s and 1.3 GB |

By default, that search counts its memory as it goes, and gives up before it would need 1.5 GB.
`--max-states` lifts that. Levels 32 and 52 are still undecided at 25 million states, which take a
minute and 2 to 3 GB.

## What's proved, checked and tested

Every solution is replayed before it's printed. But no verdict is proved as a whole: that a solution
has the fewest pushes, that a par has the fewest moves, and that a hopeless level or a fatal push
really is so, are only tested.

**Proved,** for levels of every size. The longer proofs are in src/proofs/.
- **The referee,** which replays moves (src/rules.stet), allows exactly the legal ones. An upright
  barrel moves one square, and a lying one until it's stopped. Nothing passes through or ends up in a
  wall or a barrel, and no barrel is lost or gained. It accepts a solution exactly when each move is
  legal in turn and every barrel ends on a mark.
- **The letters** under "Solved in" or "Par is" are the moves that were found.
- **A par's counts** are those of its letters: a push for each capital, and a move for each letter.
- **The search of a line of play doesn't end undecided** if one of 1,000 states, or of `--max-states`
  if that's lower, finds the line lost at its start or after any push but its last. That it finds a
  loss after the last, and what `review` and `choices` do with its answer, are only tested.
- **`choices` finds every push** that the keeper can walk to and make, each once, unless the position
  is solved or has been judged hopeless. Each push's moves are legal, and leave the barrel where the
  referee says. The order of the pushes and their verdicts are only tested.
- **`choices` calls a position undecided** only if one of its pushes is undecided, and none has 0 to
  go. Its pushes make it hopeless only if they're all fatal. The count that they give is only tested.
- **Every deadlock pattern is hopeless.** No moves solve a position that has the pattern, wherever
  the other barrels are.
- **A pattern rules out only positions that have it.** The deep search works from its own copy of
  each pattern, and making that copy is only tested. So are all the other ways of ruling a position
  out, such as bounds and games with a few barrels.
- **The keeper's floor** is found exactly: it's all that can be walked to, and nothing else. The
  shortcut that finds it again after a push gives the same answer, if it's given the old floor and a
  legal push. That the searches give it those is only tested.
- **Two positions count as one** in the plain search exactly when only a walk separates them. After a
  push, this relies on that shortcut.
- **A stored position isn't mistaken for another.** Packing one loses nothing, if it has the level's
  numbers of barrels. A lookup finds only the same keeper and barrels, if no two barrels share a
  square. That the table keeps the whole of what was packed is only tested.

Those rules share two gaps. Reading a level, wording a number, laying out the lines of `choices` and
printing are only tested. And the last five rules are about the searches' own copy of the level, on
bitboards (src/proofs/game.stet). That this copy has the level's floor, marks and barrels, and allows
every move that the referee does, is only tested.

**Checked on every run,** which stops if a check fails
- The referee replays each solution, walking included, before the solver returns it.
- The referee replays each par too. It has as many pushes as the solution that's printed without
  `--par`, and no more moves.
- No mark is on a dead square, and no push leads from a dead square to a live one.
- A deep solution has exactly as many pushes as the bounds said it needs. That catches only some
  bounds that are too high, and nothing at run time catches a wrong "Hopeless" from a search.

**Only tested**
- No solution has fewer pushes, and nothing that can be solved is called hopeless. Both searches meet
  a slow model on small random levels, also when those lie in the far corner of the largest boards.
  The deep search meets the plain one on larger levels, up to its limits of size (levels/limits.txt),
  on a solution of 300 pushes, and on all of the workbook.
- No bound or subgame rules out a solution. That's tried on every position of small levels, and along
  known solutions with up to 16 barrels on 256 squares.
- The searches list every push, leave out none that they need, and store no state twice. Putting off
  the pushes of barrels on marks changes no count of pushes, on small random levels with 20 more.
- The push that `review` blames is the first fatal one, and playing on after a plain loss changes
  neither the answer nor, by much, the time. Nor does it after a loss that takes a brief search to
  find. Its mended line and the way into each trap are legal.
- The counts and verdicts of `choices` meet the slow model on small random levels, and `review` along
  a level with 8 barrels. Under low limits too, dead squares are reported, a position with a count
  has a best push, and a block agrees with a decided push before it. Scripts try its memory, that it prints
  as it goes, and that one core gives the same output.
- No solution with as few pushes as a par has fewer moves. Pars meet a slow model that tries one move
  at a time, on small random levels and in the far corner of the largest boards. On 16 levels of the
  workbook, the plain search's bound gives the same counts as the deep one's. A limit leaves a par
  the same or undecided, and one core gives the same letters.
- Reading levels and moves, and the drawings.
- Pausing a search, or running it on one core, changes nothing.
- Five million states fit in 250 MB, in one level with 11 barrels for the deep search and one with 17
  for the plain one.
- A par stays within 1.5 GB at the default limit, in 14 levels that fill its memory in different ways.

Run the scripts with `stet test --thorough --scripts`. They take minutes in an unoptimized build.
That leaves out 13 of those 14 levels, which take `PROGRAM=tmp/cellar slow/par_memory.py` ten minutes.
