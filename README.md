# cellar

`cellar` is a command for people who design levels of a pushing puzzle, in which a cellar keeper has
to get every barrel onto a mark. It solves a level in the fewest pushes, and shows where the level
becomes hopeless.

## Solving a level

This is the first level of levels/tour.txt. The keeper `@` has to get the upright barrel `$` and the
barrel on its side `o` onto the two marks `.`.

```
; First roll
#######
#    .#
# o   #
#@ $ .#
#######
```

Build the program, and then solve that level:

    stet build -o tmp/cellar
    tmp/cellar solve levels/tour.txt --level 1

```
Level 1: First roll
Solved in 4 pushes and 9 moves (9 states):
rRRllUluR
```

The last line is the solution. The letters `l u r d` are steps left, up, right and down, and
`L U R D` are pushes. The states are the positions that the search had to store. If a level has no
solution, `solve` calls it hopeless and says why. Add `--steps` to draw every push, or leave out
`--level` to solve the whole file. The file `-` is standard input.

## The puzzle and its levels

The keeper pushes one barrel at a time, and steps onto the square that it left. An upright barrel
moves one square. A barrel on its side rolls, whichever way it's pushed, until a wall or another
barrel stops it, and that counts as one push. A mark doesn't stop a roll, and a barrel that does
stays where it is. No barrel ever tips over or stands up, and either kind may take any mark.

| | Wall | Floor | Keeper | Upright barrel | Barrel on its side |
|-|-|-|-|-|-|
| Plain | `#` | space or `-` | `@` | `$` | `o` |
| On a mark | | `.` | `+` | `*` | `O` |

A level is walled in, is at most 64 by 64, and has one keeper and as many marks as barrels. Blank
lines separate levels. A line that starts with `;` is a comment, and the first of those directly
above a level is its title.

## Finding a par

A par is a solution that also wastes no moves. Of all those with the fewest pushes, it has the
fewest letters.

    tmp/cellar solve levels/tour.txt --level 3 --par

```
Level 3: The vault
Par is 16 pushes and 58 moves:
UUdrrruuLulllldddRRRRdrUllllluuurrDDuulldddrRRuluurDlLulDD
```

A par keeps the fewest pushes, so **a player who spends more pushes may beat it on moves.** If its
search reaches the limit, you get the usual solution and "Par undecided". **Five barrels in an open
room may get no par,** if they're far from their marks.

## Seeing a level's traps

    tmp/cellar traps levels/tour.txt --level 3

`traps` solves the level, and then draws a map with an `x` on each dead square, from which a barrel
can't get to a mark. It also draws the deadlock patterns that the search met, with moves that fall
into each, and `--top N` says how many. A deadlock pattern is a few barrels that can never be
cleared. In a drawing headed "to blame", `~` is floor that they shut the keeper out of.

## Reviewing a game

`review` plays your moves, and finds the push after which the level can't be solved. If it still can
be, `review` prints the rest of a solution.

    tmp/cellar review levels/tour.txt --level 3 UUddlluRdrU

```
Level 3: The vault
The level is lost at push 4 (move 11).
Hopeless: this arrangement can never be cleared.

position   to blame
########   ########
#     ##   #     ##
# $$ o #   # $$   #
# #$ #.#   # #$ #.#
#. @.. #   #.  .. #
#   #  #   #   #  #
########   ########

This keeps the pushes before it, and solves the level:
UUddlluRluuurrrdddrruuLullDulldddrRRllluuurrdDrdRdrUlluluulldddrRRuluurDlLulDD
```

## Weighing every push

`choices` lists every push that can be made at the start, or after your moves, and what it costs.

    tmp/cellar choices levels/tour.txt --level 3

```
Level 3: The vault

After 0 pushes: 16 to go.
########
#     ##
# $  o #
# #  #.#
#.$$.. #
#  @#  #
########
- 3,3 to 3,2 by lluuuurrdL: fatal
- 3,3 to 3,4 by lluuuR: safe, 16 to go
- 3,6 to 3,4 by lluuuurrddrdrruuL: fatal
- 3,6 to 3,7 by lluuuurrdrR: fatal, dead square
- 5,4 to 4,4 by U: best, 15 to go
- 5,4 to 6,4 by lluuuurrddD: fatal, dead square

Pushes listed: 1 best, 1 safe, 4 fatal, 0 undecided.
```

A line has the barrel's row and column, where it comes to rest, and the moves that push it there.
A `best` push is on a shortest solution, and a `safe` one is any other that leaves the level
solvable. `--along` prints such a block for the start and after each push: first yours, and then the
first best one of each block. It marks those with `>`, and ends with their moves joined.

If a position's own search reaches the limit, its pushes settle it, provided that one of them solves
the level or none is undecided. Otherwise it's `undecided`, and no push is rated best, so **a `safe`
push in an undecided position may really be best.**

## Exit codes

The exit code is 0 if a level is solved, 1 if it's hopeless, and 3 if it or its par is undecided.
With several levels, it's the highest of theirs. For `choices`, it's 3 if anything printed is
undecided, and otherwise 1 if the last position is hopeless. Bad input or lost output gives 2.

## Limits of time and memory

- **A search gives up at about 1 GB,** and answers "Undecided", though the level may have a
  solution. The search of a hard level can take about 1.5 GB, and a par stays within that.
  `--max-states N` replaces these limits with one of N states for each search.
- **Only one large search runs at a time,** even in `choices`. A file's other hard levels wait in
  memory, which takes about 0.5 GB for 64 levels of 40 barrels, and 3.5 GB for 64 of 400.
- **There's no limit of time,** and a search prints nothing while it runs. On four cores, the sixty
  levels of levels/workbook.txt take about 6 seconds and 80 MB in all. Reaching the limit can take
  several minutes, and so can showing that a roomy level with five or six barrels is hopeless.
- **A par can be slow even if its level is solved at once,** since it tries the orders in which the
  barrels can be pushed. Most of the workbook's take under a second each, the slowest take half a
  minute, and two are undecided.
- **`review` and `choices` may need a search for every push.** That usually takes seconds at most,
  but can take minutes in a level of 64 by 64 with many barrels.

## How it works

The **plain search** (src/search.stet) is A* over pushes, bounded by the cheapest pairing of barrels
with marks. It floods the keeper's floor on bitboards, and packs each state into a few words. Among
many barrels on marks, it puts off pushing those that the bound has no use for.

The **lookout** (src/lookout.stet) spots the losses that take no search. After a push, it tries to
prove that the barrels around the one that moved can never be cleared. It tries every line of an
easier game, in which a roll may stop anywhere, since some other barrel might be there to stop it
(src/deadlock.stet). If they all lose, the arrangement is kept as a pattern of bitmasks.

A level that's still open after 4,000 states goes to the **deep search** (src/deep/), if it has 2 to
16 barrels, and at most 256 squares of floor within 15 by 31. That's an A* too, with the same
lookout, but it runs on all cores and has much closer bounds. The output is the same on any number
of cores, and `STET_CORES` limits them.

src/inquiry.stet hands a level from one search to the other, and src/solver.stet makes that a job
which can be paused. The commands are built on those jobs:
- `review` (src/review.stet) searches the end of a line, and traces a loss back from there. Later
  pushes can hide a deadlock, so a long search takes turns with brief ones from each earlier
  position.
- `choices` (src/choices.stet) gives each push a search of its own, unless its fate is known
  already.
- `--par` (src/par/) solves the level, and then searches again, one push at a time. For each state,
  it keeps the squares that pushes left the keeper on, and the moves that it took to get there.

## What's proved, checked and tested

A proved rule holds for every input. A checked rule is tested while the program runs, and a run
stops if it would break one. A rule that's only tested has held on the levels that were tried.

Every solution is replayed before it's printed. But no verdict is proved as a whole: that a solution
has the fewest pushes, that a par has the fewest moves, and that a hopeless level or a fatal push
really is so, are only tested.

**These rules are proved,** for levels of every size. The longer proofs are in src/proofs/.
- **The referee,** which replays moves (src/rules.stet), allows exactly the legal ones. An upright
  barrel moves one square, and a lying one until it's stopped. Nothing passes through or ends up in
  a wall or a barrel, and no barrel is lost or gained. It accepts a solution exactly when each move
  is legal in turn and every barrel ends on a mark.
- **The letters** under "Solved in" or "Par is" are the moves that were found.
- **A par's counts** are those of its letters: a push for each capital, and a move for each letter.
- **The search of a line of play doesn't end undecided** if one of 1,000 states, or of
  `--max-states` if that's lower, finds the line lost at its start or after any push but its last.
  That it finds a loss after the last, and what `review` and `choices` do with its answer, are only
  tested.
- **`choices` finds every push** that the keeper can walk to and make, each once, unless the
  position is solved or has been judged hopeless. Each push's moves are legal, and leave the barrel
  where the referee says. The order of the pushes and their verdicts are only tested.
- **`choices` calls a position undecided** only if one of its pushes is undecided, and none has 0 to
  go. Its pushes make it hopeless only if they're all fatal. The count that they give is only
  tested.
- **Every deadlock pattern is hopeless.** No moves solve a position that has the pattern, wherever
  the other barrels are.
- **A pattern rules out only positions that have it.** The deep search works from its own copy of
  each pattern, and making that copy is only tested. So are all the other ways of ruling a position
  out, such as bounds and games with a few barrels.
- **The keeper's floor** is found exactly: it's all that can be walked to, and nothing else. The
  shortcut that finds it again after a push gives the same answer, if it's given the old floor and a
  legal push. That the searches give it those is only tested.
- **Two positions count as one** in the plain search exactly when only a walk separates them. After
  a push, this relies on that shortcut.
- **A stored position isn't mistaken for another.** Packing one loses nothing, if it has the level's
  numbers of barrels. A lookup finds only the same keeper and barrels, if no two barrels share a
  square. That the table keeps the whole of what was packed is only tested.

Those rules share two gaps. Reading a level, wording a number, laying out the lines of `choices` and
printing are only tested. And the last five rules are about the searches' own copy of the level, on
bitboards (src/proofs/game.stet). That this copy has the level's floor, marks and barrels, and
allows every move that the referee does, is only tested.

**These are checked on every run.**
- The referee replays each solution, walking included, before the solver returns it.
- The referee replays each par too. It has as many pushes as the solution that's printed without
  `--par`, and no more moves.
- No mark is on a dead square, and no push leads from a dead square to a live one.
- A deep solution has exactly as many pushes as the bounds said it needs. That catches only some
  bounds that are too high, and nothing at run time catches a wrong "Hopeless" from a search.

**These are only tested.**
- No solution has fewer pushes, and nothing that can be solved is called hopeless. Both searches
  meet a slow model on small random levels, also when those lie in the far corner of the largest
  boards. The deep search meets the plain one on larger levels, up to its limits of size
  (levels/limits.txt), on a solution of 300 pushes, and on all of the workbook.
- No bound or subgame rules out a solution. That's tried on every position of small levels, and
  along known solutions with up to 16 barrels on 256 squares.
- The searches list every push, leave out none that they need, and store no state twice. Putting off
  the pushes of barrels on marks changes no count of pushes, on small random levels with 20 more.
- The push that `review` blames is the first fatal one, and playing on after a plain loss changes
  neither the answer nor, by much, the time. Nor does it after a loss that takes a brief search to
  find. Its mended line and the way into each trap are legal.
- The counts and verdicts of `choices` meet the slow model on small random levels, and `review`
  along a level with 8 barrels. Under low limits too, dead squares are reported, a position with a
  count has a best push, and a block agrees with a decided push before it. Scripts try its memory,
  that it prints as it goes, and that one core gives the same output.
- No solution with as few pushes as a par has fewer moves. Pars meet a slow model that tries one
  move at a time, on small random levels and in the far corner of the largest boards. On 16 levels
  of the workbook, the plain search's bound gives the same counts as the deep one's. A limit leaves
  a par the same or undecided, and one core gives the same letters.
- Levels and moves are read as described above, and the drawings are right.
- Pausing a search, or running it on one core, changes nothing.
- Five million states fit in 250 MB, in one level with 11 barrels for the deep search and one with
  17 for the plain one.
- A par stays within 1.5 GB at the default limit, in 14 levels that fill its memory in different
  ways.

## Running the checks

    stet prove --thorough
    stet test --thorough --scripts

A module's tests are in the .tests file beside it, and each command's are in src/commands/. The slow
model is src/model.tests. The scripts in test/ run the built program, mostly through
test/harness.py, and are very slow without `--thorough`. They try one level that fills a par's
memory, and `PROGRAM=tmp/cellar slow/par_memory.py` tries all 14 in about ten minutes.
