# Notes

## Open questions about the spec
None.

## Rules that must always hold
1. Every solution that's printed can be played move by move, walking included, and ends with every
   barrel on a mark.
2. No solution has fewer pushes than the one that's printed.
3. A level or a position is never called hopeless if it can still be solved.
4. A deadlock pattern is used only after it has been proved hopeless, wherever the other barrels
   are, even where one of them could stop a rolling barrel.
5. States that differ only in where the keeper stands within the same reachable floor count as one,
   and no other states do.
6. Millions of states fit in modest memory.
7. Where `choices` lists pushes, each that the keeper can make appears exactly once, and its moves
   play legally and put the barrel where the line says.
8. Every count to go is the true fewest, and no push is called fatal if the level can still be
   solved after it.
9. Whatever the limit of states, `choices` reports a dead square as one, a position with a count to
   go has a best push, unless it's solved, and a block's first line agrees with the verdict of the
   push that led to it, unless that was undecided.
10. A par has the fewest pushes, and then the fewest moves. So it never has more moves than the
    solution that's printed without `--par`.
11. The counts of pushes and moves in a par are those of the letters under it.
12. Playing on never hides a loss that `review` finds within 1,000 states, or within `--max-states`
    if that's lower. Nor does it from `choices` without `--along`.
13. `choices` never calls a position undecided when one of its pushes solves the level, or when all
    of them are decided.

## Other rules
- Either kind of barrel may take any mark.
- A barrel on its side rolls whichever way it's pushed, and no barrel ever tips over or stands up.
- A mark doesn't stop a roll, and a barrel that does stays where it is. A roll counts as one push,
  and the keeper only steps onto the square that the barrel left.
- The count of states, which of several shortest solutions is printed, and which traps are met and
  how often, all depend on how a level is searched. So does whether it fits in `--max-states`.
- Where more than 16 barrels are on marks, the pushes of those that the bound has no use for take no
  states until every shorter solution is ruled out. They're still made if the fewest pushes need them.
  A search does this for 5,000 states at most, so that a hard level doesn't take hours to give up.
- The default limit is the number of states that the plain search fits in 1 GB. The deep search gets
  the same number, which can take it about 1.5 GB. The paused levels of a batch come on top: about
  0.5 GB for 64 hard levels of 40 barrels, and 3.5 GB for 64 of 400.
- By default, the search for a par stays within 1.5 GB. It stops at about 10 million states for a
  dozen barrels, or sooner if its next step could take it near that much memory. With `--max-states`,
  only its states are limited.
- A search has no time limit, and prints nothing while it runs.
- The limit of 64 by 64 is this program's own. It keeps a row of floor within one word.
- Reaching a limit never counts as a reason to call anything hopeless.
- One malformed level makes the whole file an error, before any level is solved.
- Levels are reported in order, but nothing is printed for a batch of 64 until each has been begun.
- With several levels, the exit code is the highest of theirs.
- Each walk between pushes is a shortest one, but except in a par, the total number of moves may not
  be the least.
- Of equally good pars, the same one is printed on any number of cores.
- `solve --par` applies `--max-states` to the search for a solution and to the one for its par
  separately. If only the second reaches it, the solution is printed and drawn as without `--par`,
  with "Par undecided" under it, and the level's exit code is 3.
- `--par` changes nothing for a level that's solved already, hopeless or undecided. The other
  commands refuse it.
- A barrel or a mark may be in a room that the keeper can't enter, if that room is walled in too.
- `traps` lists only the patterns that the search met, of up to five neighboring barrels. Those met
  after the fewest pushes come first. A square without an x may still be a bad place for a barrel,
  and the way into a trap may have lost the level before its last push.
- In a hard level, new patterns are looked for after each of the first three pushes, and after only
  a sample of the later ones.
- "Every way on was tried" may mean every way to play a few barrels that lose by themselves. The
  count of states leaves those games out, and starts again when the deep search takes over.
- `review` looks after each push for a dead square, a pattern around the barrel that moved, or
  barrels that can't each get to a mark. If it sees one, the moves after that change nothing, so long
  as they're legal. If it sees none, it searches from the line's end.
- While a search of `review` is long or undecided, each earlier position of the line gets one as with
  `--max-states 1000`, or the limit if that's lower. If that finds a loss, the answer is the shorter
  line's. A loss that takes more states may still be hidden by playing on.
- If `review` can't decide the position before a hopeless one, it says "perhaps sooner". If the
  moves leave the level solvable, it prints the rest of a solution.
- `choices` refuses what `review` does before it prints anything, even an illegal move past the
  position at which `--along` would stop.
- Without `--along`, `choices` calls a position hopeless if `review` finds a loss on the way to it.
- `choices` lists pushes by the barrel's row, then its column, then left, up, right and down. It
  lists none in a solved or hopeless position, and prints each block as soon as it's known.
- A position whose own search reaches the limit is settled by its pushes, if one solves the level or
  none is undecided. Its count is one more than their least, and if all are fatal, it's hopeless. It's
  then shown, counted and followed like any other, even if the push into it was printed as undecided.
- `--along` ignores the walking in MOVES. It stops at the first solved or hopeless position, even
  with moves left, or where MOVES is used up and no push is best.
- `choices` applies `--max-states` to each search separately. However many pushes there are, it
  needs about the memory of one `review`.
- A push whose own search would reach the limit may still be decided: if it begins the position's
  solution, or if `--along` found it fatal a turn earlier and the push between made no difference.
- Counts have commas between their thousands, in `choices` as elsewhere.
- Rows, columns, lines, levels, moves and pushes are numbered from 1 in all that's printed.
