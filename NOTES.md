# Notes

## Open questions about the spec
None.

## Rules that must always hold
1. Every solution that's printed can be played move by move, walking included, and ends with every
   barrel on a mark.
2. Every solution and every count to go has the fewest pushes. No level, position or push is called
   hopeless or fatal if the level can still be solved from there, even when a search reaches its
   limit.
3. A deadlock pattern is used only after it has been proved hopeless, wherever the other barrels
   are, even where one of them could stop a rolling barrel.
4. States that differ only in where the keeper stands within the same reachable floor count as one,
   and no other states do.
5. Millions of states fit in modest memory.
6. Where `choices` lists pushes, each that the keeper can make appears exactly once, and its moves
   play legally and put the barrel where the line says.
7. Whatever the limit of states, `choices` reports a dead square as one, and never calls a position
   undecided when one of its pushes solves the level, or when all of them are decided. A position
   with a count to go has a best push, unless it's solved. A block's first line agrees with the
   verdict of the push that led to it, unless that was undecided.
8. A par has the fewest pushes, and then the fewest moves, so never more moves than the solution
   that's printed without `--par`. Its counts are those of the letters under it.
9. Playing on never hides a loss that `review` finds within 1,000 states, or within `--max-states`
   if that's lower. Nor does it from `choices` without `--along`.

## Other rules
- A barrel or a mark may be in a room that the keeper can't enter, if that room is walled in too.
- One malformed level makes the whole file an error, before any level is solved. `review` and
  `choices` refuse an illegal move before they print anything, even one past where `--along` would
  stop.
- Levels are reported in order, but nothing is printed for a batch of 64 until each has been begun.
- All that's printed is numbered from 1, and counts have commas between their thousands.
- Each walk between pushes is a shortest one, but except in a par, the total number of moves may not
  be the least.
- The count of states, which of several shortest solutions is printed, which traps are met and how
  often, and whether a level fits in `--max-states`, all depend on how it's searched. The count
  starts again when the deep search takes over. "Every way on was tried" may mean every way to play
  a few barrels that lose by themselves, and the count leaves those games out.
- Where more than 16 barrels are on marks, the pushes of those that the bound has no use for take no
  states until every shorter solution is ruled out. A search does this for 5,000 states at most, so
  that a hard level doesn't take hours to give up.
- `traps` draws patterns of up to five neighboring barrels, those met after the fewest pushes first.
  In a hard level, new ones are looked for after each of the first three pushes, and after only a
  sample of the later ones. A square without an x may still be a bad place for a barrel, and the way
  into a trap may have lost the level before its last push.
- `review`, and `choices` without `--along`, look after each push for a dead square, a pattern
  around the barrel that moved, or barrels that can't each get to a mark. If they see none, they
  search from the line's end, and while that's long or undecided, from each earlier position within
  the states of rule 9. A loss that's found on the way is the answer, whatever legal moves follow.
  One that takes more states may still be hidden by playing on. If `review` can't decide the
  position before a hopeless one, it says "perhaps sooner".
- `choices` lists pushes by the barrel's row, then its column, then left, up, right and down. It
  lists none in a solved or hopeless position, and prints each block as soon as it's known.
- A position that its pushes settle has a count of one more than their least, or is hopeless if all
  are fatal. It's shown, counted and followed like any other, even if the push into it was
  undecided.
- A push whose own search would reach the limit may still be decided: if it begins the position's
  solution, or if `--along` found it fatal a turn earlier and the push between made no difference.
- `--along` ignores the walking in MOVES. It stops at the first solved or hopeless position, even
  with moves left, or where MOVES is used up and no push is best.
