# Reviews

## 2027-01-07, after `solve --par` was added

**No bug was found.**

### What was tried
- About 98,000 generated levels, of up to 18 barrels and up to 62 squares wide, against a separate
  brute force. Every verdict, count of pushes and par agreed, and every solution replayed.
- About 12,000 harder or winding levels, each in the deep search and in the plain one, and half of
  them in the brute force too. They agreed wherever they finished, also on over 200 solutions of
  250 pushes or more. About 700 were also turned on their side.
- About 12,000 random lines of play through `review` and `choices`, with and without `--along` and
  under low limits, and 4,000 ways into traps. The blamed pushes, counts and exit codes were right.
- `--par --steps` under low limits, 1, 3 and 4 cores, and the cases of the last two tickets.
- No barrels, CR LF, a byte-order mark, control characters in a title, a file cut short, a level
  twice, links, pipes, a full disk, the edges of each option, and 64 by 64 with up to 3,782 barrels.
- NOTES.md says that `review` may be undecided on a line though a shorter one is lost. Random lines
  under low limits didn't bring that about.

### For the owner to decide
README.md or NOTES.md admits each of these, except for how far the memory goes in 2. Times are for
four cores.

1. **A player can beat a published par.** A par keeps the fewest pushes. For the level at the top of
   NOTES.md it's 9 moves, but `review` accepts `dRdrUluR`, which has 8. If players are scored by
   moves alone, that's the wrong par, and nothing that's printed warns of it.
2. **An easy level may get no par, and take more memory than the help says.** `solve` settles this
   one in 899 states. `solve --par` ends "Par undecided" after 30 s and 1.8 GB, where the help says
   "about 1.5 GB". That was the most of about 20 such levels. With 11 barrels, the par takes 11 s.

       ###############
       #@            #
       # $  $  $  $  #
       #  .  .  .  . #
       #             #
       # $  $  $  $  #
       #  .  .  .  . #
       #             #
       # $  $  $  $  #
       #  .  .  .  . #
       #             #
       ###############

3. **Five barrels can mean five minutes of silence.** `solve` takes 290 s and 8.6 million states to
   call this level hopeless. The plain search is undecided on it after a minute.

       #################################
       #######    ##################  ##
       ##             *@$              #
       #######    ###################  #
       ##  ##########################  #
       #                               #
       #  ##################    ####  ##
       #  ##################    ####  ##
       # .             .               #
       ##    ########################  #
       ##    ########################  #
       #   .                         $ #
       # $##########################  ##
       #  ########################    ##
       #                o          .  ##
       ##  #######################    ##
       #################################

4. **Barrels that never need to move can leave a trivial level undecided.** Take a room of 64 by 64
   with two barrels to push straight along the top, 59 squares each, and below them 29 rows of 60
   `*`, with an aisle between rows. `solve` stops undecided after 42 s and 1.1 GB.
5. **Under a low limit, `choices` calls a winning push only "safe".** For `#@$.#` with walls around
   it, `--max-states 1` prints "undecided", and under it `R: safe, 0 to go`.
