# Reviews

## 2027-01-07, after `solve --par` was added

**No bug was found.**

### What was tried
- About 98,000 generated levels, of up to 18 barrels and up to 62 squares wide, against a separate
  brute force. Every verdict, count of pushes and par agreed, and every solution replayed.
- About 12,000 harder or winding levels, each in the deep search and in the plain one, and half of
  them in the brute force too. They agreed wherever they finished, also on over 200 solutions of
  250 pushes or more. About 700 were also turned on their side.
- About 12,000 random lines of play through `review` and `choices`, with and without `--along` and
  under low limits, and 4,000 ways into traps. The blamed pushes, counts and exit codes were right.
- `--par --steps` under low limits, 1, 3 and 4 cores, and the cases of the last two tickets.
- No barrels, CR LF, a byte-order mark, control characters in a title, a file cut short, a level
  twice, links, pipes, a full disk, the edges of each option, and 64 by 64 with up to 3,782 barrels.
- NOTES.md says that `review` may be undecided on a line though a shorter one is lost. Random lines
  under low limits didn't bring that about.

### For the owner to decide
README.md or NOTES.md admits each of these, except for how far the memory goes in 2. Times are for
four cores.

1. **A player can beat a published par.** A par keeps the fewest pushes. For the level at the top of
   NOTES.md it's 9 moves, but `review` accepts `dRdrUluR`, which has 8. If players are scored by
   moves alone, that's the wrong par, and nothing that's printed warns of it.
2. **An easy level may get no par, and take more memory than the help says.** `solve` settles this
   one in 899 states. `solve --par` ends "Par undecided" after 30 s and 1.8 GB, where the help says
   "about 1.5 GB". That was the most of about 20 such levels. With 11 barrels, the par takes 11 s.

       ###############
       #@            #
       # $  $  $  $  #
       #  .  .  .  . #
       #             #
       # $  $  $  $  #
       #  .  .  .  . #
       #             #
       # $  $  $  $  #
       #  .  .  .  . #
       #             #
       ###############

3. **Five barrels can mean five minutes of silence.** `solve` takes 290 s and 8.6 million states to
   call this level hopeless. The plain search is undecided on it after a minute.

       #################################
       #######    ##################  ##
       ##             *@$              #
       #######    ###################  #
       ##  ##########################  #
       #                               #
       #  ##################    ####  ##
       #  ##################    ####  ##
       # .             .               #
       ##    ########################  #
       ##    ########################  #
       #   .                         $ #
       # $##########################  ##
       #  ########################    ##
       #                o          .  ##
       ##  #######################    ##
       #################################

4. **Barrels that never need to move can leave a trivial level undecided.** Take a room of 64 by 64
   with two barrels to push straight along the top, 59 squares each, and below them 29 rows of 60
   `*`, with an aisle between rows. `solve` stops undecided after 42 s and 1.1 GB.
5. **Under a low limit, `choices` calls a winning push only "safe".** For `#@$.#` with walls around
   it, `--max-states 1` prints "undecided", and under it `R: safe, 0 to go`.

## 2027-01-07, a second look at the same code

**No bug was found.**

### What was tried
- About 33,000 levels of 2 to 16 barrels, pulled back from their marks and some then altered, with
  sealed rooms and tall boards among them. A separate brute force settled 31,000, and the rest had a
  known solution. Each also went through a scratch build that begins the deep search, its games with
  a few barrels and its test for hopeless states at once. No verdict or count of pushes was wrong.
- What `traps` draws, for about 8,000 traps: the position, the barrels to blame, the `~` floor, the
  order, and that none is repeated. A separate search couldn't clear any of 1,600 of them, or get a
  barrel from a sample of the x squares to a mark.
- Levels in the style of published Sokoban sets, of up to 134 pushes, with and without `--par`.
- 6,500 roomy levels of 3 to 5 barrels, and a hunt for levels on which the deep search is slower than
  the plain one. The worst took 22 times as long on one core, but that was 1.4 s.
- A hunt for pars that take more memory. None went past the 1.8 GB above.
- About 25,000 lines of play through `review`, to provoke the gap in 1 below.
- 40 pars under valgrind, which hides the widest vector instructions. The output was the same.
- `/dev/stdin`, `<(…)`, closed input and output, a folder, UTF-16, odd file names, moves with line
  breaks, and the program piped into itself.

### For the owner to decide
NOTES.md or README.md admits both of these.

1. **Playing on can hide a loss from `review`, even at the default limit.** The last review couldn't
   provoke this. `review` of `RuruulllldddRluuuuurD` takes under a second to say "The level is lost
   at push 3", and draws four barrels to blame, among them the one that just rolled. With
   `drrrddlddLrrUlL` added, it takes 39 s and 0.9 GB to say "Undecided", and advises a higher limit.
   The more useful answer is still push 3, which it gives if the `*` at the top is taken out. So a
   designer who pastes in a tester's whole game may learn less than from its start. It's rare: it
   took about 8,000 random lines to meet it once under a limit of 100, and this level grew from that.

       ##########
       #       *#
       # $$ $$  #
       # .. ..  #
       #        #
       # $$ $$  #
       # .. ..  #
       #        #
       # ########
       #   .    #
       # # o#.o #
       ##       #
       ## .  #  #
       #    #  ##
       #   $@$ ##
       #O$o.O   #
       #      ..#
       ##########

2. **Five barrels in an open room are enough to get no par.** Draw a room of 15 rows and 19 columns,
   walls included, with the keeper at 2,2, barrels on the diagonal from 3,3 to 7,7, and marks on the
   one from 9,13 to 13,17. `solve` needs 1,303 states, and `--par` is undecided after 23 s and 1.2 GB.
   README.md's table gives 2.2 s for five barrels, though on generated levels. Two of the
   three Sokoban levels with a long haul to a room of marks (10 and 11 barrels) got no par either.
