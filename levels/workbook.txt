; Sixty generated levels, for timing. Each was made by pulling its barrels off their marks.

#############
#       #.  #
# $   ## $ O#
#  $# #   # #
#. @  .  #. #
#   $       #
#      # .$ #
#         O #
##   # #    #
#############

###################
#        ##    #  #
#   # #       o # #
##  ###    #     .#
#      # .    # # #
##       $     #  #
#     # # #     O #
#   $    .   ##  ##
#.##@#    $     ###
#     # #  #.$ . ##
### # .   # # ##  #
###    #$ $ $ #   #
#   ## #  .       #
###################

################
#       . .#   #
## #  .  $$    #
##  .     $ #  #
# ##  $      @##
#    .       $##
# ###   #    .##
#       # ##   #
# $$ ##   $    #
#  #   ## ###  #
# #  .    ## # #
#..   #$$ #.$  #
#  ## # .   #  #
################

##############
#  ## #  #####
##     #  ####
# #     # @###
#      O  *  #
# #    ##   ##
#   ###.O    #
#    O.$#O# ##
#  *# .      #
#  # #  # $# #
#  #  $#     #
# O ##   ##  #
##############

#################
#  #    #    .  #
#   #.  .# $ #  #
# #       #   # #
#    #     $ *@##
##    #  #   #$ #
## #   $## # .. #
#### #   #      #
#### $ $ $    # #
#### ..     #   #
#################

###################
#   ###     # ..  #
##                #
# .##     #     * #
#    #   # #   #  #
# ##    $@$       #
# #       ### #  .#
##    $ $   # $ # #
##        ##  #   #
#  $ ... #      ###
#    $   ##$ ##   #
#  #   #   .    # #
###################

#################
### O .###     ##
# # #Oo #  o    #
# #      ## $   #
#   #    #  #  .#
#.    #  @  #$ ##
#   o   #$ #    #
# #  ###  #.   ##
#   O    ..     #
## # ##      o ##
#####   #    .  #
#################

###############
# # #       # #
# O  O #   #  #
#    # #      #
##    #. o  # #
#      ##  .  #
#      # O@$  #
#         #   #
#        O #  #
#        #*## #
# *  #       ##
###############

############
# . * .  . #
#  ## o  $@#
#  #   #   #
#*$####  ###
#  #   $#  #
##    . .  #
#  O##$ #  #
#  O     *##
#  #  # #  #
# #   ##   #
# #   ###* #
############

################
#         #    #
# #        #   #
# # .#  #    . #
#   #  #    #  #
#.$.# #   ##   #
##o #*#   #   ##
#     #        #
#O # ##  @$    #
# #   # #   #  #
##. $  #    $  #
###            #
################

###############
#     #   #  ##
# o       .   #
## .  ####$####
#  #       ####
#    # # $.*. #
#  $@.# ## $  #
#  # ##. o  ###
## $.   # #*  #
###############

################
#   . ## #  #  #
#   o        . #
#     #      # #
##  # #  #     #
#      #      ##
#        # # # #
# ##.$      @  #
#     #.#$ #$$.#
# #    o $ # $##
##   #. .  .   #
################

############
#  #.  $.  #
# $ .     ##
#@$. #     #
# *  ##  $ #
#  #.$  #  #
# $ #$     #
#.# #.# $* #
#   ###    #
# ##### .  #
############

############
##  #    # #
#.$@#  #.  #
#. #.    # #
#.# #  $ # #
# $ # *$ $.#
# $ $  *.  #
#   $.   # #
#.$ ##  ####
############

################
#   #######    #
#  o ##    $   #
#    $   #.  O #
#. .        #  #
## # # #  #  o #
#      #.      #
# O   o  .# ## #
##  $  .     * #
# # @#   #     #
#   $ $  .# #  #
#.o .#    #    #
################

################
## #### #### . #
#   O*#O # *#  #
#    ##   O    #
#*    #@$  #   #
# # #* #       #
#  # # #  # .  #
#   O. $ # o o #
#   #.        ##
################

#############
# #     .##.#
#    .#$# # #
#  #  O     #
#  ##  $ #  #
#  OO   #. $#
##   # ## o@#
###*# # O  ##
#   # O # O #
#############

###############
# o.# #   O   #
#   .     # # #
### o.       ##
##     ##    ##
## # #       .#
# ### #  # #  #
#     #     # #
#  #  #  $@#.##
#   O    $  o #
#             #
###############

##################
####.  # #    .###
##  $ #   #.$. $ #
#. $   $  #.     #
# # #   @$     # #
#.     # # # ### #
# #. $ #  #. # ###
# #    #  $ $    #
#  ##   # $    $.#
##          .   ##
##################

#################
#   .       ##  #
#  O O  ##   ## #
#   ##O###      #
## #    #       #
#  .  $ #  ##   #
## $      ## ## #
#     # *#. .  .#
# #  #    #   o #
# ###   #  $@$  #
#  #  #         #
#################

###############
#    # #   ####
#           ###
#     @ #     #
# # # $ ## O  #
# .  #      O #
# o      . o  #
##        # $ #
# o       #   #
#   #  #  # # #
#       #     #
# .#     ..# ##
###############

################
##### #.  o * .#
###    #.o     #
###O# # #.o #o #
##  #   ##  # .#
###     .   .  #
#   #  #   $ . #
# # $ $.     # #
#.       ##  $ #
#           $o #
##  #       @  #
################

##################
#    ####     #  #
# #O # #   #    ##
#.   $  # o      #
#  # #   #     ###
###   o ##.#     #
#.##    .#####   #
#    ## ##       #
# o #      # o # #
###  # #. ## ### #
####   #$##    # #
#####   @   . ## #
##################

##################
#  #    #.       #
#.   #o#    # #$ #
#  ##  .## #     #
#     ##    # Oo##
# #$ # o $.#     #
#         . #  O #
#  #   #$##     .#
# ##         $#  #
#     .      @.  #
##  #  ###       #
##################

##################
# .O  ##      #  #
##o# .# # #  #   #
#  .. #  $  # #  #
# O#   # @# #    #
#             .# #
# # #   ##$ $ ####
##   $ $       ###
#     .     # ####
#  #    #    #####
#     # #   ######
##################

###################
#      #   @ #    #
#  # .$ . .$##    #
####    $     #  ##
#      #  $       #
#           $   # #
#    # # ## # .   #
#      # # $   #..#
# ###    # #      #
# #        #  . .##
#    #   # $    $ #
##     # *#      ##
###################

#############
# #        ##
#   # $# #  #
#         # #
#  .  ##    #
###  . .  # #
###  #      #
#     #  #  #
# $ #   # $ #
#  .      @ #
### o  o  ###
#.* * #    ##
#############

#############
#      #    #
#  ## # $ $ #
#  ##$  *.$ #
#       #   #
##   $ #  #.#
#  .    $@#.#
#      # #  #
#. #* #   ###
##.  #  # $ #
#   #     . #
#############

#############
#  .#  .   ##
#      $ #  #
##     # #o.#
#  ###  ##. #
# o.#       #
#    # .@   #
# ## #  $## #
# ##   $    #
#   #      .#
#      $# $##
#   ##      #
#  ##  #    #
#############

#################
# .#   #  ###   #
#      #     .# #
#    #  $ ##$#. #
#  $    #      ##
#   # $ .  ##.  #
#.# $  #    ##$ #
# #  ###       ##
##   O  #  #  #.#
## # #   #   # o#
# # $## $  #    #
#.  @.   ##     #
#################

################
#             ##
###    # o o   #
#      O .o.   #
#     $  # #   #
## #   ###  .  #
# # ##.. # # $ #
# $.# .        #
#  #    ###   ##
# #  $    # $  #
#   # # ##  @###
# O     .    ###
################

###############
#     . @ .## #
#  $    $#  $.#
#  $. #.      #
#  #   .   #$ #
# .#  ##$#    #
##   $ # $  $ #
#  #.         #
## .$$ . #  * #
#.     #      #
###############

##################
#   #   ##    # ##
#  # $o    ##    #
#  # .  $     #  #
#        ## .$@  #
#  #      #  #   #
#.   ##   ##  o ##
# # .##      #.. #
# $ #     $  #   #
#  ##     #      #
# #          ### #
#. # #     #  #  #
##################

##############
# # #   .#####
#    # $  ####
#  #  #    ###
# ###     $. #
##.o O#   # .#
#  o   # o   #
#  .#+$   #  #
## * ## o.o**#
#    #  .    #
##############

############
#     #    #
#    O * $ #
#     .    #
#    #.* # #
###  #  #  #
#### ##o $.#
#### #  ## #
####   $+  #
#### #    ##
############

##################
#####   # #  #   #
####@     # #  # #
##. $#.$         #
##         #   # #
#     ###  .#  # #
#O #  $   #     ##
# ### #          #
#  ##  o  . #  #O#
##       #   $   #
#  #  # .$      ##
## * #  #  # #. ##
##################

################
#####  #.. # # #
## .   #       #
##@ .##   .$ $ #
# $ $     #  * #
#    $     $ # #
##    # #    $ #
#. $  .##    # #
# #      . # * #
################

#############
# #   .   ###
#   #     ###
# o     .   #
#    .    $ #
#  +  o o   #
#  $ o      #
##  #. # o###
#        .  #
#  #     #$ #
#   #. O #.##
#       #   #
#############

################
##    # # #    #
#  # $#  . #   #
##      #    $ #
# $  #    # .  #
#     #.   @#  #
## o    $ $$# .#
###    o  .   ##
### #.  ..     #
################

##################
#    .    . #  # #
# $ o        # # #
#     # @.   o   #
### $ # $   ##   #
#.  # .   . # ## #
#Oo#   .   ## #  #
#  #    #     #$ #
##    #  # #     #
# ##O # .o   # # #
#    #    ## #.o #
##################

################
# #    @####   #
#     #$  ## *##
#.###   .   # ##
#   # $  # $ . #
#          #   #
#  #$  #* ### ##
# $       # ####
## # *##.    . #
#         ### ##
################

#################
#   #         #.#
#  .            #
#   $     ##  #$#
#   @  .     #  #
#  $  *.# $   # #
#   # $ # $   . #
#  #        ## ##
##   #   # # # ##
####    .#   ####
#################

##################
#    #@         .#
# #  .*$. $    $ #
# ###  $. #$  $ ##
#    .   $    .  #
# # #  # . .     #
####  $   #  #   #
#   $.#.$ #  .$# #
#     #  #     # #
##################

#############
#   #    # ##
#  .      . #
#  # $  .   #
###  @   .$ #
#   O # #$  #
#    # O    #
# ##    # $ #
# ##   .   ##
## #        #
#         # #
#.$$ # ## $.#
#      #    #
#############

#############
#  O        #
#  # ##   $.#
# ##$#    . #
#   @ o #   #
# #       $ #
# O.##    ###
##.      #  #
#  ##  o   ##
#    #. # ###
#############

###################
#.  o   #   #  ####
#   #   #    # ####
# .  #    #  #   ##
#   $ #     # o#  #
#        ##$  . # #
# #    # #    #   #
#.  #  #@*   #  ###
#          o      #
#        #.   #.# #
# #  # # $ # $. # #
#  #            # #
#     ## ###   #  #
###################

##################
#  # O.     .#.###
# #.##.  o  # o ##
# $ ###   #      #
# #             .#
#  $  $   .$  #@##
# ##    #  ##  $ #
#   #  #    .    #
#       # $#     #
#. $  o        # #
##.#   # # #   # #
##################

##################
#        O      ##
##   #$ ## $O $ .#
# # #.  #    # # #
#    #   # #  #  #
##    #        # #
#               ##
# #  *       # # #
#      ##      # #
##  # #   ## #   #
##    #  ##    . #
#   #     $@ #  ##
##  #     #.#    #
##################

################
#   #         .#
#   $ .  ## o  #
###.  #   #.  ##
# # $    *  # ##
#     $.    O  #
# $ ##   #   # #
## @$  ##   #  #
###  .  ..o  $ #
###    #   #   #
################

#################
# O    # ##     #
###    o     #  #
#.# #. #   #    #
#  o     #    o.#
#   #      ..   #
#     $@  O  $  #
# $           . #
##      o $     #
#  #    .   .   #
#O.o #  #  ### ##
#       #     ###
#################

##############
#@*.       . #
# $  #  #    #
## o #       #
#   #    ##  #
#$ O $.# #  ##
#.#. #. o ## #
# #$  o     .#
#          # #
##############

##############
# .  ##      #
# o o .#  .$ #
#       $..  #
#   $@  .  o #
#  $  #.   .##
#     . $ $  #
# #   .   #  #
#.    #   $ ##
#.$       $  #
#     #      #
##############

################
# .   # #   .###
# O    . $@o # #
#     . $ #    #
##.o$ $ .o O   #
#   .       ####
#   O #O#  #   #
# ##    #      #
# #   O  #  #  #
################

###############
# # #         #
# ..      #   #
# o  #  #   # #
##   #     #  #
###  #  ####$ #
#  #   ##  . .#
#       ##o.$ #
#  #   #      #
#       #$  $##
#   #     $.  #
#  #     #@#  #
#      .###  ##
###############

#################
#     # #  #.# ##
#   o .  #  o  ##
#      .$* #    #
## .#      ## # #
# #O$ #.$#     ##
#    $   . #@$  #
# # #   $  #   .#
######    . #   #
#################

#############
#      . #  #
##$ .   # $ #
##          #
#   # # @$ .#
# #       # #
#   .       #
##  #  . # ##
# o #OoO #$##
##.#        #
#############

#################
#   .#   #   #  #
#     #  .      #
#           $ # #
#     o $    .  #
#   ##    #     #
# O .  $@ O #   #
#    .  $       #
## #. #  $o   # #
###.        #  ##
#################

#################
#  #    ## ..  ##
# .@$  $.$  ## ##
# .       $ . # #
## ## # $#  $   #
#.    ##    # ###
#       # # #  ##
#   $     ### # #
## $ #  #  .    #
#    ### ###    #
# #   $    ##   #
#   .    #  # ###
#################

################
##  .  #    ####
#  . $ ###     #
#   # #  #  $  #
# $   $        #
##. ## . ##  $ #
#     .#.  #   #
#         #    #
# ##  $ ## $  ##
#  . $   . #   #
# $# @   # #  ##
##    .#  #  ###
################

#############
## #        #
#         # #
#    ##. #  #
# $#   ### ##
#      #*O  #
# # .o  ## *#
# @$  #    ##
#.       #  #
#     #  .  #
#  $        #
#        #  #
#############
