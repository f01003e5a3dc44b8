; Levels at the deep search's limits, which the plain search doesn't settle before it hands over.
; Each title starts with the answer that the plain search gives if it's left to finish.

; Solved in 111 pushes: 3 barrels on 225 squares, within 15 by 31
#################################
##########    ###############  ##
##@$                            #
##########    ################  #
##. ##########################  #
#                               #
#  ################    ######  ##
#  ################ $O ######  ##
#                               #
##  #####################    #  #
##  #######    ##########    #  #
#                               #
#  ########    ##############  ##
#  #    #########################
#                            . ##
##      #########################
#################################

; Solved in 114 pushes: 4 barrels on 199 squares, within 15 by 31
#################################
#############################  ##
##               .         .    #
##############################  #
##  ##########################  #
#                               #
#  ##########################  ##
#  ##########################  ##
#                               #
## $   #######################  #
## $   #######################  #
#                               #
#  ##########################  ##
#  ###############    ###########
#              $+O             ##
##  ##############    ###########
#################################

; Solved in 28 pushes: 4 barrels on 256 squares, within 15 by 20
######################
#              .###  #
#        o  #       ##
#                    #
##         #  O      #
#@$     # #    #    ##
## .                 #
####     #       #   #
#                    #
#      #  #   #    # #
#        # ##       ##
# #  ##             ##
##     #   #        ##
##   #     #    # o# #
#     ## #     #   # #
# .         #        #
######################

; Solved in 28 pushes: 5 barrels on 256 squares, within 15 by 20
######################
#           #    #   #
# $    ##  #         #
#     ##  .O O   #   #
# #       $#       # #
# #           # #    #
##  #          # #   #
#  # #        #     ##
##           .       #
#   #      # #      ##
#  #                 #
# #  #     #         #
##     #    #        #
#     #             ##
###@$    ## #        #
#    #   # .       # #
######################

; Solved in 58 pushes: 4 barrels on 215 squares, within 8 by 31
#################################
#  ##  #     #                  #
#  .  #                   #     #
#                #    O      $@ #
#             #   #        #    #
#    #      #  o # #      #O#   #
##        # ##      ## .      # #
#      # ###               #    #
#    #   #          #  #      # #
#################################

; Solved in 16 pushes: 16 barrels on 221 squares, within 31 by 8
##########
#    #   #
##      *#
#     o .#
#    #   #
#     O O#
# #      #
###      #
#   #    #
#    *   #
#.       #
#    #   #
# #  *   #
#        #
# #   o  #
#        #
#  # #   #
#  #     #
#   #   ##
#        #
#     #$ #
#        #
#.       #
#O * #   #
#        #
##       #
### # o  #
# #O#  #O#
#    #.  #
#   * O  #
#        #
# ##@$ . #
##########

; Hopeless: 3 barrels on 213 squares, within 15 by 31
#################################
#######    ##################  ##
##                              #
#######    ###################  #
##  ##########################  #
#                  .            #
# o##################    ####$ ##
#  ##################    ####  ##
#               .               #
##    ########################  #
##@$  ########################  #
#        .                      #
#  ##########################  ##
#  ########################    ##
#                              ##
##  #######################    ##
#################################

; Hopeless: 4 barrels on 256 squares, within 15 by 20
######################
#               # #  #
#            #       #
#         #    #     #
#              #     #
#       #  #     #   #
##  O        #       #
#        ##    .  O  #
#   # # o   #    #   #
#             ##@$.###
# # #      ##   ## ###
# #     #  #      #  #
#    #               #
#    #     #     ##  #
#     #  #       #  ##
#        #          ##
######################

; Hopeless: 3 barrels on 188 squares, within 15 by 17
###################
#   ###  #@## #   #
#    #  # $#    ###
# #      #    # # #
# ##       .  #   #
#    #   #   ## # #
#          # # *# #
#    #       # ## #
#  # ##   #    ####
#  #       ##    ##
#     # o   ##   ##
# #       ##   #  #
# #  #          ###
##    # #    # #  #
#.    # #    #  # #
##         # ##   #
###################

; Hopeless: 16 barrels on 184 squares, within 15 by 17
###################
#   #      O  #@ ##
#    ##  #   # o#*#
##  # #  #  O# .  #
#              ## #
# #      # #     ##
##  ## *  #  ###O #
# O##  ### #     O#
##     #        O #
#  ##   # # ### # #
#  ## # #  ###  O #
#  # #   # # #   ##
#     #oO    #o   #
#  ##  .  O#  .   #
# #O   ##  #    O #
### #  #   # # #  #
###################

; Hopeless: only a game with a few of its barrels shows it soon
############
# .  O   # #
#  $@    $ #
#  #o #.#  #
#      ##  #
## #   ##O #
# #      . #
#  . o    O#
#      ##  #
#       #  #
############
