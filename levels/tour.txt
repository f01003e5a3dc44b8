; First roll
#######
#    .#
# o   #
#@ $ .#
#######

; The backstop
; A mark doesn't stop a rolling barrel, so another barrel has to.
#########
#@o  .. #
#     $ #
#       #
#########

; The vault
########
#     ##
# $  o #
# #  #.#
#.$$.. #
#  @#  #
########

; Overshoot
; This one has no solution.
########
#      #
#@o .  #
#  $  .#
########
