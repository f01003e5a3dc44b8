// The levels that several of the commands' tests use.

pub const corridor = "; Corridor\n#######\n#@ $ .#\n#######\n"
pub const overshoot = "#######\n#@o . #\n#######\n"
pub const first_roll = "#######\n#    .#\n# o   #\n#@ $ .#\n#######"

pub const vault = """
  ; The vault
  ########
  #     ##
  # $  o #
  # #  #.#
  #.$$.. #
  #  @#  #
  ########
  """

pub const backstop_and_vault = """
  ; The backstop
  #########
  #@o  .. #
  #     $ #
  #       #
  #########

  {vault}
  """

pub const hidden_deadlock = """
  #########
  #    #  #
  #     $@#
  # .#.$.##
  ##    # #
  ##*$    #
  #    #  #
  #########
  """

// The third push shuts in four barrels, though no pattern shows around the one that moved. The top
// room has too many ways to play for a search to try them all.
pub const two_rooms = """
  ##########
  #       *#
  # $$ $$  #
  # .. ..  #
  #        #
  # $$ $$  #
  # .. ..  #
  #        #
  # ########
  #   .    #
  # # o#.o #
  ##       #
  ## .  #  #
  #    #  ##
  #   $@$ ##
  #O$o.O   #
  #      ..#
  ##########
  """

pub const losing_start = "RuruulllldddRluuuuurD"
pub const whole_game = "{losing_start}drrrddlddLrrUlL"
