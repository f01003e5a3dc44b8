import ./deep/chart { Chart }
import ./deep/placement { Placement }
import ./deep/plan { Plan }
import ./levels { Level }
import ./rules { Cellar, Position }

pub fn level_of(drawing: Str) -> Level {
  [level] = levels.parse(drawing) else panic("expected one level")
  level
}

pub fn drawing_of(cellar: Cellar, position: Position) -> Text {
  levels.draw(cellar, position).join("\n")
}

pub fn plan_of(cellar: Cellar) -> Plan { Plan.of(cellar) else panic("it doesn't fit") }

// Returns none if charting the level shows it to be hopeless.
pub fn chart_if_any(drawing: Str) -> Chart? {
  level = level_of(drawing)
  plan = plan_of(level.cellar)
  Chart.of(plan, Placement.of(plan, level.start))
}

pub fn chart_of(drawing: Str) -> Chart { chart_if_any(drawing) else panic("it has no chart") }

// This takes 300 pushes, which is more than the deep search counts for any one barrel.
pub const long_haul = """
  #################################
  ######         ##############  ##
  ##@    $ $ o                   ##
  ######         ############### ##
  ##  ##########################  #
  ##                              #
  ## ##############################
  #  ##########################  ##
  #                              ##
  ############################## ##
  ##  ##########################  #
  ##                              #
  ## ##############################
  #  #########################    #
  #                            ...#
  ############################    #
  #################################
  """
