import random
import ./deep/chart { Chart }
import ./deep/placement { Placement }
import ./deep/plan { Plan }
import ./levels { Level }
import ./model
import ./rules { Cellar, Move, Position }
import ./walking

pub fn level_of(drawing: Str) -> Level {
  [level] = levels.parse(drawing) else panic("expected one level")
  level
}

pub fn drawing_of(cellar: Cellar, position: Position) -> Text {
  levels.draw(cellar, position).join("\n")
}

// Returns the drawing at the start and after each of so many random pushes, or of all there are.
pub fn random_line(edit rng: random.Rng, start: Str, pushes: Int) -> List<Text> {
  var line: List<Text> = [start]
  for _ in 0..pushes {
    line.push(rng.choice(model.after_each_push(line[line.size - 1])) else break)
  }

  line
}

// Returns moves that go through the drawings, each of which has to be one push after the last.
pub fn moves_along(line: [Text]) -> List<Move> {
  level = level_of(line[0])
  path = line[1..].map(drawing => level_of(drawing).start)
  walking.moves_through(level.cellar, level.start, path)
}

pub fn plan_of(cellar: Cellar) -> Plan { Plan.of(cellar) else panic("it doesn't fit") }

// Returns none if charting the level shows it to be hopeless.
pub fn chart_if_any(drawing: Str) -> Chart? {
  level = level_of(drawing)
  plan = plan_of(level.cellar)
  Chart.of(plan, Placement.of(plan, level.start))
}

pub fn chart_of(drawing: Str) -> Chart { chart_if_any(drawing) else panic("it has no chart") }

// This takes 300 pushes, which is more than the deep search counts for any one barrel.
pub const long_haul = """
  #################################
  ######         ##############  ##
  ##@    $ $ o                   ##
  ######         ############### ##
  ##  ##########################  #
  ##                              #
  ## ##############################
  #  ##########################  ##
  #                              ##
  ############################## ##
  ##  ##########################  #
  ##                              #
  ## ##############################
  #  #########################    #
  #                            ...#
  ############################    #
  #################################
  """
