// Holds every bound of both searches against known solutions, in levels too large for the model.
import random
import /src/board { Board }
import /src/bound { Bound }
import /src/helpers { chart_if_any, level_of }
import /src/model
import ./outlook { Outlook }
import ./placement { Placement }
import ./plan { BarrelCount }
import ./pushes { Scene }
import ./subgame

// Returns the name of a bound that rules out the rest of the line, at some point on it.
fn broken_bound(line: [Text]) -> Str? {
  level = level_of(line[0])
  chart = chart_if_any(line[0]) else return "chart"
  plan = chart.plan
  board = Board<12>(level.cellar)
  var plain = Bound.new(board), outlook = Outlook(chart), rests = [[i16(0); 16]; 16]
  for done, drawing in line {
    (position, left) = (level_of(drawing).start, line.size - 1 - done)
    if not is_at_most(plain.measure(board.state(position).barrels), left) { return "plain" }

    placement = Placement.of(plan, position)
    pairing = chart.distances.pair_up(plan, placement) else return "distances"
    if pairing.total > left { return "distances" }
    if not is_at_most(chart.pairs.bound(plan, chart.areas, placement, pairing), left) {
      return "pairs"
    }

    pairing.find_rests(edit rests)
    scene = Scene(plan, placement)
    if not outlook.allows(chart, placement, scene, pairing, rests, i16(left)) { return "outlook" }
    if not outlook.allows(chart, placement, scene, pairing, rests, none) {
      return "unlimited outlook"
    }

    if done % 16 == 0 and subgame.is_refuted(chart, placement, 800) { return "subgame" }
  }

  none
}

fn is_at_most(bound: Int?, pushes: Int) -> Bool { bound is some(least) and least <= pushes }

test "no bound rules out a known solution, with up to 16 barrels" (seed: u64, count: BarrelCount) {
  var rng = random.new(seed)
  start = model.random_room(edit rng, 9, 8, count)
  expect broken_bound(model.winning_line(edit rng, start, 30)) is none
}

test "no bound rules out a known solution, on 256 squares that span the grid" (
  seed: u64,
  count: BarrelCount,
  is_tall: Bool,
) {
  var rng = random.new(seed)
  room = if is_tall {
    model.walled(15, 31, (row, column) => cloister(column, row))
  } else {
    model.walled(31, 15, cloister)
  }

  start = model.furnished(edit rng, room, count)
  line = model.winning_line(edit rng, start, 30)
  expect level_of(line[0]).cellar.floor.size == 256
  expect broken_bound(line) is none
}

// A walk three squares wide around the edge, with a hall in one corner.
fn cloister(row: Int, column: Int) -> u8 {
  if 3 <= row < 12 and 3 <= column < 28 and (row < 8 or column < 24) { '#' } else { ' ' }
}
