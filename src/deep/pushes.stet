// The pushes that can be made in a placement, and where each leaves the keeper.
import masks { Lane16 }
import /src/proofs/walks
import /src/squares { Squares }
import ./grid { Cell, Grid, Way, ahead, behind, opposite }
import ./placement { Placement, Tilt }
import ./plan { Plan }

pub data Push { tilt: Tilt, from: Cell, to: Cell, way: Way }

// The two cells have to be different, and in line.
pub inline fn Push.between(tilt: Tilt, from: Cell, to: Cell) -> Push {
  Push { tilt, from, to, way: 2 * Int(to > from) + Int((from ^ to) & 31 == 0) }
}

// A placement as bitboards.
pub data Scene {
  count: Int,
  barrels: Grid,
  lying: Grid,
  free: Grid,
  reach: Grid,
  chokepoints: Grid,
}

pub inline fn Scene.new(plan: Plan, placement: Placement) -> Scene {
  Scene.with_some(plan, plan.floor, placement, plan.barrel_count)
}

// Has only the first `count` barrels, on part of the floor.
pub inline fn Scene.with_some(plan: Plan, floor: Grid, placement: Placement, count: Int) -> Scene {
  claim every c in 0..512 {
    result.barrels.holds(c) == any b in 0..count { plan.cell(placement.spots[b]) == c }
  }

  claim every c in 0..512 {
    result.lying.holds(c) == any b in 0..count {
      plan.cell(placement.spots[b]) == c and placement.tilt(b) == 1
    }
  }

  claim every c in 0..512 {
    result.free.holds(c) == (floor.holds(c) and not result.barrels.holds(c))
  }

  spec keeper = plan.cell(placement.keeper)
  claim if floor.is_inside() and result.free.holds(keeper) {
    result.reach.squares().is_reach_of(keeper, result.free.squares(), 32)
  }

  var barrels = Grid(), lying = Grid()
  for barrel in 0..count {
    cell = plan.cell(placement.spots[barrel])
    barrels.add(cell)
    lying = lying.union(Grid.only_if(placement.tilt(barrel) == 1, cell))
  }

  free = floor.without(barrels)
  reach = Grid.only(plan.cell(placement.keeper)).flood(free)
  Scene { count, barrels, lying, free, reach, chokepoints: reach.chokepoints() }
}

// Visits every push, with the number of the barrel that it moves.
pub inline fn Scene.each_push(self, plan: Plan, placement: Placement, visit: fn(Lane16, Push)) {
  var cells = [u32(511); 16]
  for barrel in 0..@count { cells[barrel] = u32(plan.cell(placement.spots[barrel])) }
  var pending = @movable(cells, 0) | @movable(cells, 1) | @movable(cells, 2) | @movable(cells, 3)
  while pending != 0 {
    (way, barrel) = (pending.trailing_zeros() >> 4, pending.trailing_zeros() & 15)
    pending &= pending - 1
    (tilt, from) = (placement.tilt(barrel), Int(cells[barrel]))
    next = ahead(from, way)
    to = next + tilt * (@free.end_of_run(from, way) - next)
    visit(barrel, Push { tilt, from, to, way })
  }
}

// Returns bit 16 * way + b for each barrel b that can be pushed that way.
inline fn Scene.movable(self, cells: [u32; 16], way: Way) -> u64 {
  found = @reach.shifted(way).intersection(@free.shifted(opposite(way))).has_each(cells)
  u64(masks.bitmask_x16(k => found[k] != 0)) << (16 * way)
}

// Returns the lowest cell that the keeper can reach after a push. Unless the barrel lands on a
// chokepoint, the old reach is still open, and the flood is short.
pub inline fn Scene.keeper_after(self, push: Push) -> Cell {
  claim every full: Squares<8> {
    if @admits(push) and full.is_reach_of(push.from, @free_after(push).squares(), 32) {
      full.starts_at(result)
    }
  }

  (from, to) = (Grid.only(push.from), Grid.only(push.to))
  known = if @chokepoints.has(push.to) { from } else { from.union(@reach.without(to)) }
  flooded = known.flood(@free_after(push))
  spec free = @free_after(push).squares()
  prove every full: Squares<8> {
    if @admits(push) and full.is_reach_of(push.from, free, 32) { flooded.squares() == full }
  } by {
    if not @chokepoints.holds(push.to) {
      walks.reach_survives_push(
        @reach.squares(),
        full,
        free,
        push.from - grid.step_of(push.way),
        push.from,
        push.to,
        32,
      )
    }

    walks.head_start_changes_nothing(full, push.from, known.squares(), flooded.squares(), free, 32)
  }

  flooded.lowest()
}

inline fn Scene.free_after(self, push: Push) -> Grid {
  claim every c in 0..512 {
    result.holds(c) == (c != push.to and (c == push.from or @free.holds(c)))
  }

  @free.union(Grid.only(push.from)).without(Grid.only(push.to))
}

// All that the short flood needs: the reach is in one piece, and the push is made from within it.
spec fn Scene.admits(self, push: Push) -> Bool {
  stand = push.from - grid.step_of(push.way)
  walks.is_connected(@reach.squares(), 32)
    and @free.covers(@reach)
    and @free_after(push).is_inside()
    and @reach.holds(stand)
    and push.to != stand
    and push.to != push.from
    and every c in 0..512 {
      @chokepoints.holds(c) == @reach.squares().is_chokepoint(c, 32)
    }
}

// The push that led to a state, and the floor that's in reach both before and after it.
pub type LastPush { push: Push, shared: Grid, chokepoints: Grid }

pub inline fn LastPush.new(scene: Scene, push: Push) -> LastPush {
  shared = Grid.only(behind(push.from, push.way)).flood(scene.reach.without(Grid.only(push.from)))
  LastPush { push, shared, chokepoints: shared.chokepoints() }
}

// Returns true only if making `next` before this push is legal, leads to the same state, and puts
// the two in order of rank. The search leaves such a push out. No state is lost that way, because
// the last push of highest rank among a state's shortest routes is never left out.
pub inline fn LastPush.belongs_after(self, next: Push) -> Bool {
  last = @push
  (stand, next_stand) = (behind(last.from, last.way), behind(next.from, next.way))
  if next.rank() >= last.rank() or not @shared.has(next_stand) { return false }
  interferes = (next.from == last.to)
    | (next.to == stand)
    | next.passes(last.from)
    | last.passes(next.to)
    | next.is_stopped_by(last.to)
    | last.is_stopped_by(next.from)
  if interferes { return false }
  not @chokepoints.has(next.to)
    or Grid.only(stand).flood(@shared.without(Grid.only(next.to))).has(next_stand)
}

// Rolls come first, since they're the pushes that most often spoil a state.
inline fn Push.rank(self) -> Int { @from - 512 * @tilt }

inline fn Push.passes(self, cell: Cell) -> Bool {
  (min(@from, @to) <= cell)
    & (cell <= max(@from, @to))
    & ((@way & 1 == 0) | ((cell ^ @from) & 31 == 0))
}

inline fn Push.is_stopped_by(self, cell: Cell) -> Bool { (@tilt == 1) & (ahead(@to, @way) == cell) }
