// The plain search's deadlock patterns, redrawn on Grids for the deep one.
import /src/board { Layout }
import /src/deadlock { Pattern }
import /src/squares { Squares }
import ./grid { Grid }
import ./plan { Plan, Spot, max_spots }
import ./pushes { Push, Scene }

type Snare { barrels: Grid, lying: Grid, keeper_area: Grid }

// They have the same numbers as in the pattern book.
pub type Snares {
  snares: List<Snare> = [],

  // For each spot and tilt, the snares that have such a barrel.
  by_barrel: List<List<u32>> = List.filled_by(2 * max_spots, _ => List<u32>()),
}

pub fn Snares.new() -> Snares { Snares {} }

pub fn Snares.count(self) -> Int { @snares.size }

pub fn Snares.add<n>(edit self, plan: Plan, layout: Layout, pattern: Pattern<n>) {
  pattern.barrels.each((square, kind) => {
    spot = plan.spot_at(layout.point(square))
    @by_barrel[2 * Int(spot) + Int(kind is :lying)].push(u32(@snares.size))
  })

  @snares.push(Snare {
    barrels: redraw(plan, layout, pattern.barrels.all()),
    lying: redraw(plan, layout, pattern.barrels.lying),
    keeper_area: redraw(plan, layout, pattern.keeper_area),
  })
}

fn redraw<n>(plan: Plan, layout: Layout, squares: Squares<n>) -> Grid {
  var cells = Grid()
  squares.each(square => cells.add(plan.cell(plan.spot_at(layout.point(square)))))
  cells
}

// Returns the number of a pattern that the push completes. `to` is the spot where it ends.
pub inline fn Snares.find(self, scene: Scene, push: Push, to: Spot) -> Int? {
  claim if result is some(number) {
    0 <= number < @snares.size and @snares[number].matches_after(scene, push)
  }

  for number in @by_barrel[2 * Int(to) + push.tilt] {
    if @snares[number].catches(scene, push) { return number }
  }

  none
}

inline fn Snare.catches(self, scene: Scene, push: Push) -> Bool {
  claim if result { @matches_after(scene, push) }

  others = @barrels.without(Grid.only(push.to))
  scene.barrels.without(Grid.only(push.from)).has_all(others)
    and others.intersection(scene.lying) == others.intersection(@lying)
    and @keeper_area.has(push.from)
    and @lying.has(push.to) == (push.tilt == 1)
}

// After the push, the keeper is in the snare's area, and each of its cells has a barrel of its
// kind.
spec fn Snare.matches_after(self, scene: Scene, push: Push) -> Bool {
  @keeper_area.holds(push.from) and every cell in 0..512 {
    if @barrels.holds(cell) { tilt_after(scene, push, cell) == Int(@lying.holds(cell)) }
  }
}

spec fn tilt_after(scene: Scene, push: Push, cell: Int) -> Int? {
  if cell == push.to { return push.tilt }
  if cell == push.from or not scene.barrels.holds(cell) { return none }
  Int(scene.lying.holds(cell))
}
