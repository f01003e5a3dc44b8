// The plain search's deadlock patterns, redrawn on Grids for the deep one.
import /src/board { Layout }
import /src/deadlock { Pattern }
import /src/squares { Squares }
import ./grid { Grid }
import ./plan { Plan, Spot, max_spots }
import ./pushes { Push, Scene }

type Snare { barrels: Grid, lying: Grid, keeper_area: Grid }

// They have the same numbers as in the pattern book.
pub type Snares {
  snares: List<Snare> = [],

  // For each spot and tilt, the snares that have such a barrel.
  by_barrel: List<List<u32>> = List.filled_by(2 * max_spots, _ => List<u32>()),
}

pub fn Snares.new() -> Snares { Snares {} }

pub fn Snares.count(self) -> Int { @snares.size }

pub fn Snares.add<n>(edit self, plan: Plan, layout: Layout, pattern: Pattern<n>) {
  pattern.barrels.each((square, kind) => {
    spot = plan.spot_at(layout.point(square))
    @by_barrel[2 * Int(spot) + Int(kind is :lying)].push(u32(@snares.size))
  })

  @snares.push(Snare {
    barrels: redraw(plan, layout, pattern.barrels.all()),
    lying: redraw(plan, layout, pattern.barrels.lying),
    keeper_area: redraw(plan, layout, pattern.keeper_area),
  })
}

fn redraw<n>(plan: Plan, layout: Layout, squares: Squares<n>) -> Grid {
  var cells = Grid()
  squares.each(square => cells.add(plan.cell(plan.spot_at(layout.point(square)))))
  cells
}

// Returns the number of a pattern that the push completes. `to` is the spot where it ends.
pub inline fn Snares.find(self, scene: Scene, push: Push, to: Spot) -> Int? {
  for number in @by_barrel[2 * Int(to) + push.tilt] {
    snare = @snares[number]
    others = snare.barrels.without(Grid.only(push.to))
    if not scene.barrels.without(Grid.only(push.from)).has_all(others) { continue }
    has_same_kinds = others.intersection(scene.lying) == others.intersection(snare.lying)
    if has_same_kinds and snare.keeper_area.has(push.from) { return number }
  }

  none
}
