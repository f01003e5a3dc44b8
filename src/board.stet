// A level on bitboards, and the pushes that can be made in it.
import ./rules { Cellar, Kind, Point, Position }
import ./squares { Squares, Step }
import ./proofs/walks

// Numbers the squares of the smallest rectangle around the floor, plus a spare column at its right.
pub data Layout { corner: Point, stride: Step, size: Size }

pub fn Layout.new(cellar: Cellar) -> Layout {
  rows = cellar.floor.map(point => point.row).sorted()
  columns = cellar.floor.map(point => point.column).sorted()
  stride = columns[columns.size - 1] - columns[0] + 2
  height = rows[rows.size - 1] - rows[0] + 1
  Layout { corner: Point { row: rows[0], column: columns[0] }, stride, size: height * stride - 1 }
}

pub fn Layout.square(self, point: Point) -> Int {
  (point.row - @corner.row) * @stride + point.column - @corner.column
}

pub fn Layout.point(self, square: Int) -> Point {
  Point { row: @corner.row + square / @stride, column: @corner.column + square % @stride }
}

// What to add to a square's number to go left, up, right and down.
pub inline fn Layout.steps(self) -> [Int; 4] { [-1, -@stride, 1, @stride] }

pub spec fn Layout.is_step(self, step: Int) -> Bool {
  step == -1 or step == -@stride or step == 1 or step == @stride
}

pub data Barrels<n> { upright: Squares<n>, lying: Squares<n> }

pub fn Barrels.new<n>() -> Barrels<n> { Barrels { upright: Squares<n>(), lying: Squares<n>() } }

pub spec fn Barrels.holds<n>(self, square: Int) -> Bool {
  @upright.holds(square) or @lying.holds(square)
}

pub spec fn Barrels.of_kind<n>(self, kind: Kind) -> Squares<n> {
  if kind is :upright { @upright } else { @lying }
}

// Each of the others is here too, and is of the same kind.
pub spec fn Barrels.include<n>(self, others: Barrels<n>) -> Bool {
  @upright.covers(others.upright) and @lying.covers(others.lying)
}

// No square has a barrel of each kind.
pub spec fn Barrels.are_apart<n>(self) -> Bool {
  every s in 0..64 * n { not (@upright.holds(s) and @lying.holds(s)) }
}

// There has to be a barrel on the square.
pub inline fn Barrels.kind_at<n>(self, square: Int) -> Kind {
  if @lying.has(square) { :lying } else { :upright }
}

pub inline fn Barrels.add<n>(edit self, square: Int, kind: Kind) {
  if kind is :upright { @upright.add(square) } else { @lying.add(square) }
}

pub inline fn Barrels.all<n>(self) -> Squares<n> { @upright.union(@lying) }

pub inline fn Barrels.within<n>(self, area: Squares<n>) -> Barrels<n> {
  Barrels { upright: @upright.intersection(area), lying: @lying.intersection(area) }
}

pub inline fn Barrels.without<n>(self, square: Int) -> Barrels<n> {
  claim every s in 0..64 * n {
    result.upright.holds(s) == (s != square and @upright.holds(s))
  }

  claim every s in 0..64 * n { result.lying.holds(s) == (s != square and @lying.holds(s)) }

  @within(@all().without(Squares.only<n>(square)))
}

// Visits the upright barrels, and then the lying ones.
pub inline fn Barrels.each<n>(self, visit: fn(Int, Kind)) {
  @upright.each(square => visit(square, :upright))
  @lying.each(square => visit(square, :lying))
}

// The barrel moves by `step` squares at a time, and the keeper ends up on `from`.
pub data Push { kind: Kind, from: Int, to: Int, step: Int }

pub inline fn Barrels.after<n>(self, push: Push) -> Barrels<n> {
  moved = if push.kind is :upright { @upright } else { @lying }
  now = moved.without(Squares.only<n>(push.from)).union(Squares.only<n>(push.to))
  if push.kind is :upright {
    Barrels { ..self, upright: now }
  } else {
    Barrels { ..self, lying: now }
  }
}

pub data State<n> { barrels: Barrels<n>, keeper: Int }

pub inline fn State.after<n>(self, push: Push) -> State<n> {
  State { barrels: @barrels.after(push), keeper: push.from }
}

pub data Board<n> { layout: Layout, floor: Squares<n>, marks: Squares<n> }

pub fn Board.new<n>(cellar: Cellar) -> Board<n> {
  layout = Layout.new(cellar)
  var floor = Squares<n>(), marks = Squares<n>()
  for point in cellar.floor { floor.add(layout.square(point)) }
  for point in cellar.marks { marks.add(layout.square(point)) }
  Board { layout, floor, marks }
}

// A board in any of the sizes that the searches are built for.
pub type AnyBoard =
  | tiny(Board<1>)
  | small(Board<2>)
  | medium(Board<4>)
  | large(Board<12>)
  | huge(Board<64>)

// Chooses the smallest that the level fits.
pub fn AnyBoard.new(cellar: Cellar) -> AnyBoard {
  match Layout(cellar).size.ceil_div(64) {
    1 => :tiny(Board<1>(cellar))
    2 => :small(Board<2>(cellar))
    3..=4 => :medium(Board<4>(cellar))
    5..=12 => :large(Board<12>(cellar))
    else => :huge(Board<64>(cellar))
  }
}

pub fn Board.state<n>(self, position: Position) -> State<n> {
  var barrels = Barrels<n>()
  for point, kind in position.barrels { barrels.add(@layout.square(point), kind) }
  State { barrels, keeper: @layout.square(position.keeper) }
}

pub fn Board.position<n>(self, state: State<n>) -> Position {
  Position { keeper: @layout.point(state.keeper), barrels: @barrel_points(state.barrels) }
}

pub fn Board.barrel_points<n>(self, barrels: Barrels<n>) -> Map<Point, Kind> {
  var kinds = Map<Point, Kind>()
  barrels.each((square, kind) => { kinds[@layout.point(square)] = kind })
  kinds
}

pub fn Board.points<n>(self, area: Squares<n>) -> Set<Point> {
  var points = Set<Point>()
  area.each(square => { points.add(@layout.point(square)) })
  points
}

// Returns the floor that's in the area or touches it, even at a corner.
pub inline fn Board.around<n>(self, area: Squares<n>) -> Squares<n> {
  wide = area.union(area.forward(1)).union(area.backward(1))
  wide.union(wide.forward(@layout.stride)).union(wide.backward(@layout.stride)).intersection(@floor)
}

// Returns the floor that the keeper can walk to without pushing.
pub fn Board.reach<n>(self, state: State<n>) -> Squares<n> {
  claim result.is_sealed(@free(state.barrels), @layout.stride)
  claim if @free(state.barrels).holds(state.keeper) {
    result.is_reach_of(state.keeper, @free(state.barrels), @layout.stride)
  }

  Squares.only<n>(state.keeper).flood(@free(state.barrels), @layout.stride)
}

pub inline fn Board.free<n>(self, barrels: Barrels<n>) -> Squares<n> {
  claim every s in 0..64 * n {
    result.holds(s) == (@floor.holds(s) and not barrels.holds(s))
  }

  @floor.without(barrels.all())
}

// Moves the keeper to the lowest square in reach, so that states a walk apart become equal.
pub inline fn Board.normalize<n>(self, state: State<n>) -> State<n> {
  claim result.barrels == state.barrels and @reach(state).starts_at(result.keeper)

  // Another keeper's reach starts at that square exactly when only a walk separates the two.
  spec free = @free(state.barrels)
  claim every other: Squares<n> {
    every keeper in 0..64 * n {
      if free.holds(state.keeper) and other.is_reach_of(keeper, free, @layout.stride) {
        other.starts_at(result.keeper) == other.holds(state.keeper)
      }
    }
  }

  reach = @reach(state)
  prove every other: Squares<n> {
    every keeper in 0..64 * n {
      every s in 0..64 * n {
        if free.holds(state.keeper)
            and other.is_reach_of(keeper, free, @layout.stride)
            and reach.holds(s)
            and other.holds(s) {
          other == reach
        }
      }
    }
  } by {
    walks.reaches_that_meet_are_equal(reach, state.keeper, other, keeper, s, free, @layout.stride)
  }

  State { ..state, keeper: reach.lowest() }
}

// Does what `normalize` does for the state after a push, given the reach before it and that reach's
// chokepoints. Unless the barrel lands on one, the old reach is still open, and the flood is short.
pub inline fn Board.normalize_after<n>(
  self,
  next: State<n>,
  reach: Squares<n>,
  chokepoints: Squares<n>,
) -> State<n> {
  spec is_after_push = chokepoints == reach.chokepoints(@layout.stride) and any stand in 0..64 * n {
    any to in 0..64 * n { @is_one_push_on(next, reach, stand, to) }
  }

  claim result.barrels == next.barrels
  claim every full: Squares<n> {
    if is_after_push and full.is_reach_of(next.keeper, @free(next.barrels), @layout.stride) {
      full.starts_at(result.keeper)
    }
  }

  free = @free(next.barrels)
  var known = Squares.only<n>(next.keeper)
  if free.has_all(chokepoints) { known = known.union(reach.intersection(free)) }
  flooded = known.flood(free, @layout.stride)
  prove every full: Squares<n> {
    if is_after_push and full.is_reach_of(next.keeper, free, @layout.stride) { flooded == full }
  } by {
    prove every stand in 0..64 * n {
      every to in 0..64 * n {
        if @is_one_push_on(next, reach, stand, to) and free.covers(chokepoints) {
          full.covers(known)
        }
      }
    } by {
      walks.reach_survives_push(reach, full, free, stand, next.keeper, to, @layout.stride)
    }

    walks.head_start_changes_nothing(full, next.keeper, known, flooded, free, @layout.stride)
  }

  State { ..next, keeper: flooded.lowest() }
}

// All that the short flood needs of a push: the keeper has stepped from `stand`, in the old reach,
// and no square of that reach has been blocked but `to`.
spec fn Board.is_one_push_on<n>(
  self,
  next: State<n>,
  reach: Squares<n>,
  stand: Int,
  to: Int,
) -> Bool {
  free = @free(next.barrels)
  @layout.stride > 1
    and walks.is_connected(reach, @layout.stride)
    and reach.holds(stand)
    and @layout.is_step(next.keeper - stand)
    and free.holds(next.keeper)
    and stand != to
    and not free.holds(to)
    and every s in 0..64 * n {
      if reach.holds(s) and s != to { free.holds(s) }
    }
}

// Visits every push that a keeper with this reach can make.
pub inline fn Board.each_push<n>(self, barrels: Barrels<n>, reach: Squares<n>, visit: fn(Push)) {
  free = @free(barrels)
  for step in @layout.steps() {
    Squares.between(reach, free, step).intersection(barrels.all()).each(from => {
      kind = barrels.kind_at(from)
      var to = from + step
      while kind is :lying and free.has(to + step) { to += step }
      visit(Push { kind, from, to, step })
    })
  }
}
