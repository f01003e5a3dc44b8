// A level on bitboards, and the pushes that can be made in it.
import ./rules { Cellar, Kind, Point, Position }
import ./squares { Squares, Step }

// Numbers the squares of the smallest rectangle around the floor, plus a spare column at its right.
pub data Layout { corner: Point, stride: Step, size: Size }

pub fn Layout.new(cellar: Cellar) -> Layout {
  rows = cellar.floor.map(point => point.row).sorted()
  columns = cellar.floor.map(point => point.column).sorted()
  stride = columns[columns.size - 1] - columns[0] + 2
  height = rows[rows.size - 1] - rows[0] + 1
  Layout { corner: Point { row: rows[0], column: columns[0] }, stride, size: height * stride - 1 }
}

pub fn Layout.square(self, point: Point) -> Int {
  (point.row - @corner.row) * @stride + point.column - @corner.column
}

pub fn Layout.point(self, square: Int) -> Point {
  Point { row: @corner.row + square / @stride, column: @corner.column + square % @stride }
}

// What to add to a square's number to go left, up, right and down.
pub inline fn Layout.steps(self) -> [Int; 4] { [-1, -@stride, 1, @stride] }

pub data Barrels<n> { upright: Squares<n>, lying: Squares<n> }

pub fn Barrels.new<n>() -> Barrels<n> { Barrels { upright: Squares<n>(), lying: Squares<n>() } }

// There has to be a barrel on the square.
pub inline fn Barrels.kind_at<n>(self, square: Int) -> Kind {
  if @lying.has(square) { :lying } else { :upright }
}

pub inline fn Barrels.add<n>(edit self, square: Int, kind: Kind) {
  if kind is :upright { @upright.add(square) } else { @lying.add(square) }
}

pub inline fn Barrels.all<n>(self) -> Squares<n> { @upright.union(@lying) }

pub inline fn Barrels.within<n>(self, area: Squares<n>) -> Barrels<n> {
  Barrels { upright: @upright.intersection(area), lying: @lying.intersection(area) }
}

pub inline fn Barrels.without<n>(self, square: Int) -> Barrels<n> {
  @within(@all().without(Squares.only<n>(square)))
}

// Visits the upright barrels, and then the lying ones.
pub inline fn Barrels.each<n>(self, visit: fn(Int, Kind)) {
  @upright.each(square => visit(square, :upright))
  @lying.each(square => visit(square, :lying))
}

// The barrel moves by `step` squares at a time, and the keeper ends up on `from`.
pub data Push { kind: Kind, from: Int, to: Int, step: Int }

pub inline fn Barrels.after<n>(self, push: Push) -> Barrels<n> {
  moved = if push.kind is :upright { @upright } else { @lying }
  now = moved.without(Squares.only<n>(push.from)).union(Squares.only<n>(push.to))
  if push.kind is :upright {
    Barrels { ..self, upright: now }
  } else {
    Barrels { ..self, lying: now }
  }
}

pub data State<n> { barrels: Barrels<n>, keeper: Int }

pub inline fn State.after<n>(self, push: Push) -> State<n> {
  State { barrels: @barrels.after(push), keeper: push.from }
}

pub data Board<n> { layout: Layout, floor: Squares<n>, marks: Squares<n> }

pub fn Board.new<n>(cellar: Cellar) -> Board<n> {
  layout = Layout.new(cellar)
  var floor = Squares<n>(), marks = Squares<n>()
  for point in cellar.floor { floor.add(layout.square(point)) }
  for point in cellar.marks { marks.add(layout.square(point)) }
  Board { layout, floor, marks }
}

pub fn Board.state<n>(self, position: Position) -> State<n> {
  var barrels = Barrels<n>()
  for point, kind in position.barrels { barrels.add(@layout.square(point), kind) }
  State { barrels, keeper: @layout.square(position.keeper) }
}

pub fn Board.position<n>(self, state: State<n>) -> Position {
  Position { keeper: @layout.point(state.keeper), barrels: @barrel_points(state.barrels) }
}

pub fn Board.barrel_points<n>(self, barrels: Barrels<n>) -> Map<Point, Kind> {
  var kinds = Map<Point, Kind>()
  barrels.each((square, kind) => { kinds[@layout.point(square)] = kind })
  kinds
}

pub fn Board.points<n>(self, area: Squares<n>) -> Set<Point> {
  var points = Set<Point>()
  area.each(square => { points.add(@layout.point(square)) })
  points
}

// Returns the floor that's in the area or touches it, even at a corner.
pub inline fn Board.around<n>(self, area: Squares<n>) -> Squares<n> {
  wide = area.union(area.forward(1)).union(area.backward(1))
  wide.union(wide.forward(@layout.stride)).union(wide.backward(@layout.stride)).intersection(@floor)
}

// Returns the floor that the keeper can walk to without pushing.
pub fn Board.reach<n>(self, state: State<n>) -> Squares<n> {
  Squares.only<n>(state.keeper).flood(@floor.without(state.barrels.all()), @layout.stride)
}

// Moves the keeper to the lowest square in reach, so that states a walk apart become equal.
pub inline fn Board.normalize<n>(self, state: State<n>) -> State<n> {
  State { ..state, keeper: @reach(state).lowest() }
}

// Does what `normalize` does for the state after a push, given the reach before it and that reach's
// chokepoints. Unless the barrel lands on one, the old reach is still open, and the flood is short.
pub inline fn Board.normalize_after<n>(
  self,
  next: State<n>,
  reach: Squares<n>,
  chokepoints: Squares<n>,
) -> State<n> {
  free = @floor.without(next.barrels.all())
  var known = Squares.only<n>(next.keeper)
  if free.has_all(chokepoints) { known = known.union(reach.intersection(free)) }
  State { ..next, keeper: known.flood(free, @layout.stride).lowest() }
}

// Visits every push that a keeper with this reach can make.
pub inline fn Board.each_push<n>(self, barrels: Barrels<n>, reach: Squares<n>, visit: fn(Push)) {
  free = @floor.without(barrels.all())
  for step in @layout.steps() {
    between = if step > 0 {
      reach.forward(step).intersection(free.backward(step))
    } else {
      reach.backward(-step).intersection(free.forward(-step))
    }

    between.intersection(barrels.all()).each(from => {
      kind = barrels.kind_at(from)
      var to = from + step
      while kind is :lying and free.has(to + step) { to += step }
      visit(Push { kind, from, to, step })
    })
  }
}
