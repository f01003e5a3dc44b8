// Where the barrels and the keeper are, in 20 bytes.
import masks { Lane16 }
import /src/rules { Kind, Point, Position }
import ./plan { Plan, Spot }

// A kind of barrel as a number, for use in an index: 1 if it's lying, and 0 if it's upright.
pub type Tilt = Int where 0 <= it <= 1

// Bit b of `lying` is barrel b's tilt. Lanes past the last barrel are 0.
pub data Placement { spots: [Spot; 16], lying: u16, keeper: Spot }

pub fn Placement.of(plan: Plan, position: Position) -> Placement {
  var placement = Placement { spots: [0; 16], lying: 0, keeper: plan.spot_at(position.keeper) }
  for barrel, entry in position.barrels.entry_list() {
    placement.spots[barrel] = plan.spot_at(entry.key)
    if entry.value is :lying { placement.lying |= u16(1) << barrel }
  }

  placement
}

pub fn Placement.position(self, plan: Plan) -> Position {
  var barrels = Map<Point, Kind>()
  for barrel in 0..plan.barrel_count {
    barrels[plan.points[@spots[barrel]]] = if @tilt(barrel) == 1 { :lying } else { :upright }
  }

  Position { keeper: plan.points[@keeper], barrels }
}

pub inline fn Placement.tilt(self, barrel: Lane16) -> Tilt { Int((@lying >> barrel) & 1) }
