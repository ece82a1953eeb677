// What the engineer has described, once it has been read and checked.
import ./geometry { Outline, Point, Segment }

// Signal levels are exact hundredths, so a sum of losses doesn't depend on the walls' order.
pub type Decibels = Decimal(2)
pub type Level = Decibels where -1000 <= it <= 1000
pub type Loss = Decibels where 0 <= it <= 1000

// A cell is known by its radio's position in `Factory.radios`.
pub type Cell = Size
pub type Identity = u16

pub type Millimeters = Int where 1 <= it <= 1_000_000_000

pub data Wall { segment: Segment, kind: Text, loss_db: Loss }

pub data Radio {
  name: Text,
  at: Point,
  height_m: F64,  // above the carts' antennas
  power_dbm: Level,
  installed_identity: Identity?,
  leave_off: Set<Cell>,  // other radios, which its list should do without
}

pub data Route { name: Text, points: List<Point>, is_one_way: Bool } where points.size >= 2

pub type Frequency = F64 where 1.0 <= it <= 1_000_000.0, "must be 1 to 1,000,000 MHz"
pub type Exponent = F64 where 1.0 <= it <= 10.0, "must be 1 to 10"

// How a signal fades, and what the carts make of it.
pub data SignalModel {
  frequency_mhz: Frequency = 3760.0,  // the middle of the band for local licenses in Sweden
  path_loss_exponent: Exponent = 2.6,
  usable_dbm: Level = -80,
  handover_margin_db: Loss = 3,
  neighbor_margin_db: Loss = 6,
}

pub data Factory {
  name: Text,
  floor: Outline,
  walls: List<Wall>,
  radios: List<Radio>,  // each at least 1 cm from every wall
  routes: List<Route>,
  pool: List<Identity>,  // sorted, with no repeats
  max_neighbors: Size,
  signal: SignalModel,
  grid_step: Millimeters,
  route_step: Millimeters,
}

pub fn Factory.name_of(self, cell: Cell) -> Str { @radios[cell].name }
