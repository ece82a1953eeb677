// Estimates each radio's signal at a point: its power, less the loss over the straight path, less
// the loss of every wall on that path.
import parallel
import ./factory { Cell, Decibels, Factory, Radio }
import ./geometry { Point }
import ./wall_index { WallIndex }

pub data Heard { cell: Cell, dbm: Decibels }

pub type Estimator {
  factory: read Factory,
  first_meter_loss_db: F64,
  walls_by_cell: List<WallIndex>,
}

pub fn Estimator.new(factory: Factory) -> Estimator {
  Estimator {
    factory,
    // The first meter loses what it would in free space.
    first_meter_loss_db: 20.0 * factory.signal.frequency_mhz.log10() - 27.55,
    walls_by_cell: parallel.map(factory.radios, radio => WallIndex(radio.at, factory.walls)),
  }
}

// The signal if there were no walls. Anywhere within a meter of the radio counts as a meter away.
fn Estimator.open_air_dbm(self, radio: Radio, point: Point) -> Decibels {
  squared_m = F64(radio.at.squared_distance(point)) / 1e6 + radio.height_m * radio.height_m
  distance_loss_db = 5.0 * @factory.signal.path_loss_exponent * max(squared_m, 1.0).log10()
  hundredths = ((@first_meter_loss_db + distance_loss_db) * 100.0).round().to_int()
    else panic("distances, frequencies and exponents have ranges")
  radio.power_dbm - Decibels.units(hundredths)
}

// A cell's signal at a point, or none if it's too weak to use or is under `at_least`.
pub fn Estimator.usable_dbm(
  self,
  cell: Cell,
  point: Point,
  at_least: Decibels? = none,
) -> Decibels? {
  usable: Decibels = @factory.signal.usable_dbm
  weakest = max(usable, at_least else usable)
  radio = @factory.radios[cell]
  var dbm = @open_air_dbm(radio, point)
  if dbm < weakest { return none }
  for position in @walls_by_cell[cell].toward(point) {
    wall = @factory.walls[position]
    if wall.segment.blocks(radio.at, point) { dbm -= wall.loss_db }
    if dbm < weakest { return none }
  }

  dbm
}

// The cells that are usable at a point and reach `at_least`, in the radios' order.
pub fn Estimator.heard_at(self, point: Point, at_least: Decibels? = none) -> List<Heard> {
  var heard = List<Heard>()
  for cell in 0..@factory.radios.size {
    if @usable_dbm(cell, point, at_least) is some(dbm) { heard.push(Heard { cell, dbm }) }
  }

  heard
}

// The strongest usable cell at a point. Of equals, it's the first.
pub fn Estimator.strongest_at(self, point: Point) -> Heard? {
  var strongest: Heard? = none
  for cell in 0..@factory.radios.size {
    to_win = strongest.map(leader => leader.dbm + Decibels.units(1))
    if @usable_dbm(cell, point, to_win) is some(dbm) { strongest = Heard { cell, dbm } }
  }

  strongest
}
