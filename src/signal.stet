// Estimates each radio's signal at a point: its power, less the loss over the straight path, less
// the loss of every wall on that path.
import parallel
import ./factory { Cell, Decibels, Factory, Radio }
import ./geometry { Point }
import ./obstacle { Obstacle }
import ./wall_index { WallIndex }

pub data Heard { cell: Cell, dbm: Decibels }

pub type Estimator {
  factory: read Factory,
  first_meter_loss_db: F64,
  walls: List<Obstacle>,
  walls_by_cell: List<WallIndex>,
}
  claim @walls_by_cell.size == @factory.radios.size

pub fn Estimator.new(factory: Factory) -> Estimator {
  claim identical(result.factory, factory)
  claim result.walls.size == factory.walls.size and every position, wall in factory.walls {
    identical(result.walls[position], Obstacle(wall, factory.floor))
  }

  claim every cell, radio in factory.radios {
    identical(result.walls_by_cell[cell], WallIndex(radio.at, result.walls))
  }

  walls = factory.walls.map(wall => Obstacle(wall, factory.floor))
  Estimator {
    factory,
    // The first meter loses what it would in free space.
    first_meter_loss_db: 20.0 * factory.signal.frequency_mhz.log10() - 27.55,
    walls_by_cell: parallel.map(factory.radios, radio => WallIndex(radio.at, walls)),
    walls,
  }
}

// The signal if there were no walls. Anywhere within a meter of the radio counts as a meter away.
fn Estimator.open_air_dbm(self, radio: Radio, point: Point) -> Decibels {
  squared_m = F64(radio.at.squared_distance(point)) / 1e6 + radio.height_m * radio.height_m
  distance_loss_db = 5.0 * @factory.signal.path_loss_exponent * max(squared_m, 1.0).log10()
  hundredths = ((@first_meter_loss_db + distance_loss_db) * 100.0).round().to_int()
    else panic("distances, frequencies and exponents have ranges")
  radio.power_dbm - Decibels.units(hundredths)
}

// A cell's signal at a point, in hundredths of a dBm, with no shortcut taken for a weak one.
pub spec fn Estimator.level(self, cell: Cell, point: Point) -> Int {
  opaque
  radio = @factory.radios.get(cell) else return 0
  index = @walls_by_cell.get(cell) else return 0
  @open_air_dbm(radio, point).units
    - index.toward(point).sum(position => loss_at(@walls, position, radio.at, point))
}

spec fn loss_at(walls: [Obstacle], position: Size, source: Point, target: Point) -> Int {
  claim result >= 0

  wall = walls.get(position) else return 0
  if wall.blocks(source, target) { wall.loss_db.units } else { 0 }
}

pub spec fn Estimator.is_usable(self, cell: Cell, point: Point) -> Bool {
  cell < @factory.radios.size and @level(cell, point) >= @factory.signal.usable_dbm.units
}

pub spec fn Estimator.is_silent(self, point: Point) -> Bool {
  every cell in 0..@factory.radios.size { not @is_usable(cell, point) }
}

pub spec fn Estimator.is_strongest(self, cell: Cell, point: Point) -> Bool {
  @is_usable(cell, point)
    and every other in 0..@factory.radios.size { @outranks(cell, other, point) }
}

// Of equally strong cells, the one that's first in the file counts as the stronger.
spec fn Estimator.outranks(self, cell: Cell, other: Cell, point: Point) -> Bool {
  @level(cell, point) > @level(other, point)
    or (@level(cell, point) == @level(other, point) and cell <= other)
}

spec fn Estimator.reaches(self, cell: Cell, point: Point, at_least: Decibels?) -> Bool {
  @is_usable(cell, point) and if at_least is some(least) { @level(cell, point) >= least.units }
}

// A cell's signal at a point, or none if it's too weak to use or is under `at_least`.
pub fn Estimator.signal_at(
  self,
  cell: Cell,
  point: Point,
  at_least: Decibels? = none,
) -> Decibels? {
  claim (result is not none) == @reaches(cell, point, at_least)
  claim if result is some(dbm) { dbm.units == @level(cell, point) }

  usable: Decibels = @factory.signal.usable_dbm
  weakest = max(usable, at_least else usable)
  radio = @factory.radios[cell]
  var dbm = @open_air_dbm(radio, point)
  if dbm < weakest { return none }
  positions = @walls_by_cell[cell].toward(point)
  for done, position in positions {
    // The walls that are left can only weaken the signal, so it's safe to stop early.
    invariant dbm >= weakest
      and dbm.units
        == @level(cell, point)
          + positions[done..].sum(each => loss_at(@walls, each, radio.at, point))

    wall = @walls[position]
    if wall.blocks(radio.at, point) { dbm -= wall.loss_db }
    if dbm < weakest { return none }
  }

  dbm
}

// The cells that are usable at a point and reach `at_least`, in the radios' order.
pub fn Estimator.heard_at(self, point: Point, at_least: Decibels? = none) -> List<Heard> {
  claim every each in result {
    @reaches(each.cell, point, at_least) and each.dbm.units == @level(each.cell, point)
  }

  claim every cell in 0..@factory.radios.size {
    if @reaches(cell, point, at_least) {
      any each in result { each.cell == cell }
    }
  }

  var heard = List<Heard>()
  for cell in 0..@factory.radios.size {
    if @signal_at(cell, point, at_least) is some(dbm) { heard.push(Heard { cell, dbm }) }
  }

  heard
}

// The strongest usable cell at a point. Of equals, it's the first.
pub fn Estimator.strongest_at(self, point: Point) -> Heard? {
  claim match result {
    some(best) => @is_strongest(best.cell, point) and best.dbm.units == @level(best.cell, point)
    none => @is_silent(point)
  }

  var strongest: Heard? = none
  for cell in 0..@factory.radios.size {
    invariant match strongest {
      some(best) => best.cell < cell
        and @is_usable(best.cell, point)
        and best.dbm.units == @level(best.cell, point)
        and every other in 0..cell { @outranks(best.cell, other, point) }
      none => every other in 0..cell { not @is_usable(other, point) }
    }

    to_win = strongest.map(leader => leader.dbm + Decibels.units(1))
    if @signal_at(cell, point, to_win) is some(dbm) { strongest = Heard { cell, dbm } }
  }

  strongest
}
