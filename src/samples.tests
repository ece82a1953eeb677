// Factories for the tests. Positions here are in whole meters, except in `at_mm`.
import ./factory { Factory, Level, Loss, Radio, Route, SignalModel, Wall }
import ./geometry { Outline, Point, Segment }

pub fn at(x: Int, y: Int) -> Point { Point { x: x * 1000, y: y * 1000 } }

pub fn at_mm(x: Int, y: Int) -> Point { Point { x, y } }

pub fn radio(name: Str, x: Int, y: Int, power_dbm: Level = 0) -> Radio {
  Radio { name, at: at(x, y), height_m: 0.0, power_dbm, installed_identity: none, leave_off: Set() }
}

pub fn wall(start: Point, end: Point, loss_db: Loss) -> Wall {
  Wall { segment: Segment { start, end }, kind: "{loss_db} dB", loss_db }
}

pub fn route(name: Str, points: [Point], is_one_way: Bool = false) -> Route {
  Route { name, points, is_one_way }
}

// A hall with no walls or routes. A radio of 0 dBm is heard in it at -40 dBm from 1 m, at -60 dBm
// from 10 m, and for the last time at -80 dBm from 100 m.
pub fn hall(width: Int, depth: Int, radios: [Radio]) -> Factory {
  Factory {
    name: "Hall",
    floor: Outline { corners: [at(0, 0), at(width, 0), at(width, depth), at(0, depth)] },
    walls: [],
    radios,
    routes: [],
    pool: [1, 2, 3, 4, 5, 6],
    max_neighbors: 32,
    signal: SignalModel { frequency_mhz: 2385.06, path_loss_exponent: 2.0 },
    grid_step: 1000,
    route_step: 1000,
  }
}

// Radios 40 m apart, each a neighbor of the next.
pub fn row_of_cells(count: Size) -> Factory {
  radios = List.filled_by(count, cell => radio("R{cell}", 40 * cell, 2))
  hall(40 * (count - 1), 4, radios)
}

// A cart may start on A or B, and passes a wall at (10, 2).
pub fn break_for_the_weaker_cell() -> Factory {
  // A is still usable behind the wall. B isn't, and C isn't usable before it.
  var factory = hall(40, 4, [radio("A", 0, 2), radio("B", 0, 2, -2), radio("C", 11, 2, -22)])
  factory.walls = [wall(at(10, 0), at(10, 4), 19)]
  factory.routes = [route("Door", [at(2, 2), at(11, 2)], is_one_way: true)]
  factory
}

// Generated factories are 12 m square, so that things often line up or coincide.
pub type Meter = Int where 0 <= it <= 12
pub type Few = Int where 0 <= it <= 4

pub data RadioSketch { x: Meter, y: Meter, weakness: Few, installed: Few? }
pub data WallSketch { start: (Meter, Meter), end: (Meter, Meter), thickness: Few }

pub data RouteSketch {
  start: (Meter, Meter),
  via: (Meter, Meter),
  end: (Meter, Meter),
  is_one_way: Bool,
}

pub data Sketch {
  radios: List<RadioSketch>,
  walls: List<WallSketch>,
  routes: List<RouteSketch>,
  pool_size: Meter,
  max_neighbors: Few,
} where 1 <= radios.size <= 8, walls.size <= 12, routes.size <= 3

// A factory that the program accepts, so it has no wall that a radio is on or a leg runs along.
pub fn Sketch.factory(self) -> Factory {
  var drawn = @drawn()
  legs = drawn.routes.flat_map(each => geometry.segments(each.points))
  drawn.walls.retain(built => {
    not drawn.radios.any(each => built.segment.has(each.at))
      and not legs.any(leg => share_two_places(leg, built.segment))
  })

  drawn
}

// The same, but each wall is kept, and moved 2 cm off the whole meters. No step on a whole meter is
// then by a wall, so a plain model of a cart knows where its steps are, and what's heard at them.
pub fn Sketch.factory_off_meters(self) -> Factory {
  var drawn = @drawn()
  for edit each in drawn.walls {
    (start, end) = (each.segment.start, each.segment.end)
    is_steep = (end.y - start.y).abs() >= (end.x - start.x).abs()
    offset = if is_steep { Point { x: -20, y: 0 } } else { Point { x: 0, y: -20 } }
    each.segment = Segment { start: plus(start, offset), end: plus(end, offset) }
  }

  drawn
}

fn Sketch.drawn(self) -> Factory {
  var drawn = hall(12, 12, [])
  for index, sketch in @radios {
    drawn.radios.push(Radio {
      ..radio("R{index}", sketch.x, sketch.y, Level(Level.units(-2000 - 200 * sketch.weakness))),
      installed_identity: sketch.installed.map(number => u16(number)),
    })
  }

  for sketch in @walls {
    loss_db = Loss(Loss.units(500 * sketch.thickness))
    drawn.walls.push(wall(corner(sketch.start), corner(sketch.end), loss_db))
  }

  for index, sketch in @routes {
    points = [corner(sketch.start), corner(sketch.via), corner(sketch.end)]
    drawn.routes.push(route("T{index}", points, sketch.is_one_way))
  }

  drawn.pool = List.filled_by(@pool_size, index => u16(index + 1))
  drawn.max_neighbors = @max_neighbors
  drawn
}

fn corner(position: (Meter, Meter)) -> Point { at(position.0, position.1) }

// Segments that end on whole meters share more than a point only if they share two such places.
pub fn share_two_places(one: Segment, other: Segment) -> Bool {
  var shared = 0
  for x in 0..=12 {
    for y in 0..=12 {
      if one.has(at(x, y)) and other.has(at(x, y)) { shared += 1 }
    }
  }

  shared >= 2
}

// For each radio of a sketch, whether it leaves off each other one.
pub type LeaveOffs = [[Bool; 8]; 8]

pub fn with_leave_offs(take factory: Factory, chosen: LeaveOffs) -> Factory {
  for cell in 0..factory.radios.size {
    for other in 0..factory.radios.size {
      if other != cell and chosen[cell][other] { factory.radios[cell].leave_off.add(other) }
    }
  }

  factory
}

// The factory with nothing installed, and a pool that has an identity for each radio.
pub fn with_room(take factory: Factory) -> Factory {
  for edit each in factory.radios { each.installed_identity = none }
  factory.pool = List.filled_by(factory.radios.size, index => u16(index))
  factory
}

// The same factory somewhere else, by millimeters to the east and north.
pub fn moved(take factory: Factory, offset: Point) -> Factory {
  factory.floor = Outline { corners: factory.floor.corners.map(point => plus(point, offset)) }
  for edit each in factory.radios { each.at = plus(each.at, offset) }
  for edit each in factory.walls {
    each.segment = Segment {
      start: plus(each.segment.start, offset),
      end: plus(each.segment.end, offset),
    }
  }

  factory.routes = factory.routes.map(each => Route {
    ..each,
    points: each.points.map(point => plus(point, offset)),
  })

  factory
}

fn plus(a: Point, b: Point) -> Point { Point { x: a.x + b.x, y: a.y + b.y } }

// Solves for how far along each segment the two lines meet, and gives the place in millimeters if
// it's between the ends of both. On a small floor, the floats are exact up to the division.
pub fn plain_crossing(one: Segment, other: Segment) -> (F64, F64)? {
  (one_x, one_y) = (F64(one.end.x - one.start.x), F64(one.end.y - one.start.y))
  (other_x, other_y) = (F64(other.end.x - other.start.x), F64(other.end.y - other.start.y))
  (gap_x, gap_y) = (F64(other.start.x - one.start.x), F64(other.start.y - one.start.y))
  determinant = one_x * other_y - one_y * other_x
  if determinant == 0.0 { return none }
  along_one = (gap_x * other_y - gap_y * other_x) / determinant
  along_other = (gap_x * one_y - gap_y * one_x) / determinant
  if not (0.0 < along_one < 1.0 and 0.0 < along_other < 1.0) { return none }
  (F64(one.start.x) + along_one * one_x, F64(one.start.y) + along_one * one_y)
}

// In millimeters, from a point to the nearest part of a segment.
pub fn plain_distance(point: Point, segment: Segment) -> F64 {
  (east, north) = (F64(segment.end.x - segment.start.x), F64(segment.end.y - segment.start.y))
  (x, y) = (F64(point.x - segment.start.x), F64(point.y - segment.start.y))
  along = ((x * east + y * north) / max(east * east + north * north, 1.0)).clamp(0.0, 1.0)
  ((x - along * east).powi(2) + (y - along * north).powi(2)).sqrt()
}
