import random
import ./factory { SignalModel }
import ./geometry { Segment }
import ./samples { Sketch, at, hall, radio, wall }

test "a signal fades with distance, until it can't be used" {
  factory = hall(200, 10, [radio("A", 0, 0)])
  estimator = Estimator(factory)
  levels = [0, 1, 10, 100, 101].map(x => estimator.signal_at(0, at(x, 0)))
  expect levels == [-40, -40, -60, -80, none]
}

test "the frequency, the exponent, the height and the power all count" {
  var factory = hall(200, 10, [Radio { ..radio("A", 0, 0, 20), height_m: 6.0 }])
  factory.signal = SignalModel {}

  // At 3,760 MHz the first meter takes 43.95 dB, and the rest of these 10 m take 26 dB.
  expect Estimator(factory).signal_at(0, at(8, 0)) == -49.95
  factory.radios[0].height_m = 8.0
  expect Estimator(factory).signal_at(0, at(6, 0)) == -49.95
}

test "each wall on the path takes its loss, and no other does" {
  var factory = hall(20, 20, [radio("A", 0, 5)])
  factory.walls = [
    wall(at(2, 0), at(2, 5), 7),
    wall(at(2, 5), at(2, 9), 7),
    wall(at(4, 0), at(4, 9), 2.5),
    wall(at(6, 6), at(6, 9), 100),
    wall(at(11, 0), at(11, 9), 100),
  ]
  expect Estimator(factory).signal_at(0, at(10, 5)) == -69.5
}

// No signal slips round a wall at the edge of a hall, so it's as if the wall went on outside.
fn carried_on(segment: Segment, far_corner: Point) -> Segment {
  [start, end] = [segment, segment.reversed()].map(each => {
    (tip, other) = (each.start, each.end)
    leaves_edge = (tip.x != other.x and [0, far_corner.x].has(tip.x))
      or (tip.y != other.y and [0, far_corner.y].has(tip.y))
    if leaves_edge { Point { x: 2 * tip.x - other.x, y: 2 * tip.y - other.y } } else { tip }
  }) else panic("a wall has two ends")

  Segment { start, end }
}

// Tries every wall, and takes no shortcut.
fn plain_heard(factory: Factory, point: Point) -> List<Heard> {
  walls =
    factory.walls.map(each => (carried_on(each.segment, factory.floor.corners[2]), each.loss_db))
  var heard = List<Heard>()
  for cell, each in factory.radios {
    path_loss = 40.0 + 20.0 * max(each.at.distance_m(point), 1.0).log10()
    var dbm = each.power_dbm - (Decibels.from_float(path_loss, :half_up) else panic("it's finite"))
    for (segment, loss_db) in walls {
      if segment.blocks(each.at, point) { dbm -= loss_db }
    }

    if dbm >= -80 { heard.push(Heard { cell, dbm }) }
  }

  heard
}

test "the estimates match a plain model" (sketch: Sketch) {
  factory = sketch.factory()
  estimator = Estimator(factory)
  for x in 0..=12 {
    for y in 0..=12 {
      expected = plain_heard(factory, at(x, y))
      expect estimator.heard_at(at(x, y)) == expected
      expect estimator.heard_at(at(x, y), -70) == expected.filter(heard => heard.dbm >= -70)
      expect estimator.strongest_at(at(x, y)) == expected.sorted_by(heard => -heard.dbm).first()
    }
  }
}

test "so do those among hundreds of walls" {
  var rng = random.new(1), factory = hall(100, 100, [radio("A", 50, 50, 30), radio("B", 0, 0, 30)])
  for _ in 0..600 {
    (x, y) = (rng.below(90), rng.below(90))
    built = wall(at(x, y), at(x + rng.below(10), y + rng.below(10)), 0.5)
    if not factory.radios.any(each => built.segment.has(each.at)) { factory.walls.push(built) }
  }

  estimator = Estimator(factory)
  for x in 0..=100 by 10 {
    for y in 0..=100 by 10 {
      expect estimator.heard_at(at(x, y)) == plain_heard(factory, at(x, y))
    }
  }
}
