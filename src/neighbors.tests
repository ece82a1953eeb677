import ./geometry
import ./samples { Sketch, at, hall, radio, route, wall }

fn overlaps_in(factory: Factory) -> Overlaps {
  estimator = Estimator(factory)
  find_overlaps(factory, estimator, coverage.estimate(factory, estimator))
}

fn neighbors_in(factory: Factory) -> List<List<Cell>> {
  estimator = Estimator(factory)
  needed = needed_handovers(handovers.drive_routes(factory, estimator))
  find_neighbors(find_hosts(factory, estimator), overlaps_in(factory), needed).links
    .map(cells => cells.keys().sorted())
}

test "in a row of cells, only those side by side are neighbors" {
  factory = hall(90, 4, [radio("A", 0, 2), radio("B", 45, 2), radio("C", 90, 2)])
  expect neighbors_in(factory) == [[1], [0, 2], [1]]
}

test "cells that meet at a wall are neighbors only if a signal gets through it" {
  var factory = hall(20, 4, [radio("A", 0, 2), radio("B", 20, 2)])
  factory.walls = [wall(at(10, 0), at(10, 4), 15)]
  expect neighbors_in(factory) == [[1], [0]]
  factory.walls[0].loss_db = 60
  expect neighbors_in(factory) == [[], []]
  factory.routes = [route("Door", [at(0, 1), at(20, 1)], is_one_way: true)]
  expect neighbors_in(factory) == [[1], [0]]
}

test "one square in common makes two cells neighbors" {
  factory = hall(1, 1, [radio("A", 0, 0), radio("B", 1, 0)])
  expect overlaps_in(factory).between(0, 1) == 1
  expect neighbors_in(factory) == [[1], [0]]
}

test "a cell that's exactly the margin weaker is a neighbor, and no weaker one is" {
  // The floor is one square, whose center is as far from one radio as from the other.
  var factory = hall(20, 2, [radio("A", 0, 1), radio("B", 20, 1, -6)])
  factory.grid_step = 20_000
  expect neighbors_in(factory) == [[1], [0]]
  factory.radios[1].power_dbm = -6.01
  expect neighbors_in(factory) == [[], []]
}

test "a weak radio is a neighbor of the cell that it stands in, unless it can't be used at all" {
  var factory = hall(90, 4, [radio("A", 0, 2), radio("B", 90, 2), radio("Weak", 89, 2, -40)])
  expect neighbors_in(factory) == [[1], [0, 2], [1]]
  factory.radios[2].power_dbm = -40.01
  expect neighbors_in(factory) == [[1], [0], []]
}

// A neighbor too many uses up identities, so a plan could fail for nothing.
test "cells are neighbors only by an overlap, a handover or where a radio stands" (sketch: Sketch) {
  factory = sketch.factory()
  estimator = Estimator(factory)
  overlaps = overlaps_in(factory)
  var links = needed_handovers(handovers.drive_routes(factory, estimator))
  for cell, each in factory.radios {
    heard = estimator.heard_at(each.at).sorted_by(one => -one.dbm).map(one => one.cell)
    if heard.has(cell) and heard[0] != cell { links.add((cell, heard[0])) }
  }

  for a, around in neighbors_in(factory) {
    expect around == List.filled_by(factory.radios.size, b => b).filter(b => {
      overlaps.between(a, b) > 0 or links.has((a, b)) or links.has((b, a))
    })
  }
}

test "overlaps match a plain model" (sketch: Sketch) {
  factory = sketch.factory()
  estimator = Estimator(factory)
  var heard_in = Map<(Int, Int), List<signal.Heard>>()
  for x in 0..12 {
    for y in 0..12 {
      center = geometry.Point { x: x * 1000 + 500, y: y * 1000 + 500 }
      heard_in[(x, y)] = estimator.heard_at(center).sorted_by(heard => -heard.dbm)
    }
  }

  var expected = Map<(Cell, Cell), Int>()
  for (x, y), heard in heard_in {
    own = heard.first() else continue
    for other in heard[1..] {
      takes_over = [(x - 1, y), (x + 1, y), (x, y - 1), (x, y + 1)].any(
        square => heard_in.get(square) is some([first, ..]) and first.cell == other.cell
      )
      if takes_over or own.dbm - other.dbm <= 6 {
        expected.increment(
          if own.cell < other.cell { (own.cell, other.cell) } else { (other.cell, own.cell) }
        )
      }
    }
  }

  expect overlaps_in(factory).squares == expected
}

test "a list keeps what the routes need, and then the largest overlaps" {
  overlaps = Overlaps {
    squares: Map.of_pairs([((0, 1), 5), ((0, 2), 90), ((0, 3), 1), ((0, 4), 40)]),
  }

  // The handover from 1 to 0 needs nothing of 0's list.
  pairs: List<(Cell, Cell)> = [(0, 3), (0, 5), (1, 0)]
  needed = Set.of(pairs)
  neighbors = find_neighbors(List.filled_by(6, _ => none), overlaps, needed)
  expect neighbor_list(0, neighbors, overlaps, needed, 32, Set()) == [3, 5, 2, 4, 1]
  expect neighbor_list(0, neighbors, overlaps, needed, 3, Set()) == [3, 5, 2]
  expect neighbor_list(0, neighbors, overlaps, needed, 1, Set()) == [3, 5]

  // The place of one that's left off goes to the next, and one that a route needs stays.
  leave_off = Set.of<Cell>([2, 3])
  expect neighbor_list(0, neighbors, overlaps, needed, 32, leave_off) == [3, 5, 4, 1]
  expect neighbor_list(0, neighbors, overlaps, needed, 3, leave_off) == [3, 5, 4]
}
