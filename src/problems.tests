import ./samples { Sketch, at, hall, radio, route, row_of_cells, wall }
import ./signal { Estimator }

fn problems_in(factory: Factory) -> List<Problem> {
  find_problems(factory, plan.make_plan(factory))
}

fn reasons_in(factory: Factory) -> List<Reason> {
  made = plan.make_plan(factory)
  made.assignment.unassigned().map(cell => reason_for(made, cell))
}

test "a sound plan has no problems" {
  factory = Factory {
    ..row_of_cells(4),
    routes: [route("Aisle", [at(0, 1), at(120, 1)])],
    max_neighbors: 2,
  }

  expect problems_in(factory) == []
  expect problems_in(Factory { ..factory, max_neighbors: 1 })
    == [:list_too_long(1), :list_too_long(2)]
}

test "a pool that's too small for a cell and its neighbors is named as the reason" {
  var factory = Factory { ..row_of_cells(3), pool: [1, 2] }
  expect reasons_in(factory) == [:crowded(Crowd { center: 1, needed: 3, available: 2 })]
  factory.radios[0].installed_identity = 1
  expect reasons_in(factory) == [:crowded(Crowd { center: 1, needed: 2, available: 1 })]
  factory.radios[1].installed_identity = 2
  expect reasons_in(factory) == [:shut_out]
  expect problems_in(factory) == [:unassigned(2)]
}

test "a failure that no count explains isn't said to be certain" {
  // With three identities, a row has to repeat every third cell, and this one's ends don't.
  var factory = Factory { ..row_of_cells(4), pool: [1, 2, 3] }
  factory.radios[0].installed_identity = 1
  factory.radios[3].installed_identity = 2
  expect reasons_in(factory) == [:not_found]
}

test "each gap is reported with its ends, even one that lasts to the end of the route" {
  var factory = hall(400, 4, [radio("A", 0, 0), radio("B", 250, 0)])
  factory.routes = [route("Aisle", [at(0, 0), at(400, 0)], is_one_way: true)]
  spots = [101, 150, 351, 400].map(x => Spot { distance_m: F64(x), at: at(x, 0) })
  expect problems_in(factory) == [:gap(0, spots[0], spots[1]), :gap(0, spots[2], spots[3])]
}

test "a handover with no overlap is reported in each direction" {
  var factory = hall(20, 10, [radio("A", 0, 5), radio("B", 20, 5)])
  factory.walls = [wall(at(10, 0), at(10, 10), 60)]
  factory.routes = [route("Door", [at(0, 5), at(20, 5)])]
  expect problems_in(factory) is [:no_overlap(0, _, _), :no_overlap(1, _, _)]
}

test "a break is reported even if only a cart that started on the weaker cell would have it" {
  factory = samples.break_for_the_weaker_cell()
  spot = Spot { distance_m: 8.0, at: at(10, 2) }
  expect problems_in(factory)
    == [:no_overlap(0, spot, Handover { from: 1, to: 2, has_overlap: false })]
}

test "so is one that only a cart that joined at a junction would have" {
  var factory = samples.break_for_the_weaker_cell()

  // Where the route now starts, B is too weak to stay on.
  factory.radios[0].at = at(0, 4)
  factory.routes = [route("Door", [at(2, 4), at(2, 2), at(11, 2)], is_one_way: true)]
  expect problems_in(factory) == []
  factory.routes.push(route("Spur", [at(6, 0), at(6, 2)]))
  spot = Spot { distance_m: 10.0, at: at(10, 2) }
  expect problems_in(factory)
    == [:no_overlap(0, spot, Handover { from: 1, to: 2, has_overlap: false })]
}

// This goes by what's heard along the route, and not by the trip's events.
test "the gaps that are reported are the stretches with no usable cell" (
  sketch: Sketch,
  y: samples.Meter,
) {
  factory = Factory {
    ..sketch.factory_off_meters(),
    routes: [route("Aisle", [at(0, y), at(12, y)])],
  }

  estimator = Estimator(factory)
  eastward = List.filled_by(13, x => at(x, y))
  var expected = List<Problem>()
  for trip, points in [eastward, eastward.reversed()] {
    is_silent = points.map(point => estimator.heard_at(point).is_empty())
    spots = List.filled_by(13, step => Spot { distance_m: F64(step), at: points[step] })
    for first in 0..13 {
      if not is_silent[first] or is_silent.get(first - 1) == true { continue }
      end = first + (is_silent[first..].find(false) else (12 - first))
      expected.push(:gap(trip, spots[first], spots[end]))
    }
  }

  expect problems_in(factory).filter(problem => problem is :gap(_, _, _)) == expected
}

test "a plan has settings unless an assignment is reported to have failed" (sketch: Sketch) {
  factory = sketch.factory()
  made = plan.make_plan(factory)
  has_failed = find_problems(factory, made).any(problem => problem is :unassigned(_) | :clash(_, _))
  expect has_failed == (made.settings is none)
}
