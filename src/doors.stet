// Follows a cart from one route onto another, or into its next lap, where they meet on a wall. Each
// route keeps to its own side there, so a cart can arrive on a cell that it wouldn't stay on.
import parallel
import ./course { Course }
import ./factory { Factory, Loss, Millimeters }
import ./geometry { Point, Segment }
import ./handovers { Event, Handover, Spot, Trip }
import ./journey
import ./signal { Estimator, Heard }

// A trip's way up to a door or on from it, and the cells that are usable on that way by the door.
pub data Arm { spot: Spot, is_trip_end: Bool, heard: List<Heard> }

// A door is any point of a route that's exactly on a wall.
pub fn find(courses: [Course]) -> Set<Point> {
  Set.of(courses.flat_map(course => course.drawn.filter(point => course.is_on_wall(point))))
}

// The ways on from each door along a path, which is the route as it's drawn or reversed.
pub fn arms(path: [Segment], course: Course, doors: Set<Point>, estimator: Estimator) -> List<Arm> {
  candidates = doors.keys().filter(door => course.is_on_wall(door))
  var found = List<Arm>(), start_m = 0.0
  for leg in path {
    for door in candidates {
      if door == leg.end or not leg.has(door) { continue }
      distance_m = start_m + leg.start.distance_m(door)
      found.push(Arm {
        spot: Spot { distance_m, at: door },
        is_trip_end: distance_m == 0.0,
        heard: estimator.heard_at(course.vantage_by_door(door, leg.end)),
      })
    }

    start_m += leg.start.distance_m(leg.end)
  }

  found
}

// A cart may go on along another route at the same door, or from a loop's end to its start.
fn can_go_on(from: Trip, arrival: Arm, onto: Trip, departure: Arm) -> Bool {
  arrival.spot.at == departure.spot.at
    and (from.route != onto.route or (arrival.is_trip_end and departure.is_trip_end))
}

// A cart that arrives on a cell that it would stay on makes this handover as it departs.
spec fn calls_for(arrival: Arm, departure: Arm, made: Handover, margin_db: Loss) -> Bool {
  opaque
  journey.cell_after(made.from, arrival.heard, margin_db) == made.from
    and journey.cell_after(made.from, departure.heard, margin_db) == made.to
    and made.has_overlap
      == ((any each in departure.heard { each.cell == made.from })
        or any each in arrival.heard { each.cell == made.to })
}

// A cart that goes on from one trip onto the other at this door may make this handover.
pub spec fn is_made_at(
  door: Point,
  made: Handover,
  from: Trip,
  onto: Trip,
  margin_db: Loss,
) -> Bool {
  opaque
  any departure in onto.departures, arrival in from.arrivals {
    departure.spot.at == door
      and arrival.spot.at == door
      and (from.route != onto.route or (arrival.is_trip_end and departure.is_trip_end))
      and calls_for(arrival, departure, made, margin_db)
  }
}

// Each handover at a door is shown there, by one of the two trips.
pub spec fn are_followed(trips: [Trip], factory: Factory) -> Bool {
  opaque
  every from in trips, onto in trips, door: Point, made: Handover {
    if is_made_at(door, made, from, onto, factory.signal.handover_margin_db) {
      is_shown(made, door, onto.entries, from, onto, factory.route_step)
    }
  }
}

// The trips, each with the handovers of the carts that come onto it at a door.
pub fn with_entries(trips: [Trip], factory: Factory) -> List<Trip> {
  claim result.size == trips.size and every at, trip in trips {
    identical(result[at], Trip { ..trip, entries: result[at].entries })
  }

  claim are_followed(result, factory)

  parallel.map(trips, trip => Trip { ..trip, entries: entries(trip, trips, factory) })
}

fn entries(onto: Trip, trips: [Trip], factory: Factory) -> List<Event> {
  claim every from in trips, door: Point, made: Handover {
    if is_made_at(door, made, from, onto, factory.signal.handover_margin_db) {
      is_shown(made, door, result, from, onto, factory.route_step)
    }
  }

  var found = List<Event>()
  for from in trips { add_entries(edit found, from, onto, factory) }

  found
}

fn add_entries(edit found: List<Event>, from: Trip, onto: Trip, factory: Factory) {
  claim every door: Point, made: Handover {
    if shows(old found, made, door, factory.route_step) {
      shows(found, made, door, factory.route_step)
    }
  }

  claim every door: Point, made: Handover {
    if is_made_at(door, made, from, onto, factory.signal.handover_margin_db) {
      is_shown(made, door, found, from, onto, factory.route_step)
    }
  }

  needed = handovers_between(from, onto, factory.signal.handover_margin_db)
  for done, (spot, made) in needed {
    invariant every each in needed[..done] {
      is_shown(each.1, each.0.at, found, from, onto, factory.route_step)
    }

    if not is_shown(made, spot.at, found, from, onto, factory.route_step) {
      found.push(Event { spot, kind: :possible_handover(made) })
    }
  }
}

// The handovers of carts that go on from one trip onto the other, each with its place on that one.
fn handovers_between(from: Trip, onto: Trip, margin_db: Loss) -> List<(Spot, Handover)> {
  claim every door: Point, made: Handover {
    if is_made_at(door, made, from, onto, margin_db) {
      any each in result { each.0.at == door and each.1 == made }
    }
  }

  var found = List<(Spot, Handover)>()
  for done, departure in onto.departures {
    invariant every earlier in onto.departures[..done], arrival in from.arrivals, made: Handover {
      if can_go_on(from, arrival, onto, earlier) and calls_for(arrival, earlier, made, margin_db) {
        any each in found { each.0.at == earlier.spot.at and each.1 == made }
      }
    }

    arrivals = from.arrivals.filter(arrival => can_go_on(from, arrival, onto, departure))
    found += handovers_onto(departure, arrivals, margin_db).map(made => (departure.spot, made))
  }

  found
}

fn handovers_onto(departure: Arm, arrivals: [Arm], margin_db: Loss) -> List<Handover> {
  claim every arrival in arrivals, made: Handover {
    if calls_for(arrival, departure, made, margin_db) { result.has(made) }
  }

  arrivals.flat_map(arrival => handovers_at(arrival, departure, margin_db))
}

fn handovers_at(arrival: Arm, departure: Arm, margin_db: Loss) -> List<Handover> {
  claim every made: Handover {
    if calls_for(arrival, departure, made, margin_db) { result.has(made) }
  }

  handovers.starting_cells(arrival.heard, margin_db).filter_map(from => {
    to = try handovers.next_cell(from, departure.heard, margin_db)
    if to == from { return none }
    handovers.handover_between(from, to, arrival.heard, departure.heard)
  })
}

// A trip that passes through a door by itself has the handover already, within two steps of it.
fn is_shown(
  made: Handover,
  door: Point,
  entered: [Event],
  from: Trip,
  onto: Trip,
  step: Millimeters,
) -> Bool {
  shows(entered, made, door, step)
    or shows(onto.events, made, door, step)
    or shows(from.events, made, door, step)
}

fn shows(events: [Event], made: Handover, door: Point, step: Millimeters) -> Bool {
  events.any(event => event.kind.handover_made() == made and is_by(event.spot, door, step))
}

pub fn is_by(spot: Spot, door: Point, step: Millimeters) -> Bool {
  spot.at.squared_distance(door) <= 4 * step * step
}
