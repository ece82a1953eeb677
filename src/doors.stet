// Follows a cart from one route onto another, or into its next lap, where they meet on a wall. Each
// route keeps to its own side there, so a cart can arrive on a cell that it wouldn't stay on.
import ./course { Course, Leg }
import ./factory { Factory, Loss, Millimeters }
import ./geometry { Point, Segment }
import ./handovers { Drive, Event, Handover, Spot, Trip }
import ./journey
import ./signal { Estimator, Heard }

// A trip's way up to a door or on from it, and the cells that are usable on that way by the door.
pub data Arm { spot: Spot, is_trip_end: Bool, heard: List<Heard> }

// All of a trip's arms, and the name of its route.
pub data Arms { route: Text, arrivals: List<Arm>, departures: List<Arm> }

// A door is any point of a route that's exactly on a wall.
pub fn find(courses: [Course]) -> Set<Point> {
  Set.of(courses.flat_map(course => course.drawn.filter(point => course.is_on_wall(point))))
}

pub fn Arms.new(course: Course, legs: [Leg], doors: Set<Point>, estimator: Estimator) -> Arms {
  claim result.route == course.route

  path = legs.map(leg => leg.drawn)
  Arms {
    route: course.route,
    // The way up to a door is the way on from it for a cart that goes backward.
    arrivals: departures_along(
      path.reversed().map(leg => leg.reversed()),
      course,
      doors,
      estimator,
    ),
    departures: departures_along(path, course, doors, estimator),
  }
}

fn departures_along(
  path: [Segment],
  course: Course,
  doors: Set<Point>,
  estimator: Estimator,
) -> List<Arm> {
  candidates = doors.keys().filter(door => course.is_on_wall(door))
  var found = List<Arm>(), start_m = 0.0
  for leg in path {
    for door in candidates {
      if door == leg.end or not leg.has(door) { continue }
      distance_m = start_m + leg.start.distance_m(door)
      found.push(Arm {
        spot: Spot { distance_m, at: door },
        is_trip_end: distance_m == 0.0,
        heard: estimator.heard_at(course.vantage_by_door(door, leg.end)),
      })
    }

    start_m += leg.start.distance_m(leg.end)
  }

  found
}

// The events that doors add to a trip: the handovers of carts that come onto it from any of the
// drives. One that either of the two has by that door already, as it passes through, isn't
// repeated.
pub fn extra_events(onto: Drive, drives: [Drive], factory: Factory) -> List<Event> {
  claim every event in result { event.kind is :possible_handover(_) }
  claim every from in drives { follows_through(from, onto, result, factory) }

  var extra = List<Event>()
  for done, from in drives {
    invariant every each in drives[..done] { follows_through(each, onto, extra, factory) }

    spec earlier = extra
    needed = handovers_between(from.arms, onto.arms, factory.signal.handover_margin_db)
    for added, (spot, made) in needed {
      invariant every each: Handover, door: Point {
        if is_recorded(each, door, earlier, factory.route_step) {
          is_recorded(each, door, extra, factory.route_step)
        }
      }

      invariant every (place, each) in needed[..added] {
        is_recorded(each, place.at, extra, factory.route_step)
          or is_recorded(each, place.at, onto.events, factory.route_step)
          or is_recorded(each, place.at, from.events, factory.route_step)
      }

      is_repeat = has_nearby(extra, made, spot.at, factory.route_step)
        or has_nearby(onto.events, made, spot.at, factory.route_step)
        or has_nearby(from.events, made, spot.at, factory.route_step)
      if not is_repeat { extra.push(Event { spot, kind: :possible_handover(made) }) }
    }
  }

  extra
}

// The handovers of carts that go on from one trip onto the other, each with its place on that one.
fn handovers_between(from: Arms, onto: Arms, margin_db: Loss) -> List<(Spot, Handover)> {
  claim every door: Point, made: Handover {
    if is_made_at(door, made, from, onto, margin_db) {
      any each in result { each.0.at == door and each.1 == made }
    }
  }

  var found = List<(Spot, Handover)>()
  for done, departure in onto.departures {
    invariant every earlier in onto.departures[..done], arrival in from.arrivals, made: Handover {
      if can_go_on(from, arrival, onto, earlier) and calls_for(arrival, earlier, made, margin_db) {
        any each in found { each.0.at == earlier.spot.at and each.1 == made }
      }
    }

    arrivals = from.arrivals.filter(arrival => can_go_on(from, arrival, onto, departure))
    made_here = arrivals.flat_map(arrival => departure.handovers_after(arrival, margin_db))
    prove every arrival in arrivals, made: Handover {
      if calls_for(arrival, departure, made, margin_db) { made_here.has(made) }
    }

    found += made_here.map(made => (departure.spot, made))
  }

  found
}

// A cart may go on along another route at the same door, or from a loop's end to its start.
fn can_go_on(from: Arms, arrival: Arm, onto: Arms, departure: Arm) -> Bool {
  arrival.spot.at == departure.spot.at
    and (from.route != onto.route or (arrival.is_trip_end and departure.is_trip_end))
}

// What carts do as they depart by this arm, having arrived on each cell that they would stay on.
fn Arm.handovers_after(self, arrival: Arm, margin_db: Loss) -> List<Handover> {
  claim every made: Handover {
    if calls_for(arrival, self, made, margin_db) { result.has(made) }
  }

  handovers.starting_cells(arrival.heard, margin_db).filter_map(from => {
    to = try handovers.next_cell(from, @heard, margin_db)
    if to == from { return none }
    Handover(from, to, arrival.heard, @heard)
  })
}

fn has_nearby(events: [Event], made: Handover, door: Point, step: Millimeters) -> Bool {
  claim result == is_recorded(made, door, events, step)

  events.any(event => {
    event.kind.handover_made() == made and event.spot.at.squared_distance(door) <= 4 * step * step
  })
}

// The rest is what the claims on doors mean. It doesn't run, and is written apart from the code.

// Each handover at a door is among the events of one of the two trips, by that door.
pub spec fn are_followed(trips: [Trip], factory: Factory) -> Bool {
  opaque
  every from in trips, onto in trips, door: Point, made: Handover {
    if is_made_at(door, made, from.arms, onto.arms, factory.signal.handover_margin_db) {
      is_recorded(made, door, onto.events, factory.route_step)
        or is_recorded(made, door, from.events, factory.route_step)
    }
  }
}

// The same for one pair of drives, given the events that doors add to the second.
spec fn follows_through(from: Drive, onto: Drive, extra: [Event], factory: Factory) -> Bool {
  every door: Point, made: Handover {
    if is_made_at(door, made, from.arms, onto.arms, factory.signal.handover_margin_db) {
      is_recorded(made, door, extra, factory.route_step)
        or is_recorded(made, door, onto.events, factory.route_step)
        or is_recorded(made, door, from.events, factory.route_step)
    }
  }
}

// A cart that goes on from one trip onto the other at this door may make this handover.
pub spec fn is_made_at(
  door: Point,
  made: Handover,
  from: Arms,
  onto: Arms,
  margin_db: Loss,
) -> Bool {
  opaque
  any departure in onto.departures, arrival in from.arrivals {
    departure.spot.at == door
      and arrival.spot.at == door
      and (from.route != onto.route or (arrival.is_trip_end and departure.is_trip_end))
      and calls_for(arrival, departure, made, margin_db)
  }
}

// A cart that arrives on a cell that it would stay on makes this handover as it departs.
spec fn calls_for(arrival: Arm, departure: Arm, made: Handover, margin_db: Loss) -> Bool {
  opaque
  journey.cell_after(made.from, arrival.heard, margin_db) == made.from
    and journey.cell_after(made.from, departure.heard, margin_db) == made.to
    and made.has_overlap
      == ((any each in departure.heard { each.cell == made.from })
        or any each in arrival.heard { each.cell == made.to })
}

pub spec fn is_recorded(made: Handover, door: Point, events: [Event], step: Millimeters) -> Bool {
  any event in events {
    event.kind is :handover(told) | :possible_handover(told)
      and told == made
      and is_by(event.spot, door, step)
  }
}

// The spot is within two steps of the door.
pub spec fn is_by(spot: Spot, door: Point, step: Millimeters) -> Bool {
  spot.at.squared_distance(door) <= 4 * step * step
}
