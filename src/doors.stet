// Follows a cart from one route onto another, or into its next lap, where they meet on a wall. Each
// route keeps to its own side there, so a cart can arrive on a cell that it wouldn't stay on.
import ./factory { Factory, Loss, Millimeters, Route }
import ./geometry { Point, Segment }
import ./handovers { Event, Handover, Spot, Trip }
import ./signal { Estimator, Heard }
import ./vantage

// A trip's way up to a door or on from it, and the cells that are usable on that way by the door.
pub data Arm { spot: Spot, is_trip_end: Bool, heard: List<Heard> }

// A door is any point of a route that's exactly on a wall.
pub fn find(routes: [Route]) -> Set<Point> {
  Set.of(routes.flat_map(route => route.drawn.filter(point => route.is_on_wall(point))))
}

// The ways on from each door along a path, which is the route as it's drawn or reversed.
pub fn arms(path: [Point], route: Route, doors: Set<Point>, estimator: Estimator) -> List<Arm> {
  candidates = doors.keys().filter(door => route.is_on_wall(door))
  var found = List<Arm>(), start_m = 0.0
  for leg in geometry.segments(path) {
    for door in candidates {
      if door == leg.end or not leg.has(door) { continue }
      distance_m = start_m + leg.start.distance_m(door)
      step = geometry.on_side_of(leg.end, door, route.walls_met)
      point = vantage.of_step(step, Segment { start: leg.end, end: door }, leg.end, route.walls_met)
      found.push(Arm {
        spot: Spot { distance_m, at: door },
        is_trip_end: distance_m == 0.0,
        heard: estimator.heard_at(point),
      })
    }

    start_m += leg.start.distance_m(leg.end)
  }

  found
}

// A cart may go on along another route at the same door, or from a loop's end to its start.
pub fn can_go_on(from: Trip, arrival: Arm, onto: Trip, departure: Arm) -> Bool {
  arrival.spot.at == departure.spot.at
    and (from.route != onto.route or (arrival.is_trip_end and departure.is_trip_end))
}

// The handovers of carts that come onto this trip at a door. One that either trip makes there
// already, as it passes through by itself, isn't repeated.
pub fn entries(onto: Trip, trips: [Trip], factory: Factory) -> List<Event> {
  var found = List<Event>()
  for departure in onto.departures {
    for from in trips {
      for arrival in from.arrivals {
        if not can_go_on(from, arrival, onto, departure) { continue }
        for made in handovers_between(arrival, departure, factory.signal.handover_margin_db) {
          (door, step) = (departure.spot.at, factory.route_step)
          if shows(found, made, door, step)
              or shows(onto.events, made, door, step)
              or shows(from.events, made, door, step) {
            continue
          }

          found.push(Event { spot: departure.spot, change: :possible_handover(made) })
        }
      }
    }
  }

  found
}

// A cart may arrive on any cell that it would stay on there.
fn handovers_between(arrival: Arm, departure: Arm, margin_db: Loss) -> List<Handover> {
  var found = List<Handover>()
  for from in handovers.starting_cells(arrival.heard, margin_db) {
    to = handovers.next_cell(from, departure.heard, margin_db) else continue
    if to != from {
      found.push(handovers.handover_between(from, to, arrival.heard, departure.heard))
    }
  }

  found
}

// Whether the events have this handover within two steps of the door.
fn shows(events: [Event], made: Handover, door: Point, step: Millimeters) -> Bool {
  events.any(event => {
    event.change.handover_made() == made and event.spot.at.squared_distance(door) <= 4 * step * step
  })
}
