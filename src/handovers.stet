// Drives a cart along each route, and records where it changes cell or loses contact.
import parallel
import ./course { Course, Direction }
import ./doors { Arms }
import ./factory { Cell, Factory, Loss, Millimeters, Route }
import ./geometry { Point }
import ./journey { Step }
import ./junctions { Junctions }
import ./signal { Estimator, Heard }

// A place on a route, and how far the cart has driven to reach it.
pub data Spot { distance_m: F64, at: Point }

// With no overlap, the old cell is gone as the new one appears, so the cart loses contact between.
pub data Handover { from: Cell, to: Cell, has_overlap: Bool } where from != to

pub fn Handover.new(from: Cell, to: Cell, last_heard: [Heard], heard: [Heard]) -> Handover {
  has_overlap = heard.any(each => each.cell == from) or last_heard.any(each => each.cell == to)
  Handover { from, to, has_overlap }
}

pub type EventKind =
  | start(Cell)
  | handover(Handover)
  // Only some carts make this one: those that started on another cell, joined on one at a junction,
  // or came onto the route through a door.
  | possible_handover(Handover)
  | contact_lost
  | contact_regained(Cell)

pub data Event { spot: Spot, kind: EventKind }

// What's found by driving one course in one direction, before any cart comes onto it at a door.
pub data Drive { events: List<Event>, end: Spot, steps: ProofOnly<List<Step>>, arms: Arms }

// All that happens to carts on one route in one direction.
pub data Trip {
  route: Text,
  direction: Direction,
  points: List<Point>,  // the route's, each after its sidestep
  // The drive's own come first, and then those that doors add. Problems are reported in that order.
  events: List<Event>,
  end: Spot,
  steps: ProofOnly<List<Step>>,
  arms: ProofOnly<Arms>,
}

pub fn Trip.events_by_distance(self) -> List<Event> {
  @events.sorted_by(event => event.spot.distance_m)
}

pub fn EventKind.handover_made(self) -> Handover? {
  match self {
    :handover(handover) | :possible_handover(handover) => handover
    :start(_) | :contact_lost | :contact_regained(_) => none
  }
}

// The cell that a cart is on next, given the usable cells that it hears. It stays on its own until
// that's unusable, or another is stronger by more than the margin.
pub fn next_cell(serving: Cell?, heard: [Heard], margin_db: Loss) -> Cell? {
  claim result == journey.cell_after(serving, heard, margin_db)

  // A cart has a cell whenever it hears one, and only one that it hears.
  claim (result is none) == heard.is_empty()
  claim if result is some(cell) {
    any each in heard { each.cell == cell }
  }

  strongest = try heard.min_by(each => -each.dbm)
  own = heard.first_where(each => serving == each.cell) else return strongest.cell
  if strongest.dbm - own.dbm > margin_db { strongest.cell } else { own.cell }
}

// The cells that a cart could be on as it starts on a route, or joins it.
pub fn starting_cells(heard: [Heard], margin_db: Loss) -> List<Cell> {
  claim every cell: Cell {
    result.has(cell) == (journey.cell_after(cell, heard, margin_db) == cell)
  }

  heard.map(each => each.cell).filter(cell => next_cell(cell, heard, margin_db) == cell)
}

type Cart {
  margin_db: Loss,
  serving: Cell?,
  // The other cells that the cart could be on by now, had it started or joined on another.
  alternatives: List<Cell>,
  last_heard: List<Heard>,
  events: List<Event>,
  steps: ProofOnly<List<Step>>,
}
  claim @steps.size > 0 and @steps[@steps.size - 1].heard == @last_heard
  // Wherever it started or joined, the cart is on one of the cells that are being followed.
  claim every first: Int, cells: List<Cell?> {
    if journey.is_drive(cells, first, @steps, @margin_db) {
      cells[@steps.size - 1] == @serving
        or (cells[@steps.size - 1] is some(cell) and @alternatives.has(cell))
    }
  }
  claim if @serving is some(cell) {
    @steps[@steps.size - 1].hears(cell)
  } else {
    @last_heard.is_empty()
      and @alternatives.is_empty()
      and @events.last()?.kind is some(:contact_lost)
  }
  claim journey.has_handovers(@events, @steps, @margin_db)
  claim journey.has_gaps(@events, @steps)
  claim journey.is_unbroken(@steps) or journey.has_break(@events)

fn Cart.new(spot: Spot, heard: [Heard], margin_db: Loss) -> Cart {
  claim result.margin_db == margin_db
  claim result.steps.size == 1 and identical(result.steps[0], Step { spot, heard, can_join: true })

  serving = next_cell(none, heard, margin_db)
  alternatives = starting_cells(heard, margin_db).filter(cell => serving != cell)
  kind: EventKind = if serving is some(cell) { :start(cell) } else { :contact_lost }
  Cart {
    margin_db,
    serving,
    alternatives,
    last_heard: heard,
    events: [Event { spot, kind }],
    steps: proof_only([Step { spot, heard, can_join: true }]),
  }
}

fn Cart.move_to(edit self, spot: Spot, take heard: List<Heard>, can_join: Bool) {
  claim @margin_db == old @margin_db
  claim identical(@steps, old @steps + [Step { spot, heard: old heard, can_join }])

  next = next_cell(@serving, heard, @margin_db)
  if next != @serving {
    kind: EventKind = match (@serving, next) {
      (some(from), some(to)) => :handover(Handover(from, to, @last_heard, heard))
      (none, some(to)) => :contact_regained(to)
      (_, none) => :contact_lost
    }

    @events.push(Event { spot, kind })
  }

  var alternatives = List<Cell>()
  spec earlier = @events
  for done, from in copy @alternatives {
    invariant @events.size >= earlier.size
      and every at, event in earlier { identical(@events[at], event) }
    invariant every other in @alternatives[..done] {
      journey.cell_after(other, heard, @margin_db) is some(to)
        and (next == to or alternatives.has(to))
        and (to == other
          or journey.has_handover(
            @events,
            spot,
            other,
            to,
            Step { spot, heard, can_join }.hears(other) or @steps[@steps.size - 1].hears(to),
          ))
    }

    to = next_cell(from, heard, @margin_db) else break
    if to != from {
      @events.push(Event { spot, kind: :possible_handover(Handover(from, to, @last_heard, heard)) })
    }

    if next != to { alternatives.push_unique(to) }
  }

  if can_join {
    spec followed = alternatives
    joining = starting_cells(heard, @margin_db)
    for done, cell in joining {
      invariant every each in followed { alternatives.has(each) }
      invariant every each in joining[..done] { next == each or alternatives.has(each) }

      if next != cell { alternatives.push_unique(cell) }
    }
  }

  @serving = next
  @alternatives = alternatives
  @steps = proof_only(@steps + [Step { spot, heard, can_join }])
  @last_heard = heard
}

// Each route has a trip forward, and one back unless it's one-way.
pub spec fn cover_routes(trips: [Trip], factory: Factory, estimator: Estimator) -> Bool {
  opaque
  every route in factory.routes, direction: Direction {
    if direction is :forward or not route.is_one_way {
      any trip in trips {
        trip.route == route.name
          and trip.arms.route == route.name
          and trip.direction == direction
          and journey.follows(
            trip.steps,
            Course(route, factory.walls),
            direction,
            factory,
            estimator,
          )
      }
    }
  }
}

pub spec fn Trip.misses_nothing(self, margin_db: Loss) -> Bool {
  journey.misses_nothing(@events, @end, @steps, margin_db)
}

// Each route forward, and then back unless it's one-way.
pub fn drive_routes(factory: Factory, estimator: Estimator) -> List<Trip> {
  claim cover_routes(result, factory, estimator)
  claim doors.are_followed(result, factory)
  claim every trip in result { trip.misses_nothing(factory.signal.handover_margin_db) }

  ways = ways_to_drive(factory.routes)
  courses = parallel.map(factory.routes, route => Course(route, factory.walls))
  joins = Junctions(factory)
  all_doors = doors.find(courses)
  drives = parallel.map(ways, ((number, direction)) => {
    drive(factory, estimator, joins, all_doors, courses[number], direction)
  })

  // What a door adds to one trip depends on the others, so they all have to be driven first.
  parallel.filled_by(ways.size, at => {
    (number, direction) = ways[at]
    Trip(courses[number], direction, drives[at], doors.extra_events(drives[at], drives, factory))
  })
}

// Each is a route's position in the factory's, and a direction.
fn ways_to_drive(routes: [Route]) -> List<(Size, Direction)> {
  claim every number, route in routes, direction: Direction {
    if direction is :forward or not route.is_one_way { result.has((number, direction)) }
  }

  var ways = List<(Size, Direction)>()
  for number, route in routes {
    ways.push((number, :forward))
    if not route.is_one_way { ways.push((number, :back)) }
  }

  ways
}

fn Trip.new(course: Course, direction: Direction, driven: Drive, at_doors: [Event]) -> Trip {
  proved require every event in at_doors { event.kind is :possible_handover(_) }
  claim every margin_db: Loss {
    if journey.misses_nothing(driven.events, driven.end, driven.steps, margin_db) {
      result.misses_nothing(margin_db)
    }
  }

  Trip {
    route: course.route,
    direction,
    points: course.points,
    events: driven.events + at_doors,
    end: driven.end,
    steps: driven.steps,
    arms: proof_only(driven.arms),
  }
}

fn drive(
  factory: Factory,
  estimator: Estimator,
  joins: Junctions,
  all_doors: Set<Point>,
  course: Course,
  direction: Direction,
) -> Drive {
  claim if joins.are_of(factory) {
    journey.follows(result.steps, course, direction, factory, estimator)
  }

  claim journey.misses_nothing(
    result.events, result.end, result.steps, factory.signal.handover_margin_db,
  )
  claim result.arms.route == course.route

  spec points = course.points_in(direction)
  legs = course.legs(direction)
  var spot = Spot { distance_m: 0.0, at: legs[0].driven.start }
  first = course.vantage(legs[0], part: 0, parts: 1)
  var cart = Cart(spot, estimator.heard_at(first), factory.signal.handover_margin_db)
  for done, leg in legs {
    invariant cart.margin_db == factory.signal.handover_margin_db
    invariant identical(spot, cart.steps[cart.steps.size - 1].spot)
    invariant journey.is_heard(cart.steps, estimator, course.walls)
    invariant if joins.are_of(factory) { journey.is_joined(cart.steps, factory) }
    invariant journey.points_of(cart.steps)
      == journey.points_along(points[..done + 1], factory.route_step)

    spec before = journey.points_of(cart.steps)
    start_m = spot.distance_m
    length_m = leg.driven.start.distance_m(leg.driven.end)
    steps = step_count(length_m, factory.route_step)
    for step in 1..steps + 1 {
      invariant cart.margin_db == factory.signal.handover_margin_db
      invariant identical(spot, cart.steps[cart.steps.size - 1].spot)
      invariant journey.is_heard(cart.steps, estimator, course.walls)
      invariant if joins.are_of(factory) { journey.is_joined(cart.steps, factory) }
      invariant journey.points_of(cart.steps)
        == before + journey.points_on(leg.driven, steps)[..step - 1]

      spot = Spot {
        distance_m: start_m + length_m * F64(step) / F64(steps),
        at: leg.driven.point_at(step, steps),
      }

      heard = estimator.heard_at(course.vantage(leg, step, steps))
      cart.move_to(spot, heard, joins.is_near(spot.at))
    }

    prove leg.driven == geometry.Segment { start: points[done], end: points[done + 1] }
    prove journey.points_of(cart.steps) == before + journey.points_on(leg.driven, steps)
    prove journey.points_along(points[..done + 2], factory.route_step)
      == before + journey.points_on(leg.driven, steps)
  }

  Drive {
    events: cart.events,
    end: spot,
    steps: cart.steps,
    arms: Arms(course, legs, all_doors, estimator),
  }
}

pub fn step_count(length_m: F64, longest_step: Millimeters) -> Int {
  claim if (length_m * 1000.0).round().to_int() is some(length) { result * longest_step >= length }

  length = (length_m * 1000.0).round().to_int() else panic("coordinates have a range")
  length.ceil_div(longest_step)
}
