// Drives a cart along each route, and records where it changes cell or loses contact.
import parallel
import ./factory { Cell, Factory, Loss, Millimeters, Route }
import ./geometry { Point }
import ./signal { Estimator, Heard }

pub table Direction | label: Str {
  forward           | "forward"
  back              | "back"
}

// A place on a route, and how far the cart has driven to reach it.
pub data Spot { distance_m: F64, at: Point }

// With no overlap, the old cell is gone as the new one appears, so the cart loses contact between.
pub data Handover { from: Cell, to: Cell, has_overlap: Bool } where from != to

pub type Change =
  | start(Cell)
  | handover(Handover)
  // A cart needn't start on the strongest cell. One that started on another would make this one.
  | possible_handover(Handover)
  | contact_lost
  | contact_regained(Cell)

pub data Event { spot: Spot, change: Change }
pub data Trip { route: Text, direction: Direction, events: List<Event>, end: Spot }

pub fn Change.handover_made(self) -> Handover? {
  match self {
    :handover(handover) | :possible_handover(handover) => handover
    :start(_) | :contact_lost | :contact_regained(_) => none
  }
}

// The cell that a cart is on next, given the usable cells that it hears. It stays on its own until
// that's unusable, or another is stronger by more than the margin.
fn next_cell(serving: Cell?, heard: [Heard], margin_db: Loss) -> Cell? {
  // A cart has a cell whenever it hears one, and only one that it hears.
  claim (result is none) == heard.is_empty()
  claim if result is some(cell) {
    any each in heard { each.cell == cell }
  }

  strongest = try heard.min_by(each => -each.dbm)
  own = heard.first_where(each => serving == each.cell) else return strongest.cell
  if strongest.dbm - own.dbm > margin_db { strongest.cell } else { own.cell }
}

type Cart {
  margin_db: Loss,
  serving: Cell?,
  // The other cells that the cart could be on by now, had it started on another.
  alternatives: List<Cell>,
  last_heard: List<Heard>,
  events: List<Event>,
}

fn Cart.new(spot: Spot, heard: [Heard], margin_db: Loss) -> Cart {
  serving = next_cell(none, heard, margin_db)
  alternatives = heard
    .map(each => each.cell)
    .filter(cell => serving != cell and next_cell(cell, heard, margin_db) == cell)
  change: Change = if serving is some(cell) { :start(cell) } else { :contact_lost }
  Cart { margin_db, serving, alternatives, last_heard: heard, events: [Event { spot, change }] }
}

fn Cart.move_to(edit self, spot: Spot, take heard: List<Heard>) {
  next = next_cell(@serving, heard, @margin_db)
  if next != @serving {
    change: Change = match (@serving, next) {
      (some(from), some(to)) => :handover(@handover(from, to, heard))
      (none, some(to)) => :contact_regained(to)
      (_, none) => :contact_lost
    }

    @events.push(Event { spot, change })
  }

  var alternatives = List<Cell>()
  for from in copy @alternatives {
    to = next_cell(from, heard, @margin_db) else break
    if to != from {
      @events.push(Event { spot, change: :possible_handover(@handover(from, to, heard)) })
    }

    if next != to { alternatives.push_unique(to) }
  }

  @serving = next
  @alternatives = alternatives
  @last_heard = heard
}

fn Cart.handover(self, from: Cell, to: Cell, heard: [Heard]) -> Handover {
  has_overlap = heard.any(each => each.cell == from) or @last_heard.any(each => each.cell == to)
  Handover { from, to, has_overlap }
}

// Each route has a trip forward, and one back unless it's one-way.
pub spec fn cover_routes(trips: [Trip], factory: Factory) -> Bool {
  every route in factory.routes, direction: Direction {
    if direction is :forward or not route.is_one_way {
      any trip in trips { trip.follows(route, direction) }
    }
  }
}

spec fn Trip.follows(self, route: Route, direction: Direction) -> Bool {
  @route == route.name and @direction == direction
}

// Each route forward, and then back unless it's one-way.
pub fn drive_routes(factory: Factory, estimator: Estimator) -> List<Trip> {
  claim cover_routes(result, factory)

  var drives = List<(Route, Direction)>()
  for done, route in factory.routes {
    invariant every each in factory.routes[..done], direction: Direction {
      if direction is :forward or not each.is_one_way {
        any planned in drives { identical(planned, (each, direction)) }
      }
    }

    drives.push((route, :forward))
    if not route.is_one_way { drives.push((route, :back)) }
  }

  parallel.map(drives, ((route, direction)) => drive(factory, estimator, route, direction))
}

fn drive(factory: Factory, estimator: Estimator, route: Route, direction: Direction) -> Trip {
  claim result.follows(route, direction)

  points = match direction {
    :forward => route.points
    :back => route.points.reversed()
  }

  var spot = Spot { distance_m: 0.0, at: points[0] }
  var cart = Cart(spot, estimator.heard_at(spot.at), factory.signal.handover_margin_db)
  for leg in geometry.segments(points) {
    start_m = spot.distance_m
    length_m = leg.start.distance_m(leg.end)
    steps = step_count(length_m, factory.route_step)
    for step in 1..=steps {
      spot = Spot {
        distance_m: start_m + length_m * F64(step) / F64(steps),
        at: leg.point_at(step, steps),
      }

      cart.move_to(spot, estimator.heard_at(spot.at))
    }
  }

  Trip { route: route.name, direction, events: cart.events, end: spot }
}

fn step_count(length_m: F64, longest_step: Millimeters) -> Int {
  length = (length_m * 1000.0).round().to_int() else panic("coordinates have a range")
  length.ceil_div(longest_step)
}
