// Finds all that an engineer has to mend before a plan can be used.
import ./assignment { Assignment }
import ./doors
import ./factory { Cell, Factory, Loss }
import ./geometry { Point }
import ./handovers { Handover, Spot, Trip }
import ./journey { Step }
import ./plan { Plan }

// A cell and its neighbors all need different identities. This counts those that aren't installed,
// and the pool's identities that the others leave them.
pub data Crowd { center: Cell, needed: Size, available: Size }

// With the first two, no assignment exists. With the last, one might.
pub type Reason = shut_out | crowded(Crowd) | not_found

// A trip is given by its position in the plan's.
pub type Problem =
  | unassigned(cell: Cell)
  | clash(first: Cell, second: Cell)
  | list_too_long(cell: Cell)
  | gap(trip: Size, from: Spot, to: Spot)
  | no_overlap(trip: Size, spot: Spot, handover: Handover)

pub fn find_problems(factory: Factory, made: Plan) -> List<Problem> {
  // Any assignment that fails is reported.
  claim every cell, identity in made.assignment.identities {
    if identity is none { result.has(:unassigned(cell)) }
  }

  claim every (first, second) in made.assignment.clashes() { result.has(:clash(first, second)) }

  // So is each break in contact that a trip has, with its place.
  claim every number, trip in made.trips {
    every index in 0..trip.events.size { reports_event(result, number, trip, index) }
  }

  // So, going by the signals at its steps, each place where a cart would lose contact is reported.
  claim every number, trip in made.trips {
    if trip.misses_nothing(factory.signal.handover_margin_db) {
      tells_where(result, number, trip, factory.signal.handover_margin_db)
    }
  }

  // So is each handover without overlap at a door, at that door.
  claim if doors.are_followed(made.trips, factory) { has_bare_doors(result, made.trips, factory) }

  // Whatever the rule by which carts change cell, a plan with no problems has no hole on a route.
  claim every trip in made.trips {
    if trip.misses_nothing(factory.signal.handover_margin_db) and result.is_empty() {
      journey.is_unbroken(trip.steps)
    }
  }

  // Each list that's over the limit is reported.
  claim every cell, list in made.lists {
    if list.size > factory.max_neighbors { result.has(:list_too_long(cell)) }
  }

  failed_assignments(made.assignment) + long_lists(factory, made) + lost_contact(made.trips)
}

pub spec fn tells_where(found: [Problem], number: Size, trip: Trip, margin_db: Loss) -> Bool {
  has_gaps(found, number, trip.steps) and has_bare_handovers(found, number, trip.steps, margin_db)
}

// Each stretch with no usable cell is a problem, with the spots where it starts and ends.
spec fn has_gaps(found: [Problem], number: Size, steps: [Step]) -> Bool {
  every first in 0..steps.size, end in 0..=steps.size {
    if journey.is_gap(steps, first, end) {
      has_problem(found, :gap(number, steps[first].spot, steps[min(end, steps.size - 1)].spot))
    }
  }
}

// So is each handover, in any possible drive, where neither step has both cells usable.
spec fn has_bare_handovers(found: [Problem], number: Size, steps: [Step], margin_db: Loss) -> Bool {
  every at in 1..steps.size, first in 0..at, cells: List<Cell?> {
    if journey.is_drive(cells, first, steps, margin_db)
        and cells[at - 1] is some(from)
        and cells[at] is some(to)
        and from != to
        and not steps[at].hears(from)
        and not steps[at - 1].hears(to) {
      has_problem(found, :no_overlap(number, steps[at].spot, Handover {
        from,
        to,
        has_overlap: false,
      }))
    }
  }
}

spec fn has_bare_doors(found: [Problem], trips: [Trip], factory: Factory) -> Bool {
  every from in trips, onto in trips, door: Point, made: Handover {
    if doors.is_made_at(door, made, from.arms, onto.arms, factory.signal.handover_margin_db)
        and not made.has_overlap {
      any problem in found {
        problem is :no_overlap(_, spot, told)
          and told == made
          and doors.is_by(spot, door, factory.route_step)
      }
    }
  }
}

// If the event is a break in contact, it's among the problems.
spec fn reports_event(found: [Problem], number: Size, trip: Trip, index: Size) -> Bool {
  event = trip.events.get(index) else return true
  match event.kind {
    :contact_lost => {
      is_regained =
        index + 1 < trip.events.size and trip.events[index + 1].kind is :contact_regained(_)
      end = if is_regained { trip.events[index + 1].spot } else { trip.end }
      has_problem(found, :gap(number, event.spot, end))
    }
    :handover(made) | :possible_handover(made) =>
      made.has_overlap or has_problem(found, :no_overlap(number, event.spot, made))
    :start(_) | :contact_regained(_) => true
  }
}

// This is `has`, for values that hold floats.
spec fn has_problem(found: [Problem], problem: Problem) -> Bool {
  any each in found { identical(each, problem) }
}

fn failed_assignments(assigned: Assignment) -> List<Problem> {
  assigned.clashes().map(((first, second)) => Problem.clash(first, second))
    + assigned.unassigned().map(cell => Problem.unassigned(cell))
}

fn long_lists(factory: Factory, made: Plan) -> List<Problem> {
  var found = List<Problem>()
  for cell, list in made.lists {
    if list.size > factory.max_neighbors { found.push(:list_too_long(cell)) }
  }

  found
}

fn lost_contact(trips: [Trip]) -> List<Problem> {
  claim every number, trip in trips {
    every index in 0..trip.events.size { reports_event(result, number, trip, index) }
  }

  var found = List<Problem>()
  for number, trip in trips {
    for index, event in trip.events {
      if event.kind is :contact_lost {
        found.push(:gap(number, event.spot, end_of_gap(trip, index)))
      } else if event.kind.handover_made() is some(handover) and not handover.has_overlap {
        found.push(:no_overlap(number, event.spot, handover))
      }
    }
  }

  found
}

// Nothing else can happen to a cart until it regains contact, so that's the next event, or never.
fn end_of_gap(trip: Trip, lost_at: Size) -> Spot {
  next = trip.events.get(lost_at + 1) else return trip.end
  if next.kind is :contact_regained(_) { next.spot } else { trip.end }
}

// Why a cell was left without an identity.
pub fn reason_for(made: Plan, cell: Cell) -> Reason {
  if made.assignment.constraints.is_shut_out(cell) { return :shut_out }
  crowds = ([cell] + made.neighbors.links[cell].keys()).map(center => crowd_around(made, center))
  if crowds.min_by(crowd => crowd.available - crowd.needed) is some(worst)
      and worst.needed > worst.available {
    return :crowded(worst)
  }

  :not_found
}

fn crowd_around(made: Plan, center: Cell) -> Crowd {
  constraints = made.assignment.constraints
  installed =
    ([center] + made.neighbors.links[center].keys()).map(cell => constraints.installed[cell])
  Crowd {
    center,
    needed: installed.count(identity => identity is none),
    available: constraints.pool.count(identity => not installed.has(identity)),
  }
}
