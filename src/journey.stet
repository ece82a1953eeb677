// Says where a trip's steps have to be, and what its events have to include. Nothing here runs.
// The rule for changing cell is written apart from the cart's own, so that a slip can't be in both.
import ./factory { Cell, Factory, Loss, Millimeters }
import ./geometry { Point, Segment }
import ./handovers { Event, Spot }
import ./junctions
import ./signal { Estimator, Heard }
import ./course { Course, Direction, is_vantage_of }

// A place where the signals were estimated, the cells that are usable there, and whether a cart may
// join the route there.
pub data Step { spot: Spot, heard: List<Heard>, can_join: Bool }

// The steps are the course's, and have the cells that are usable there and the junctions.
pub spec fn follows(
  steps: [Step],
  course: Course,
  direction: Direction,
  factory: Factory,
  estimator: Estimator,
) -> Bool {
  opaque
  is_along(steps, course.points_in(direction), factory.route_step)
    and is_heard(steps, estimator, course.walls)
    and is_joined(steps, factory)
}

// The events have all that a cart would meet at the steps, and the last step is at `end`.
pub spec fn misses_nothing(events: [Event], end: Spot, steps: [Step], margin_db: Loss) -> Bool {
  steps.size > 0
    and identical(end, steps[steps.size - 1].spot)
    and has_handovers(events, steps, margin_db)
    and has_gaps(events, steps)
    and (is_unbroken(steps) or has_break(events))
}

// The steps go from the first corner to the last, with each leg in equal parts.
pub spec fn is_along(steps: [Step], corners: [Point], longest_step: Millimeters) -> Bool {
  points_of(steps) == points_along(corners, longest_step)
}

pub spec fn points_of(steps: [Step]) -> [Point] { steps.map(step => step.spot.at) }

pub spec fn points_along(corners: [Point], longest_step: Millimeters) -> [Point] {
  if corners.size < 2 { return corners }
  leg = Segment { start: corners[corners.size - 2], end: corners[corners.size - 1] }
  points_along(corners[..corners.size - 1], longest_step)
    + points_on(leg, handovers.step_count(leg.start.distance_m(leg.end), longest_step))
}

pub spec fn points_on(leg: Segment, parts: Int) -> [Point] {
  range_list(0, parts).map(part => leg.point_at(part + 1, parts))
}

// Each step has the cells that are usable there, or within a centimeter if it's by one of the
// walls.
pub spec fn is_heard(steps: [Step], estimator: Estimator, walls: [Segment]) -> Bool {
  every step in steps { step.is_heard(estimator, walls) }
}

pub spec fn Step.is_heard(self, estimator: Estimator, walls: [Segment]) -> Bool {
  opaque
  any point: Point {
    is_vantage_of(point, @spot.at, walls) and identical(@heard, estimator.heard_at(point))
  }
}

// A cart may join at the start, and at just those other steps that are near a junction.
pub spec fn is_joined(steps: [Step], factory: Factory) -> Bool {
  every at, step in steps {
    step.can_join == (at == 0 or junctions.is_near_one(factory, step.spot.at))
  }
}

pub spec fn Step.hears(self, cell: Cell) -> Bool {
  any each in @heard { each.cell == cell }
}

// A cart stays on its cell until that's unusable, or another is stronger by more than the margin.
// Then it takes the first of the strongest.
pub spec fn cell_after(serving: Cell?, heard: [Heard], margin_db: Loss) -> Cell? {
  if heard.first_where(each => serving == each.cell) is some(own)
      and every other in heard { other.dbm.units - own.dbm.units <= margin_db.units } {
    return serving
  }

  (try heard.first_where(each => every other in heard { other.dbm <= each.dbm })).cell
}

// A cart that starts or joins at step `first` could be on these cells, one for each step from
// there. It may begin on any that it would stay on.
pub spec fn is_drive(cells: [Cell?], first: Int, steps: [Step], margin_db: Loss) -> Bool {
  0 <= first < steps.size
    and (first == 0 or steps[first].can_join)
    and cells.size >= steps.size
    and every at in first..steps.size {
      cells[at] == cell_after(cells[max(at - 1, first)], steps[at].heard, margin_db)
    }
}

// Each change of cell in each possible drive is an event, which says whether the two overlap.
pub spec fn has_handovers(events: [Event], steps: [Step], margin_db: Loss) -> Bool {
  every at in 1..steps.size, first in 0..at, cells: List<Cell?> {
    if is_drive(cells, first, steps, margin_db)
        and cells[at - 1] is some(from)
        and cells[at] is some(to)
        and from != to {
      has_handover(
        events,
        steps[at].spot,
        from,
        to,
        steps[at].hears(from) or steps[at - 1].hears(to),
      )
    }
  }
}

pub spec fn has_handover(
  events: [Event],
  spot: Spot,
  from: Cell,
  to: Cell,
  has_overlap: Bool,
) -> Bool {
  any event in events {
    identical(event.spot, spot)
      and event.kind is :handover(made) | :possible_handover(made)
      and made.from == from
      and made.to == to
      and made.has_overlap == has_overlap
  }
}

// No cell is usable from step `first` up to step `end`, and one is on either side.
pub spec fn is_gap(steps: [Step], first: Int, end: Int) -> Bool {
  0 <= first < end <= steps.size
    and every at in first..end { steps[at].heard.is_empty() }
    and (first == 0 or not steps[first - 1].heard.is_empty())
    and (end == steps.size or not steps[end].heard.is_empty())
}

// Each gap has an event where it starts. The next event, if the gap ends, is where contact is
// regained. If it doesn't, only the handovers of other carts, which come in at doors, can follow.
pub spec fn has_gaps(events: [Event], steps: [Step]) -> Bool {
  opaque
  every first in 0..steps.size, end in 0..=steps.size {
    if is_gap(steps, first, end) {
      any index, event in events {
        event.kind is :contact_lost
          and identical(event.spot, steps[first].spot)
          and if end == steps.size {
            every later in index + 1..events.size { events[later].kind is :possible_handover(_) }
          } else {
            index + 1 < events.size
              and events[index + 1].kind is :contact_regained(_)
              and identical(events[index + 1].spot, steps[end].spot)
          }
      }
    }
  }
}

// Each step has a usable cell, and has one in common with the step before it.
pub spec fn is_unbroken(steps: [Step]) -> Bool {
  every at, step in steps {
    any each in step.heard { steps[max(at - 1, 0)].hears(each.cell) }
  }
}

pub spec fn has_break(events: [Event]) -> Bool {
  any event in events {
    event.kind is :contact_lost or (event.kind is :handover(made) and not made.has_overlap)
  }
}
