// Says what the claims on `plan.make_plan` mean, in the same order. Nothing here runs. A rule about
// the settings says nothing of a plan that has none.
import ./cell_graph { CellGraph }
import ./coverage { Grid }
import ./doors
import ./factory { Cell, Factory, Loss }
import ./geometry { Point }
import ./handovers { Handover, Trip }
import ./journey
import ./neighbors { is_needed }
import ./plan { Plan, Settings }
import ./signal { Estimator }

// The squares span the floor, and each goes to its strongest usable cell.
pub spec fn floor_is_estimated(made: Plan, factory: Factory) -> Bool {
  made.coverage.grid.spans(factory) and made.coverage.agrees_with(factory.floor, made.estimator)
}

// Two cells are neighbors if they overlap in even one square, if a route hands over between them,
// or if one's radio stands in the other.
pub spec fn neighbors_are_linked(made: Plan, factory: Factory) -> Bool {
  links_every_overlap(made.neighbors, factory, made.estimator, made.coverage.grid)
    and (every from: Cell, to: Cell {
      if is_needed(made.trips, from, to) { made.neighbors.has(from, to) }
    })
    and every cell, radio in factory.radios, host: Cell {
      if neighbors.stands_in(made.estimator, radio.at, cell, host) {
        made.neighbors.has(cell, host)
      }
    }
}

pub spec fn links_every_overlap(
  graph: CellGraph,
  factory: Factory,
  estimator: Estimator,
  grid: Grid,
) -> Bool {
  opaque
  every row in 0..grid.rows, column in 0..grid.columns, a: Cell, b: Cell {
    if neighbors.overlap_in(factory, estimator, grid, column, row, a, b) { graph.has(a, b) }
  }
}

// Neighbors never share an identity, and neither do two neighbors of the same cell. Whatever the
// grid and the margins, nor do two radios on one mast.
pub spec fn identities_differ(made: Plan, factory: Factory) -> Bool {
  settings = made.settings else return true
  graph = made.neighbors
  every a in 0..settings.size, b in 0..settings.size {
    if graph.has(a, b)
        or (a != b
          and any middle in 0..settings.size { graph.has(middle, a) and graph.has(middle, b) })
        or neighbors.share_a_mast(factory, made.estimator, a, b) {
      settings[a].identity != settings[b].identity
    }
  }
}

// Each radio has settings with its own name and power. It keeps its installed identity, or else has
// one from the pool.
pub spec fn radios_are_as_given(made: Plan, factory: Factory) -> Bool {
  settings = made.settings else return true
  settings.size == factory.radios.size and every cell, radio in factory.radios {
    settings[cell].radio == radio.name
      and settings[cell].power_dbm == radio.power_dbm
      and match radio.installed_identity {
        some(installed) => settings[cell].identity == installed
        none => factory.pool.has(settings[cell].identity)
      }
  }
}

// The trips' events have all that a cart meets at their steps, and each handover at a door.
pub spec fn trips_miss_nothing(trips: [Trip], factory: Factory) -> Bool {
  (every trip in trips { trip.misses_nothing(factory.signal.handover_margin_db) })
    and doors.are_followed(trips, factory)
}

// Wherever a cart may hand over, the radio that it leaves lists the next, by that one's own
// identity.
pub spec fn no_cart_is_stranded(made: Plan, factory: Factory) -> Bool {
  settings = made.settings else return true
  every from in 0..settings.size, to in 0..settings.size {
    if may_hand_over(made.trips, from, to, factory.signal.handover_margin_db) {
      lists_as_neighbor(settings[from], settings[to])
    }
  }
}

// The handover is among the events that were found. Or else, going by the signals and not by the
// events, a cart makes it along a trip, or at a door.
pub spec fn may_hand_over(trips: [Trip], from: Cell, to: Cell, margin_db: Loss) -> Bool {
  opaque
  is_needed(trips, from, to)
    or (any trip in trips { hands_over_along(trip, from, to, margin_db) })
    or hands_over_at_a_door(trips, from, to, margin_db)
}

// The cart may have started or joined anywhere that it can, on any cell that it would stay on.
spec fn hands_over_along(trip: Trip, from: Cell, to: Cell, margin_db: Loss) -> Bool {
  any at in 1..trip.steps.size, first in 0..at, cells: List<Cell?> {
    journey.is_drive(cells, first, trip.steps, margin_db)
      and cells[at - 1] == from
      and cells[at] == to
      and from != to
  }
}

spec fn hands_over_at_a_door(trips: [Trip], from: Cell, to: Cell, margin_db: Loss) -> Bool {
  any before in trips, after in trips, door: Point, made: Handover {
    doors.is_made_at(door, made, before.arms, after.arms, margin_db)
      and made.from == from
      and made.to == to
  }
}

// So the lists can be made from the events alone.
pub proof fn events_have_every_handover(trips: [Trip], factory: Factory) {
  require trips_miss_nothing(trips, factory)
  claim every from: Cell, to: Cell {
    if may_hand_over(trips, from, to, factory.signal.handover_margin_db) {
      is_needed(trips, from, to)
    }
  }
}

pub spec fn lists_as_neighbor(own: Settings, other: Settings) -> Bool {
  opaque
  any listed in own.neighbors {
    listed.radio == other.radio and listed.identity == other.identity
  }
}

// A radio's settings list just the cells that were chosen: its own neighbors, once each.
pub spec fn lists_are_of_neighbors(made: Plan) -> Bool {
  settings = made.settings else return true
  has_lists(settings, made.lists) and are_of_neighbors(made.lists, made.neighbors)
}

pub spec fn has_lists(settings: [Settings], lists: [List<Cell>]) -> Bool {
  opaque
  every cell, own in settings {
    cell < lists.size
      and own.neighbors.size == lists[cell].size
      and every at, other in lists[cell] {
        other < settings.size
          and own.neighbors[at].radio == settings[other].radio
          and own.neighbors[at].identity == settings[other].identity
      }
  }
}

pub spec fn are_of_neighbors(lists: [List<Cell>], graph: CellGraph) -> Bool {
  opaque
  every cell, list in lists {
    list.all_distinct(other => other) and every other in list { graph.has(cell, other) }
  }
}

// A radio knows the others only by their identities, so it must never see one twice, or its own.
pub spec fn lists_are_unambiguous(made: Plan) -> Bool {
  settings = made.settings else return true
  every own in settings { is_unambiguous(own) }
}

spec fn is_unambiguous(own: Settings) -> Bool {
  opaque
  own.neighbors.all_distinct(listed => listed.identity)
    and every listed in own.neighbors { listed.identity != own.identity }
}

// A list is over the limit only if routes need all of it, and under it only if it has every
// neighbor that isn't in its own radio's leave_off.
pub spec fn lists_fit_the_limit(made: Plan, factory: Factory) -> Bool {
  settings = made.settings else return true
  every cell, own in settings {
    cell < min(made.lists.size, min(factory.radios.size, made.neighbors.links.size))
      and own.neighbors.size == made.lists[cell].size
      and (own.neighbors.size <= factory.max_neighbors
        or every other in made.lists[cell] { is_needed(made.trips, cell, other) })
      and (own.neighbors.size >= factory.max_neighbors
        or every other in made.neighbors.links[cell] {
          made.lists[cell].has(other) or factory.radios[cell].leave_off.has(other)
        })
  }
}

// A radio that's in another's leave_off is on that one's list only if a route needs it there.
pub spec fn leave_off_is_obeyed(made: Plan, factory: Factory) -> Bool {
  made.lists.size == factory.radios.size and every cell, radio in factory.radios {
    every other in made.lists[cell] {
      if radio.leave_off.has(other) { is_needed(made.trips, cell, other) }
    }
  }
}

// Unless a radio is installed or has its old identity, that's outside the pool, or is held by a
// neighbor or a neighbor's neighbor.
pub spec fn none_is_renumbered_needlessly(made: Plan, factory: Factory) -> Bool {
  opaque
  settings = made.settings else return true
  in_service = made.in_service else return true
  settings.size == factory.radios.size and every cell, radio in factory.radios {
    if plan.settings_for(in_service, radio.name) is some(earlier)
        and settings[cell].identity != earlier.identity {
      radio.installed_identity is not none
        or not factory.pool.has(earlier.identity)
        or any other in 0..settings.size {
          made.neighbors.is_within_two_links(cell, other)
            and settings[other].identity == earlier.identity
        }
    }
  }
}
