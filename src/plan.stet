// Puts the steps together, from a factory's description to each radio's settings.
import json { Json }
import ./assignment { Assignment, Constraints }
import ./cell_graph { CellGraph }
import ./coverage { Coverage, Grid }
import ./doors
import ./factory { Cell, Factory, Identity, Level, Loss }
import ./geometry { Point }
import ./handovers { Handover, Trip }
import ./journey
import ./neighbors { is_needed }
import ./search
import ./signal { Estimator }

// What a radio's file holds.
pub data Settings { radio: Text, identity: Identity, power_dbm: Level, neighbors: List<Neighbor> }
pub data Neighbor { radio: Text, identity: Identity }

pub Settings is Json

pub fn settings_for(all: [Settings], radio: Str) -> read Settings? {
  claim match result {
    some(found) => found.radio == radio and all.has(found)
    none => every settings in all { settings.radio != radio }
  }

  all.first_where(settings => settings.radio == radio)
}

pub data Plan {
  estimator: ProofOnly<Estimator>,
  coverage: Coverage,
  trips: List<Trip>,
  needed: Set<(Cell, Cell)>,
  neighbors: CellGraph,
  lists: List<List<Cell>>,
  assignment: Assignment,
  settings: List<Settings>?,    // none if any assignment failed
  in_service: List<Settings>?,  // what it was planned from, if anything
}

pub fn make_plan(factory: Factory, in_service: List<Settings>? = none) -> Plan {
  claim if succeeds { (result.settings is none) == result.assignment.has_failure() }
  claim if succeeds { result.assignment.identities.size == factory.radios.size }
  claim if succeeds and result.settings is some(settings) {
    every cell, radio in factory.radios { settings[cell].power_dbm == radio.power_dbm }
  }

  claim if succeeds and result.settings is some(settings) {
    settings.size == factory.radios.size and identities_are_allowed(settings, factory)
  }

  claim if succeeds { identical(result.estimator, Estimator(factory)) }

  // One square in which two cells overlap is enough to make them neighbors.
  claim if succeeds {
    result.coverage.grid.spans(factory)
      and result.coverage.agrees_with(factory.floor, result.estimator)
      and links_every_overlap(result.neighbors, factory, result.estimator, result.coverage.grid)
  }

  // So is one handover along a route.
  claim if succeeds {
    every from: Cell, to: Cell {
      if is_needed(result.trips, from, to) { result.neighbors.has(from, to) }
    }
  }

  // So is a radio that stands in another's cell.
  claim if succeeds {
    every cell, radio in factory.radios, host: Cell {
      if neighbors.stands_in(result.estimator, radio.at, cell, host) {
        result.neighbors.has(cell, host)
      }
    }
  }

  claim if succeeds and result.settings is some(settings) {
    identities_differ(settings, result.neighbors)
  }

  // Whatever the grid and the margins, a cart under a mast can tell its radios apart.
  claim if succeeds and result.settings is some(settings) {
    every a in 0..settings.size, b in 0..settings.size {
      if neighbors.share_a_mast(factory, result.estimator, a, b) {
        settings[a].identity != settings[b].identity
      }
    }
  }

  claim if succeeds {
    handovers.cover_routes(result.trips, factory, result.estimator)
      and every trip in result.trips { trip.misses_nothing(factory.signal.handover_margin_db) }
  }

  claim if succeeds and result.settings is some(settings) {
    routes_are_served(settings, result.trips)
  }

  claim if succeeds and result.settings is some(settings) {
    every trip in result.trips {
      no_cart_is_stranded(settings, trip, factory.signal.handover_margin_db)
    }
  }

  // Nor is one stranded that goes on through a door, onto another route or into its next lap.
  claim if succeeds { doors.are_followed(result.trips, factory) }
  claim if succeeds and result.settings is some(settings) {
    doors_are_served(settings, result.trips, factory.signal.handover_margin_db)
  }

  // A radio's settings list just the cells that were chosen: its own neighbors, once each.
  claim if succeeds and result.settings is some(settings) {
    has_lists(settings, result.lists) and are_of_neighbors(result.lists, result.neighbors)
  }

  // A radio knows the others only by their identities, so it must never see one twice.
  claim if succeeds and result.settings is some(settings) {
    every own in settings { is_unambiguous(own) }
  }

  // A list is over the limit only if routes need all of it, and under it only if it has every
  // neighbor that isn't in its own radio's leave_off.
  claim if succeeds and result.settings is some(settings) {
    every cell in 0..settings.size {
      size = settings[cell].neighbors.size
      size == result.lists[cell].size
        and (size <= factory.max_neighbors
          or every other in result.lists[cell] { is_needed(result.trips, cell, other) })
        and (size >= factory.max_neighbors or every other in result.neighbors.links[cell] {
          result.lists[cell].has(other) or factory.radios[cell].leave_off.has(other)
        })
    }
  }

  // A radio that's in another's leave_off is on that one's list only if a route needs it there.
  claim if succeeds {
    every cell, radio in factory.radios {
      every other in result.lists[cell] {
        if radio.leave_off.has(other) { is_needed(result.trips, cell, other) }
      }
    }
  }

  claim if succeeds { identical(result.in_service, in_service) }
  claim if succeeds and result.settings is some(settings) and in_service is some(earlier) {
    renumbers_none_needlessly(settings, earlier, factory, result.neighbors)
  }

  estimator = Estimator(factory)
  covered = coverage.estimate(factory, estimator)
  trips = handovers.drive_routes(factory, estimator)
  needed = neighbors.needed_handovers(trips)
  overlaps = neighbors.find_overlaps(factory, estimator, covered)
  hosts = neighbors.find_hosts(factory, estimator)
  graph = neighbors.find_neighbors(hosts, overlaps, needed)

  // These are quickest to prove here, before the rest of the plan is known.
  prove links_every_overlap(graph, factory, estimator, covered.grid)
  prove every a in 0..hosts.size, b in 0..hosts.size {
    if neighbors.share_a_mast(factory, estimator, a, b) {
      a != b
        and (graph.has(a, b)
          or (hosts[a] is some(host) and graph.has(host, a) and graph.has(host, b)))
    }
  }

  lists = List.filled_by(factory.radios.size, cell => {
    neighbors.neighbor_list(
      cell,
      graph,
      overlaps,
      needed,
      factory.max_neighbors,
      factory.radios[cell].leave_off,
    )
  })

  prove are_of_neighbors(lists, graph)
  prove every from in 0..lists.size, to: Cell {
    if is_needed(trips, from, to) { lists[from].has(to) }
  }

  // A neighbor that was left off a list can still be heard, so identities go by the whole graph.
  constraints = Constraints {
    rivals: graph.within_two_links(),
    installed: factory.radios.map(radio => radio.installed_identity),
    pool: factory.pool,
  }

  previous = factory.radios.map(radio => settings_for(in_service else [], radio.name)?.identity)
  assigned = search.reassign(constraints, factory.radios.map(radio => radio.at), previous)
  prove every cell in 0..factory.radios.size {
    every rival in assigned.constraints.rivals.links[cell] {
      graph.is_within_two_links(cell, rival)
    }
  }

  prove if in_service is some(earlier) {
    every cell, radio in factory.radios {
      previous[cell] == settings_for(earlier, radio.name)?.identity
    }
  }

  settings = all_settings(factory, assigned, lists)
  prove if settings is some(all) {
    every cell in 0..factory.radios.size { assigned.identities[cell] == all[cell].identity }
  }

  if settings is some(all) {
    proof serving_routes_strands_nobody(all, trips, factory)
  }

  Plan {
    estimator: proof_only(estimator),
    coverage: covered,
    trips,
    needed,
    neighbors: graph,
    settings,
    lists,
    assignment: assigned,
    in_service,
  }
}

spec fn links_every_overlap(
  graph: CellGraph,
  factory: Factory,
  estimator: Estimator,
  grid: Grid,
) -> Bool {
  opaque
  every row in 0..grid.rows, column in 0..grid.columns, a: Cell, b: Cell {
    if neighbors.overlap_in(factory, estimator, grid, column, row, a, b) { graph.has(a, b) }
  }
}

// Neighbors never share an identity, and neither do two neighbors of the same cell.
spec fn identities_differ(settings: [Settings], graph: CellGraph) -> Bool {
  every a in 0..settings.size, b in 0..settings.size {
    if graph.has(a, b)
        or (a != b
          and any middle in 0..settings.size { graph.has(middle, a) and graph.has(middle, b) }) {
      settings[a].identity != settings[b].identity
    }
  }
}

// Unless a radio is installed or has its old identity, that's outside the pool, or is held by a
// neighbor or a neighbor's neighbor.
spec fn renumbers_none_needlessly(
  settings: [Settings],
  in_service: [Settings],
  factory: Factory,
  graph: CellGraph,
) -> Bool {
  opaque
  settings.size == factory.radios.size and every cell, radio in factory.radios {
    if settings_for(in_service, radio.name) is some(earlier)
        and settings[cell].identity != earlier.identity {
      radio.installed_identity is not none
        or not factory.pool.has(earlier.identity)
        or any other in 0..settings.size {
          graph.is_within_two_links(cell, other) and settings[other].identity == earlier.identity
        }
    }
  }
}

// Each radio keeps its installed identity, or else has one from the pool.
spec fn identities_are_allowed(settings: [Settings], factory: Factory) -> Bool {
  every cell, radio in factory.radios {
    cell < settings.size and settings[cell].radio == radio.name and match radio.installed_identity {
      some(installed) => settings[cell].identity == installed
      none => factory.pool.has(settings[cell].identity)
    }
  }
}

spec fn has_lists(settings: [Settings], lists: [List<Cell>]) -> Bool {
  opaque
  every cell, own in settings {
    cell < lists.size
      and own.neighbors.size == lists[cell].size
      and every at, other in lists[cell] {
        other < settings.size
          and own.neighbors[at].radio == settings[other].radio
          and own.neighbors[at].identity == settings[other].identity
      }
  }
}

spec fn are_of_neighbors(lists: [List<Cell>], graph: CellGraph) -> Bool {
  opaque
  every cell, list in lists {
    list.all_distinct(other => other) and every other in list { graph.has(cell, other) }
  }
}

spec fn is_unambiguous(own: Settings) -> Bool {
  opaque
  own.neighbors.all_distinct(listed => listed.identity)
    and every listed in own.neighbors { listed.identity != own.identity }
}

// Wherever a cart hands over, the radio that it leaves lists the next, by that one's own identity.
spec fn routes_are_served(settings: [Settings], trips: [Trip]) -> Bool {
  every from in 0..settings.size, to in 0..settings.size {
    if is_needed(trips, from, to) { lists_as_neighbor(settings[from], settings[to]) }
  }
}

// The same from the cart's side: wherever it starts or joins, and on whichever cell, it never needs
// one that isn't listed.
spec fn no_cart_is_stranded(settings: [Settings], trip: Trip, margin_db: Loss) -> Bool {
  opaque
  every at in 1..trip.steps.size, first in 0..at, from in 0..settings.size, to in 0..settings.size, cells: List<Cell?> {
    if journey.is_drive(cells, first, trip.steps, margin_db)
        and cells[at - 1] == from
        and cells[at] == to
        and from != to {
      lists_as_neighbor(settings[from], settings[to])
    }
  }
}

spec fn doors_are_served(settings: [Settings], trips: [Trip], margin_db: Loss) -> Bool {
  opaque
  every from in trips, onto in trips, door: Point, made: Handover {
    if doors.is_made_at(door, made, from.arms, onto.arms, margin_db)
        and made.from < settings.size
        and made.to < settings.size {
      lists_as_neighbor(settings[made.from], settings[made.to])
    }
  }
}

proof fn serving_routes_strands_nobody(settings: [Settings], trips: [Trip], factory: Factory) {
  require routes_are_served(settings, trips), doors.are_followed(trips, factory)
  require every trip in trips { trip.misses_nothing(factory.signal.handover_margin_db) }
  claim every trip in trips {
    no_cart_is_stranded(settings, trip, factory.signal.handover_margin_db)
  }

  claim doors_are_served(settings, trips, factory.signal.handover_margin_db)
}

spec fn lists_as_neighbor(own: Settings, other: Settings) -> Bool {
  opaque
  any listed in own.neighbors {
    listed.radio == other.radio and listed.identity == other.identity
  }
}

fn all_settings(factory: Factory, assigned: Assignment, lists: [List<Cell>]) -> List<Settings>? {
  claim if result is some(settings) { has_lists(settings, lists) }
  claim if result is some(settings) {
    settings.size == factory.radios.size and every cell in 0..settings.size {
      settings[cell].neighbors.size == lists[cell].size
        and every other in lists[cell] { lists_as_neighbor(settings[cell], settings[other]) }
    }
  }

  if assigned.has_failure() { return none }
  identities = assigned.identities.map(identity => identity else panic("no cell is unassigned"))
  List.filled_by(factory.radios.size, cell => Settings {
    radio: factory.radios[cell].name,
    identity: identities[cell],
    power_dbm: factory.radios[cell].power_dbm,
    neighbors: lists[cell].map(other => Neighbor {
      radio: factory.radios[other].name,
      identity: identities[other],
    }),
  })
}
