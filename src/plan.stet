// Puts the steps together, from a factory's description to each radio's settings.
import json { Json }
import ./assignment { Assignment, Constraints }
import ./cell_graph { CellGraph }
import ./coverage { Coverage }
import ./factory { Cell, Factory, Identity, Level }
import ./handovers { Trip }
import ./neighbors { is_needed }
import ./plan_rules as rules
import ./search
import ./signal { Estimator }

// What a radio's file holds.
pub data Settings { radio: Text, identity: Identity, power_dbm: Level, neighbors: List<Neighbor> }
pub data Neighbor { radio: Text, identity: Identity }

pub Settings is Json

pub fn settings_for(all: [Settings], radio: Str) -> read Settings? {
  claim match result {
    some(found) => found.radio == radio and all.has(found)
    none => every settings in all { settings.radio != radio }
  }

  all.first_where(settings => settings.radio == radio)
}

pub data Plan {
  estimator: ProofOnly<Estimator>,
  coverage: Coverage,
  trips: List<Trip>,
  needed: Set<(Cell, Cell)>,
  neighbors: CellGraph,
  lists: List<List<Cell>>,
  assignment: Assignment,
  settings: List<Settings>?,    // none if any assignment failed
  in_service: List<Settings>?,  // what it was planned from, if anything
}

// The claims are README.md's proved rules, under its names and in its order, and plan_rules.stet
// spells each one out. The README's other rules are claimed on the code that they're about:
// - Lost contact, and the other problems: `problems.find_problems`
// - Being told, and the note on leaving off: `report.summary` and main.stet
// - Changes: `changes.between`
// - The plan in service, and which files are saved: main.stet
// - Reading: `factory_file.read_factory`
// - Your files: `output.save`
pub fn make_plan(factory: Factory, in_service: List<Settings>? = none) -> Plan {
  // The rules go by this factory's signals, and the plan says what it was planned from.
  claim if succeeds { identical(result.estimator, Estimator(factory)) }
  claim if succeeds { identical(result.in_service, in_service) }

  // Neighbors. The squares span the floor, and each reason to be neighbors makes a link.
  claim if succeeds { rules.floor_is_estimated(result, factory) }
  claim if succeeds { rules.neighbors_are_linked(result, factory) }

  // Identities. They differ where they have to, and each is installed or from the pool.
  claim if succeeds { rules.identities_differ(result, factory) }
  claim if succeeds { rules.radios_are_as_given(result, factory) }

  // Handovers, Junctions and Doors. The first claim says where carts are followed, the second that
  // what they meet there is found, and the third that the settings allow each handover.
  claim if succeeds {
    handovers.cover_routes(result.trips, factory, result.estimator)
  }

  claim if succeeds { rules.trips_miss_nothing(result.trips, factory) }
  claim if succeeds { rules.no_cart_is_stranded(result, factory) }

  // Lists. They have the right entries, a radio can tell those apart, and they're the right length.
  claim if succeeds { rules.lists_are_of_neighbors(result) }
  claim if succeeds { rules.lists_are_unambiguous(result) }
  claim if succeeds { rules.lists_fit_the_limit(result, factory) }

  // Leaving off. That a route's handover stays on the list is part of no_cart_is_stranded.
  claim if succeeds { rules.leave_off_is_obeyed(result, factory) }

  // Failed assignments. The assignment has every radio, and there are settings unless it failed.
  claim if succeeds { result.assignment.identities.size == factory.radios.size }
  claim if succeeds { (result.settings is none) == result.assignment.has_failure() }

  // Keeping identities. `search.reassign` claims that the old ones never make a search fail.
  claim if succeeds { rules.none_is_renumbered_needlessly(result, factory) }

  estimator = Estimator(factory)
  covered = coverage.estimate(factory, estimator)
  trips = handovers.drive_routes(factory, estimator)
  proof rules.events_have_every_handover(trips, factory)
  needed = neighbors.needed_handovers(trips)
  overlaps = neighbors.find_overlaps(factory, estimator, covered)
  hosts = neighbors.find_hosts(factory, estimator)
  graph = neighbors.find_neighbors(hosts, overlaps, needed)

  // These are quickest to prove here, before the rest of the plan is known.
  prove rules.links_every_overlap(graph, factory, estimator, covered.grid)
  prove every a in 0..hosts.size, b in 0..hosts.size {
    if neighbors.share_a_mast(factory, estimator, a, b) {
      a != b
        and (graph.has(a, b)
          or (hosts[a] is some(host) and graph.has(host, a) and graph.has(host, b)))
    }
  }

  lists = List.filled_by(factory.radios.size, cell => {
    neighbors.neighbor_list(
      cell,
      graph,
      overlaps,
      needed,
      factory.max_neighbors,
      factory.radios[cell].leave_off,
    )
  })

  prove rules.are_of_neighbors(lists, graph)
  prove every from in 0..lists.size, to: Cell {
    if is_needed(trips, from, to) { lists[from].has(to) }
  }

  // A neighbor that was left off a list can still be heard, so identities go by the whole graph.
  constraints = Constraints {
    rivals: graph.within_two_links(),
    installed: factory.radios.map(radio => radio.installed_identity),
    pool: factory.pool,
  }

  previous = factory.radios.map(radio => settings_for(in_service else [], radio.name)?.identity)
  assigned = search.reassign(constraints, factory.radios.map(radio => radio.at), previous)
  prove every cell in 0..factory.radios.size {
    every rival in assigned.constraints.rivals.links[cell] {
      graph.is_within_two_links(cell, rival)
    }
  }

  prove if in_service is some(earlier) {
    every cell, radio in factory.radios {
      previous[cell] == settings_for(earlier, radio.name)?.identity
    }
  }

  settings = all_settings(factory, assigned, lists)
  prove if settings is some(all) {
    every cell in 0..factory.radios.size { assigned.identities[cell] == all[cell].identity }
  }

  Plan {
    estimator: proof_only(estimator),
    coverage: covered,
    trips,
    needed,
    neighbors: graph,
    settings,
    lists,
    assignment: assigned,
    in_service,
  }
}

fn all_settings(factory: Factory, assigned: Assignment, lists: [List<Cell>]) -> List<Settings>? {
  claim if result is some(settings) { rules.has_lists(settings, lists) }
  claim if result is some(settings) {
    settings.size == factory.radios.size and every cell in 0..settings.size {
      settings[cell].neighbors.size == lists[cell].size
        and every other in lists[cell] { rules.lists_as_neighbor(settings[cell], settings[other]) }
    }
  }

  if assigned.has_failure() { return none }
  identities = assigned.identities.map(identity => identity else panic("no cell is unassigned"))
  List.filled_by(factory.radios.size, cell => Settings {
    radio: factory.radios[cell].name,
    identity: identities[cell],
    power_dbm: factory.radios[cell].power_dbm,
    neighbors: lists[cell].map(other => Neighbor {
      radio: factory.radios[other].name,
      identity: identities[other],
    }),
  })
}
