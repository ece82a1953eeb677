// Describes a plan in words.
import printf
import unicode
import ./changes { Change, Update }
import ./factory { Cell, Factory }
import ./geometry { Point }
import ./handovers { Spot, Trip }
import ./plan { Plan }
import ./problems { Problem }

const title_start = "Cell plan for "
const cells_heading = "\nCells (a route needs the neighbors that have a *):\n"

// Whether a file is one that `full_report` wrote.
pub fn is_report(contents: [u8]) -> Bool {
  contents.starts_with(title_start) and contents.contains(cells_heading)
}

// What matters most: whether the plan can be used, and if not, why.
pub fn summary(factory: Factory, made: Plan, found: [Problem]) -> Text {
  claim every problem in found { result.contains("- {describe(factory, made, problem)}\n") }

  // A radio in leave_off never stays on the list without a word.
  claim every cell, radio in factory.radios {
    every other in radio.leave_off {
      if is_listed(made, cell, other) {
        result.contains("- {describe_kept(factory, cell, other)}\n")
      }
    }
  }

  claim if made.in_service is some(in_service) and made.settings is some(planned) {
    result.ends_with(list_changes(changes.between(in_service, planned)))
  }

  served = made.coverage.squares_by_cell(factory.radios.size)
  in_use = Set.of(made.assignment.identities.filter_map(identity => identity))
  var text = "{title_start}{factory.name}\n"
  text.add(
    "{factory.radios.size.with_noun("radio")}, {in_use.size.with_noun("identity", "identities")} in use, "
  )
  text.add("{percent(served.sum(), made.coverage.floor_squares())} of the floor covered\n\n")
  text.add(if found.is_empty() { "No problems.\n" } else { "{found.size.with_noun("problem")}:\n" })
  for problem in found { text.add("- {describe(factory, made, problem)}\n") }
  if made.settings is none {
    text.add("There are no settings, since an assignment failed.\n")
  }

  text.add(list_notes(notes(factory, made, served)))
  if made.in_service is some(in_service) and made.settings is some(planned) {
    text.add(list_changes(changes.between(in_service, planned)))
  }

  text
}

spec fn is_listed(made: Plan, cell: Cell, other: Cell) -> Bool {
  cell < made.lists.size and made.lists[cell].has(other)
}

fn list_notes(remarks: [Text]) -> Text {
  claim every remark in remarks { result.contains("- {remark}\n") }

  if remarks.is_empty() { return "" }
  var text = "\nNotes:\n"
  for remark in remarks { text.add("- {remark}\n") }
  text
}

fn list_changes(all: [Change]) -> Text {
  claim every change in all {
    result.contains("- {printf.replace_control_chars(describe_change(change))}\n")
  }

  if all.is_empty() { return "\nNo changes.\n" }
  var text = "\n{all.size.with_noun("radio")} to change:\n"

  // The names in a file that was edited could have line breaks in them.
  for change in all {
    text.add("- {printf.replace_control_chars(describe_change(change))}\n")
  }

  text
}

fn describe_change(change: Change) -> Text {
  match change.action {
    :new(identity) => "{change.radio}: new, with identity {identity}"
    :update(update) => "{change.radio}: {describe_update(update)}"
    :removed => "{change.radio}: removed"
  }
}

fn describe_update(update: Update) -> Text {
  var parts = List<Text>()
  if update.identity is some((from, to)) { parts.push("identity {from} to {to}") }
  if update.power_dbm is some((from, to)) { parts.push("power {from} to {to} dBm") }
  for added in update.adds { parts.push("add {added.radio} ({added.identity})") }
  for dropped in update.drops { parts.push("drop {dropped.radio} ({dropped.identity})") }
  parts.join(", ")
}

pub fn full_report(factory: Factory, made: Plan, found: [Problem]) -> Text {
  claim result.starts_with(summary(factory, made, found))

  var text = summary(factory, made, found)
  text.add("{cells_heading}{cell_table(factory, made)}")
  if not made.trips.is_empty() { text.add("\nRoutes:\n") }
  for trip in made.trips {
    text.add("- {trip_name(trip)}, {tenths(trip.end.distance_m)} m: {cells_along(factory, trip)}\n")
  }

  text
}

pub fn describe(factory: Factory, made: Plan, problem: Problem) -> Text {
  match problem {
    :unassigned(cell) => "{factory.name_of(cell)} has no identity: {explain(factory, made, cell)}."
    :clash(first, second) => describe_clash(factory, made, first, second)
    :list_too_long(cell) => {
      count = made.lists[cell].size.with_noun("neighbor")
      "{factory.name_of(cell)} lists {count}, all needed by routes, but the limit is {factory.max_neighbors}."
    }
    :gap(trip, from, to) =>
      "{trip_name(made.trips[trip])}: no contact from {place(from)} to {place(to)}."
    :no_overlap(trip, spot, handover) => {
      (from, to) = (factory.name_of(handover.from), factory.name_of(handover.to))
      "{trip_name(made.trips[trip])}: contact breaks at {place(spot)}, where {from} and {to} don't overlap."
    }
  }
}

fn explain(factory: Factory, made: Plan, cell: Cell) -> Text {
  match problems.reason_for(made, cell) {
    :shut_out if factory.pool.is_empty() => "the pool is empty"
    :shut_out => "installed radios near it have every identity in the pool"
    :crowded(crowd) => {
      group = "{factory.name_of(crowd.center)} and its neighbors"
      "{group} need {crowd.needed} from the pool, which has {crowd.available} for them"
    }
    :not_found => "the search found no way to give it one, so try a larger pool"
  }
}

fn describe_clash(factory: Factory, made: Plan, first: Cell, second: Cell) -> Text {
  identity = factory.radios[first].installed_identity else panic("only installed identities clash")
  shared = made.neighbors.links[first].intersection(made.neighbors.links[second]).keys().sorted()
  relation = if made.neighbors.has(first, second) {
    "neighbors"
  } else {
    "both neighbors of {names(factory, shared)}"
  }

  "{factory.name_of(first)} and {factory.name_of(second)} are both installed with identity {identity}, but they're {relation}."
}

// What's odd, but may be meant.
fn notes(factory: Factory, made: Plan, served: [Int]) -> List<Text> {
  claim every cell, radio in factory.radios {
    every other in radio.leave_off {
      if is_listed(made, cell, other) { result.has(describe_kept(factory, cell, other)) }
    }
  }

  var remarks = List<Text>()
  for cell, radio in factory.radios {
    if radio.installed_identity is some(identity) and not factory.pool.has(identity) {
      remarks.push("{radio.name} keeps its installed identity {identity}, which isn't in the pool.")
    }

    if served[cell] == 0 { remarks.push("{radio.name} covers no square of the floor.") }
    remarks.append(leave_off_notes(factory, made, cell))
  }

  remarks
}

fn leave_off_notes(factory: Factory, made: Plan, cell: Cell) -> List<Text> {
  claim every other in factory.radios[cell].leave_off {
    if is_listed(made, cell, other) { result.has(describe_kept(factory, cell, other)) }
  }

  var remarks = List<Text>()
  for other in factory.radios[cell].leave_off.keys().sorted() {
    if made.lists[cell].has(other) {
      remarks.push(describe_kept(factory, cell, other))
    } else if not made.neighbors.has(cell, other) {
      remarks.push(
        "{factory.name_of(cell)} leaves off {factory.name_of(other)}, which isn't its neighbor."
      )
    }
  }

  remarks
}

fn describe_kept(factory: Factory, cell: Cell, other: Cell) -> Text {
  "{factory.name_of(cell)} can't leave off {factory.name_of(other)}, since a route needs that handover."
}

fn cell_table(factory: Factory, made: Plan) -> Text {
  served = made.coverage.squares_by_cell(factory.radios.size)
  floor_squares = made.coverage.floor_squares()
  var rows: List<List<Text>> = [["Radio", "Identity", "Floor", "Neighbors"]]
  for cell, radio in factory.radios {
    identity = made.assignment.identities[cell].map(number => "{number}") else "none"
    status = if radio.installed_identity is none { "" } else { " installed" }
    rows.push([
      radio.name,
      "{identity}{status}",
      percent(served[cell], floor_squares),
      describe_list(factory, made, cell),
    ])
  }

  unicode.format_table(rows, [:left, :left, :right, :left])
}

fn describe_list(factory: Factory, made: Plan, cell: Cell) -> Text {
  listed = made.lists[cell].map(
    other => "{factory.name_of(other)}{if made.needed.has((cell, other)) { "*" } else { "" }}"
  )
  left_off =
    made.neighbors.links[cell].keys().filter(other => not made.lists[cell].has(other)).sorted()
  text = if listed.is_empty() { "none" } else { listed.join(", ") }
  if left_off.is_empty() { text } else { "{text} (left off: {names(factory, left_off)})" }
}

fn cells_along(factory: Factory, trip: Trip) -> Text {
  trip.events
    .filter_map(event => match event.kind {
      :start(cell) | :contact_regained(cell) => "{factory.name_of(cell)}"
      :handover(handover) => "{factory.name_of(handover.to)}"
      :contact_lost => "(no contact)"
      :possible_handover(_) => none
    })
    .join(" > ")
}

fn names(factory: Factory, cells: [Cell]) -> Text {
  cells.map(cell => factory.name_of(cell)).join(", ")
}

pub fn trip_name(trip: Trip) -> Text { "{trip.route}, {trip.direction.label}" }

pub fn place(spot: Spot) -> Text { "{tenths(spot.distance_m)} m {position(spot.at)}" }

fn position(point: Point) -> Text {
  "({tenths(geometry.meters(point.x))}, {tenths(geometry.meters(point.y))})"
}

pub fn tenths(number: F64) -> Text { number.round_to(1).to_fixed(1) }

// This rounds down, so that 100.0% means all.
fn percent(part: Int, whole: Int) -> Text {
  per_mille = part * 1000 / whole
  "{per_mille / 10}.{per_mille % 10}%"
}
