import ./samples { Sketch, at, hall, radio, route, row_of_cells, wall, with_room }

fn report_on(factory: Factory) -> Text {
  made = plan.make_plan(factory)
  full_report(factory, made, problems.find_problems(factory, made))
}

test "a report has the problems, the notes, the cells and the routes" {
  var factory = Factory { ..row_of_cells(3), max_neighbors: 0 }
  factory.radios[1].installed_identity = 77
  factory.radios.push(radio("Off", 1, 1, -100))
  factory.routes = [route("Aisle", [at(0, 2), at(40, 2)], is_one_way: true)]
  expect report_on(factory) == """
    Cell plan for Hall
    4 radios, 4 identities in use, 100.0% of the floor covered

    1 problem:
    - R0 lists 1 neighbor, all needed by routes, but the limit is 0.

    Notes:
    - R1 keeps its installed identity 77, which isn't in the pool.
    - Off covers no square of the floor.

    Cells (a route needs the neighbors that have a *):
    Radio  Identity      Floor  Neighbors
    R0     3             25.0%  R1*
    R1     77 installed  50.0%  none (left off: R0, R2)
    R2     2             25.0%  none (left off: R1)
    Off    1              0.0%  none

    Routes:
    - Aisle, forward, 40.0 m: R0 > R1

    """
}

test "a clash says how the two radios are related" {
  var factory = row_of_cells(3)
  for edit each in factory.radios { each.installed_identity = 1 }
  expect report_on(factory).contains("""
    3 problems:
    - R0 and R1 are both installed with identity 1, but they're neighbors.
    - R0 and R2 are both installed with identity 1, but they're both neighbors of R1.
    - R1 and R2 are both installed with identity 1, but they're neighbors.
    There are no settings, since an assignment failed.
    """)
}

test "a radio with no identity is told why" {
  var factory = Factory { ..row_of_cells(2), pool: [] }
  expect report_on(factory).contains("- R0 has no identity: the pool is empty.")
  factory.pool = [1]
  expect report_on(factory).contains(
    "- R1 has no identity: R1 and its neighbors need 2 from the pool, which has 1 for them."
  )
  factory.radios[1].installed_identity = 1
  expect report_on(factory)
    .contains("- R0 has no identity: installed radios near it have every identity in the pool.")
}

test "lost contact is given by distance and position" {
  var factory = hall(200, 4, [radio("A", 0, 1), radio("B", 20, 1)])
  factory.walls = [wall(at(10, 0), at(10, 4), 60)]
  factory.routes = [route("Aisle", [at(5, 1), at(200, 1)], is_one_way: true)]
  text = report_on(factory)
  expect text.contains(
    "- Aisle, forward: contact breaks at 5.0 m (10.0, 1.0), where A and B don't overlap."
  )
  expect text.contains(
    "- Aisle, forward: no contact from 116.0 m (121.0, 1.0) to 195.0 m (200.0, 1.0)."
  )
  expect text.contains("195.0 m: A > B > (no contact)")
}

test "the report names every radio that has no identity" (sketch: Sketch) {
  factory = sketch.factory()
  text = report_on(factory)
  for cell, identity in plan.make_plan(factory).assignment.identities {
    expect text.contains("- R{cell} has no identity") == (identity is none)
  }
}

test "notes on leave_off follow a radio's others, in the factory's order" {
  var factory = row_of_cells(3)
  factory.radios.push(radio("Off", 1, 1, -100))
  factory.routes = [route("Aisle", [at(0, 2), at(40, 2)], is_one_way: true)]
  factory.radios[0].leave_off = Set.of<Cell>([3, 1, 2])
  factory.radios[1].leave_off = Set.of<Cell>([0])  // No cart drives that way.
  factory.radios[3].leave_off = Set.of<Cell>([0])
  expect report_on(factory).contains("""
    No problems.

    Notes:
    - R0 can't leave off R1, since a route needs that handover.
    - R0 leaves off R2, which isn't its neighbor.
    - R0 leaves off Off, which isn't its neighbor.
    - Off covers no square of the floor.
    - Off leaves off R0, which isn't its neighbor.

    Cells (
    """)
}

test "a radio in leave_off is off the list just if no note says that it can't be" (
  sketch: Sketch,
  chosen: samples.LeaveOffs,
) {
  factory = samples.with_leave_offs(sketch.factory(), chosen)
  text = report_on(factory)
  for cell, list in plan.make_plan(factory).lists {
    for other in 0..factory.radios.size {
      expect text.contains("- R{cell} can't leave off R{other},")
        == (chosen[cell][other] and list.has(other))
    }
  }
}

test "the changes come after the problems and the notes, with a line for each radio" {
  var factory = Factory { ..row_of_cells(2), max_neighbors: 0 }
  factory.radios[1].installed_identity = 77
  factory.routes = [route("Aisle", [at(0, 2), at(40, 2)], is_one_way: true)]
  var in_service = plan.make_plan(factory).settings else panic("the pool is large enough")
  in_service[0].identity = 9
  in_service[0].power_dbm = -0.5
  in_service[0].neighbors = [plan.Neighbor { radio: "R\n- R1", identity: 77 }]
  made = plan.make_plan(factory, in_service)
  expect summary(factory, made, problems.find_problems(factory, made)).ends_with("""
    but the limit is 0.

    Notes:
    - R1 keeps its installed identity 77, which isn't in the pool.

    1 radio to change:
    - R0: identity 9 to 1, power -0.50 to 0.00 dBm, add R1 (77), drop R\u{fffd}- R1 (77)

    """)
}

// A radio as an engineer sees it, in the words of the summary.
data Loaded { identity: Text, power: Text, neighbors: Set<(Text, Text)> }

fn loaded(all: [plan.Settings]) -> Map<Text, Loaded> {
  Map.of(
    all,
    settings => (
      settings.radio,
      Loaded {
        identity: "{settings.identity}",
        power: "{settings.power_dbm}",
        neighbors: Set.of(settings.neighbors.map(listed => (listed.radio, "({listed.identity})"))),
      },
    ),
  )
}

// Each part has to start from what the radio has, and to change it.
fn Loaded.follow(edit self, part: Str) {
  match part.words().list() {
    ["identity", from, "to", to] => { expect replace(edit @identity, to) == from and from != to }
    ["power", from, "to", to, "dBm"] => { expect replace(edit @power, to) == from and from != to }
    ["add", name, identity] => { expect @neighbors.add((name, identity)) }
    ["drop", name, identity] => { expect @neighbors.swap_remove((name, identity)) }
    else => panic("an unknown part: {part}")
  }
}

test "following the summary's lines turns the old settings into the new ones" (
  earlier: Sketch,
  later: Sketch,
) {
  (first, second) = (with_room(earlier.factory()), with_room(later.factory()))
  in_service = plan.make_plan(first).settings else panic("the pool is large enough")
  made = plan.make_plan(second, in_service)
  wanted = loaded(made.settings else panic("the pool is large enough"))
  var radios = loaded(in_service)
  text = summary(second, made, problems.find_problems(second, made))
  for line in (text.cut_text(" to change:\n").1 else "").lines() {
    (name, some(action)) = line.trim_prefix("- ").cut_text(": ") else panic("a line has a name")
    if action == "removed" {
      expect radios.swap_remove(name) is not none
    } else if action.strip_prefix("new, with identity ") is some(identity) {
      expect not radios.has(name)
      radios[name] = Loaded { ..wanted.get(name) else panic("it has a file"), identity }
    } else {
      edit changed = radios.get(name) else panic("it's in service")
      for part in action.split_text(", ") { changed.follow(part) }
    }
  }

  expect radios == wanted
}

expect percent(9999, 10_000) == "99.9%"
expect tenths(-0.01) == "0.0"
