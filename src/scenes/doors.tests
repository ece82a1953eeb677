// Carts that go on through a door, onto another route or into their next lap.
import server/scenarios { CommandResult, read_file }
import ../main { with_tool }
import ./factory_text { FactoryText, WallText, leaving_off, radio, rectangle, route }
import ./results { listed_by, sheet_rows }

// A door across the hall has A to its west and B to its east.
fn door_hall(loss_db: Int, routes: [Text]) -> FactoryText {
  FactoryText {
    name: "Door",
    floor: rectangle(80, 20),
    wall: WallText { loss_db, points: "[40, 0], [40, 20]" },
    radios: [radio("A", "[20, 10]"), radio("B", "[60, 10]")],
    routes,
  }
}

const door_title =
  "Cell plan for Door\n2 radios, 2 identities in use, 100.0% of the floor covered\n\n"

const west_and_east: List<Text> = [
  route("West", "[5, 10], [40, 10]"),
  route("East", "[40, 10], [75, 10]"),
]

const loop_from_door: List<Text> = [
  route("Loop", "[40, 5], [70, 5], [70, 15], [10, 15], [10, 5], [40, 5]", is_one_way: true),
]

test "a cart that goes on through a door keeps its handover, on another route or its next lap"
    with scenarios {
  (routes, row) = each(
    (west_and_east, "East,forward,0.0,40.0,10.0,possible handover,A,B"),
    (loop_from_door, "Loop,forward,0.0,40.0,5.0,possible handover,A,B"),
  )
  with_tool(() => {
    var hall = door_hall(10, routes)
    hall.radios[0] = radio("A", "[20, 10]", leaving_off("B"))
    expect hall.plan() == CommandResult {
      stdout: "{door_title}No problems.\n\nNotes:\n- A can't leave off B, since a route needs that handover.\n",
    }

    expect listed_by("A") == "B" and sheet_rows().has(row)
  })
}

test "a list that has no room keeps it too" with scenarios {
  with_tool(() => {
    too_long = "lists 1 neighbor, all needed by routes, but the limit is 0."
    expect FactoryText { ..door_hall(4, west_and_east), other_field: `"max_neighbors": 0` }.plan()
      == CommandResult {
        exit_code: 1,
        stdout: "{door_title}2 problems:\n- A {too_long}\n- B {too_long}\n",
      }
  })
}

test "contact breaks where routes meet at a door that no signal passes" with scenarios {
  with_tool(() => {
    expect door_hall(26, west_and_east).plan() == CommandResult {
      exit_code: 1,
      stdout: """
        {door_title}2 problems:
        - West, back: contact breaks at 0.0 m (40.0, 10.0), where B and A don't overlap.
        - East, forward: contact breaks at 0.0 m (40.0, 10.0), where A and B don't overlap.

        """,
    }

    expect sheet_rows() == [
      "West,forward,0.0,5.0,10.0,start,,A",
      "West,back,0.0,40.0,10.0,start,,A",
      "West,back,0.0,40.0,10.0,possible handover without overlap,B,A",
      "East,forward,0.0,40.0,10.0,start,,B",
      "East,forward,0.0,40.0,10.0,possible handover without overlap,A,B",
      "East,back,0.0,75.0,10.0,start,,B",
    ]
    expect read_file("out/coverage.svg") is some(image)
      and image.contains("East, forward, 0.0 m (40.0, 10.0): no overlap")
  })
}

test "routes that meet at a wall and stay on one side don't pass through it" with scenarios {
  routes = [route("In", "[5, 5], [40, 10]"), route("Out", "[40, 10], [5, 15]")]
  with_tool(() => {
    expect FactoryText { ..door_hall(26, routes), other_field: `"max_neighbors": 0` }.plan()
      == CommandResult { stdout: "{door_title}No problems.\n" }
  })
}

test "a break that a route through the door has already isn't repeated for one that starts there"
    with scenarios {
  points = each("[5, 10], [75, 10]", "[5, 10], [40, 10], [75, 10]")
  (through, spur) = (route("Through", points), route("Spur", "[40, 10], [70, 15]"))
  with_tool(() => {
    alone = door_hall(26, [through]).plan()
    expect alone.stdout.count("contact breaks") == 2
    expect door_hall(26, [through, spur]).plan() == alone
  })
}

test "one-way routes break contact at a door only in the direction that they're driven"
    with scenarios {
  routes = [
    route("West", "[5, 10], [40, 10]", is_one_way: true),
    route("East", "[40, 10], [75, 10]", is_one_way: true),
  ]
  with_tool(() => {
    expect door_hall(26, routes).plan() == CommandResult {
      exit_code: 1,
      stdout: "{door_title}1 problem:\n- East, forward: contact breaks at 0.0 m (40.0, 10.0), where A and B don't overlap.\n",
    }
  })
}

test "a break at a door follows its trip's other problems, but is in its place in the spreadsheet"
    with scenarios {
  routes = [
    route("West", "[5, 10], [40, 10]", is_one_way: true),
    route("East", "[40, 10], [150, 10]", is_one_way: true),
  ]
  with_tool(() => {
    ran = FactoryText { ..door_hall(26, routes), floor: rectangle(150, 20) }.plan()
    expect ran.stdout.ends_with("""
      2 problems:
      - East, forward: no contact from 79.0 m (119.0, 10.0) to 110.0 m (150.0, 10.0).
      - East, forward: contact breaks at 0.0 m (40.0, 10.0), where A and B don't overlap.

      """)
    expect sheet_rows()[1..] == [
      "East,forward,0.0,40.0,10.0,start,,B",
      "East,forward,0.0,40.0,10.0,possible handover without overlap,A,B",
      "East,forward,79.0,119.0,10.0,contact lost,,",
    ]
  })
}
