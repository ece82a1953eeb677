// Routes and radios that touch a wall or the floor's edge, and the drawings that are refused.
import server/scenarios { CommandResult }
import ../main { with_plan, with_tool }
import ./factory_text { FactoryText, WallText, installed, line_of, radio, rectangle, route }
import ./results { expect_refusal }

// It has steel walls all round, and a radio in the middle.
fn shed(dock_route: Str) -> FactoryText {
  FactoryText {
    name: "Shed",
    floor: rectangle(60, 30),
    wall: WallText { loss_db: 40, points: "{rectangle(60, 30)}, [0, 0]" },
    radios: [radio("A", "[30, 15]")],
    routes: [route("Dock", dock_route)],
    last_identity: 1,
  }
}

test "a cart that drives up to a wall isn't taken to be behind it" with scenarios {
  dock = each("[0, 15]", "[60, 15]", "[30, 0]", "[30, 30]")
  points = each("[25, 10], {dock}", "{dock}, [25, 10]", "[25, 10], {dock}, [35, 20]")
  with_tool(() => {
    expect shed(points).plan() == CommandResult {
      stdout: "Cell plan for Shed\n1 radio, 1 identity in use, 100.0% of the floor covered\n\nNo problems.\n",
    }
  })
}

test "a leg that touches a cage's corner keeps contact, at any of the corners" with scenarios {
  (position, start, corner, end) = each(
    ("[10, 10]", "[14, 28]", "[20, 20]", "[26, 12]"),
    ("[39, 10]", "[36, 28]", "[30, 20]", "[24, 12]"),
    ("[39, 39]", "[36, 22]", "[30, 30]", "[24, 38]"),
    ("[10, 27]", "[26, 38]", "[20, 30]", "[14, 22]"),
  )
  points = each("{start}, {end}", "{start}, {corner}, {end}")
  with_tool(() => {
    ran = FactoryText {
      name: "Cage",
      floor: rectangle(40, 40),
      wall: WallText { loss_db: 30, points: "[20, 20], [30, 20], [30, 30], [20, 30], [20, 20]" },
      radios: [radio("A", position)],
      routes: [route("R", points)],
    }.plan()

    expect ran.exit_code == 0 and ran.stdout.ends_with("\n\nNo problems.\n")
    if position == "[10, 10]" { expect ran.stdout.contains(" 78.1% of the floor covered") }
  })
}

test "a wall takes its loss from a signal along the floor's north edge" with scenarios {
  with_tool(() => {
    ran = FactoryText {
      name: "Edge",
      floor: rectangle(80, 20),
      wall: WallText { loss_db: 30, points: "[40, 0], [40, 20]" },
      radios: [radio("A", "[35, 20]")],
      routes: [route("R", "[50, 20], [75, 20]")],
    }.plan()

    expect ran == CommandResult {
      exit_code: 1,
      stdout: """
        Cell plan for Edge
        1 radio, 1 identity in use, 50.0% of the floor covered

        2 problems:
        - R, forward: no contact from 0.0 m (50.0, 20.0) to 25.0 m (75.0, 20.0).
        - R, back: no contact from 0.0 m (75.0, 20.0) to 25.0 m (50.0, 20.0).

        """,
    }
  })
}

test "a route that ends on the east edge doesn't hear the radio behind a wall" with scenarios {
  with_tool(() => {
    ran = FactoryText {
      name: "Dock",
      floor: rectangle(20, 80),
      wall: WallText { loss_db: 30, points: "[0, 40], [20, 40]" },
      radios: [radio("A", "[20, 30]", installed(1)), radio("B", "[10, 75]", installed(1))],
      routes: [route("R", "[5, 48], [20, 48]")],
    }.plan()

    expect ran == CommandResult {
      stdout: "Cell plan for Dock\n2 radios, 1 identity in use, 100.0% of the floor covered\n\nNo problems.\n",
    }
  })
}

test "a floor with two corners swapped is refused" with scenarios {
  with_plan(() => {
    FactoryText {
      ..line_of(["10"]),
      floor: "[0, 0], [60, 30], [60, 0], [0, 30]",
      routes: [],
    }.write("f.json")

    expect_refusal("f.json out", "f.json: floor: the outline crosses itself")
  })
}

test "a leg that cuts across the outside of the floor is refused" with scenarios {
  with_plan(() => {
    FactoryText {
      ..line_of(["10"]),
      floor: "[0, 0], [60, 0], [60, 15], [30, 15], [30, 30], [0, 30]",
      routes: [route("Short cut", "[55, 10], [25, 28]")],
    }.write("f.json")

    expect_refusal(
      "f.json out",
      "f.json: route Short cut: the leg from points[0] to points[1] leaves the floor",
    )
  })
}

test "a route along a wall is refused, whichever way the wall faces" with scenarios {
  points = each("[60, 5], [60, 25]", "[0, 5], [0, 25]", "[5, 30], [55, 30]", "[55, 0], [5, 0]")
  with_plan(() => {
    shed(points).write("f.json")
    expect_refusal(
      "f.json out",
      "f.json: route Dock: the leg from points[0] to points[1] runs along a wall: move it to the side that the carts drive on",
    )
  })
}

test "a radio on a slanted wall is refused, whichever way its position was rounded" with scenarios {
  position = each("[41, 13.667]", "[40, 13.333]", "[39, 13]")
  with_tool(() => {
    FactoryText {
      name: "Slant",
      floor: rectangle(90, 30),
      wall: WallText { loss_db: 30, points: "[0, 0], [90, 30]" },
      radios: [radio("A", position)],
      routes: [route("R", "[30, 20], [50, 25]")],
    }.write("f.json")

    expect_refusal(
      "f.json out",
      "f.json: radio A is on a wall, or less than 1 cm from one: move it to the side that it's mounted on",
    )
  })
}

test "a radio that's 1 cm from a wall is accepted, and covers its own side" with scenarios {
  with_tool(() => {
    ran = FactoryText {
      name: "Mount",
      floor: rectangle(80, 20),
      wall: WallText { loss_db: 60, points: "[40, 0], [40, 20]" },
      radios: [radio("A", "[39.99, 10]")],
      routes: [route("R", "[10, 10], [30, 10]")],
    }.plan()

    expect ran == CommandResult {
      stdout: "Cell plan for Mount\n1 radio, 1 identity in use, 50.0% of the floor covered\n\nNo problems.\n",
    }
  })
}
