// These tests run the real main on a simulated machine, and check what it prints and how it ends.
// Those in scenes/ do the same for one subject each.
import server/scenarios { CommandResult, read_file, run_command, write_file }
import ./scenes/factory_text { FactoryText, installed, radio, rectangle, route }
import ./scenes/results { settings_of, sheet_rows }

pub const workshop_bytes: [u8] = embed "../examples/workshop.json"

// The workshop is "in". In "renamed" a radio has another name, and in "tight" the pool is too
// small.
pub fn with_tool(scene: fn()) {
  workshop = workshop_bytes.utf8_lossy()
  scenarios.run(main, autostart: false, () => {
    write_file("in", workshop)
    write_file("renamed", workshop.replace("Mitt", "Center"))
    write_file("tight", workshop.replace("103", "101"))
    scene()
  })
}

// The same, with the workshop already planned into "out".
pub fn with_plan(scene: fn()) {
  with_tool(() => {
    expect run_command("in out").exit_code == 0
    scene()
  })
}

test "a sound plan is written, and ends with 0" with scenarios {
  with_tool(() => {
    expect run_command("in out") == CommandResult {
      stdout: "Cell plan for Workshop\n3 radios, 3 identities in use, 100.0% of the floor covered\n\nNo problems.\n",
    }

    expect settings_of("Väst")
      == `{"radio":"Väst","identity":101,"power_dbm":10.00,"neighbors":[{"radio":"Mitt","identity":100}]}`
    expect settings_of("Mitt")
      == `{"radio":"Mitt","identity":100,"power_dbm":10.00,"neighbors":[{"radio":"Väst","identity":101},{"radio":"Öst","identity":102}]}`
    expect read_file("out/report.txt") is some(text)
      and text.contains("Aisle, back, 110.0 m: Öst > Mitt > Väst")
    expect read_file("out/coverage.svg") is some(image) and image.contains(">Väst: 101<")
    expect sheet_rows().count(row => row.contains(",handover,")) == 4
  })
}

test "each kind of problem ends with 1, and only a failed assignment takes the settings away"
    with scenarios {
  (from, to, message, has_settings) = each(
    ("103", "101", "has no identity", false),
    (
      `[100, 15],`,
      `[100, 15], "installed_identity": 101,`,
      "Väst and Öst are both installed",
      false,
    ),
    (`"floor"`, `"max_neighbors": 1, "floor"`, "Mitt lists 2 neighbors", true),
    (`"floor"`, `"signal": {"usable_dbm": -65}, "floor"`, "Aisle, back: no contact from", true),
    (
      `[[80, 0], [80, 20]]`,
      `[[80, 0], [80, 30], [80, 0], [80, 30], [80, 0]]`,
      "Aisle, back: contact breaks at",
      true,
    ),
  )
  with_plan(() => {
    write_file("changed", workshop_bytes.utf8_lossy().replace(from, to))
    ran = run_command("changed out")
    expect ran.exit_code == 1 and ran.stdout.contains(message)
    expect read_file("out/report.txt") is some(text) and text.starts_with(ran.stdout)
    expect ["Väst", "Mitt", "Öst"].all(name => (settings_of(name) is not none) == has_settings)
  })
}

test "a gap in coverage is a problem, and the cells on either side may share an identity"
    with scenarios {
  with_tool(() => {
    ran = FactoryText {
      name: "Gap",
      floor: rectangle(400, 10),
      radios: [radio("A", "[20, 5]"), radio("B", "[380, 5]")],
      routes: [route("Aisle", "[20, 5], [380, 5]", is_one_way: true)],
      last_identity: 1,
      other_field: `"route_step_m": 1`,
    }.plan()

    expect ran == CommandResult {
      exit_code: 1,
      stdout: """
        Cell plan for Gap
        2 radios, 1 identity in use, 39.5% of the floor covered

        1 problem:
        - Aisle, forward: no contact from 59.0 m (79.0, 5.0) to 302.0 m (322.0, 5.0).

        """,
    }
  })
}

test "two radios on one mast clash, even if one of them covers nothing" with scenarios {
  with_tool(() => {
    ran = FactoryText {
      name: "Mast",
      floor: rectangle(60, 30),
      radios: [
        radio("Strong", "[30, 15]", installed(7)),
        radio("Weak", "[30, 15]", `-10, "installed_identity": 7`),
      ],
    }.plan()

    expect ran == CommandResult {
      exit_code: 1,
      stdout: """
        Cell plan for Mast
        2 radios, 1 identity in use, 100.0% of the floor covered

        1 problem:
        - Strong and Weak are both installed with identity 7, but they're neighbors.
        There are no settings, since an assignment failed.

        Notes:
        - Weak covers no square of the floor.

        """,
    }
  })
}

test "a file that's missing or wrong ends with 2, and a folder that can't be made with 3"
    with scenarios {
  with_tool(() => {
    expect run_command("x out")
      == CommandResult { exit_code: 2, stderr: "cellplan: x: no such file or folder\n" }
    write_file("empty", "\{}")
    expect run_command("empty out")
      == CommandResult { exit_code: 2, stderr: "cellplan: empty: line 1: \"name\": is needed\n" }
    expect run_command("in in") == CommandResult {
      exit_code: 3,
      stderr: "cellplan: can't write the plan: in: it isn't a folder\n",
    }
  })
}

test "a mistake in the input leaves the earlier plan alone" with scenarios {
  (from, to) =
    each(("installed_identity", "installed"), (`"floor"`, `"grid_step_m": 0.001, "floor"`))
  with_plan(() => {
    earlier = (read_file("out/report.txt"), settings_of("Mitt"))
    write_file("changed", workshop_bytes.utf8_lossy().replace("Mitt", "Center").replace(from, to))
    expect run_command("changed out").exit_code == 2
    expect (read_file("out/report.txt"), settings_of("Mitt")) == earlier
  })
}
