// These tests run the real main on a simulated machine.
import json
import ./factory { Identity }
import ./scenes/factory_text {
  FactoryText, WallText, aisle_to, installed, leaving_off, line_of, radio, rectangle, route,
}
import server/scenarios {
  CommandResult, check_all_or_nothing, check_concurrent, main_host, read_file, run_command,
  write_file,
}

const workshop_bytes: [u8] = embed "../examples/workshop.json"

// The workshop is "in". In "renamed" a radio has another name, and in "tight" the pool is too
// small.
fn with_tool(scene: fn()) {
  workshop = workshop_bytes.utf8_lossy()
  scenarios.run(main, autostart: false, () => {
    write_file("in", workshop)
    write_file("renamed", workshop.replace("Mitt", "Center"))
    write_file("tight", workshop.replace("103", "101"))
    scene()
  })
}

// The same, with the workshop already planned into "out".
fn with_plan(scene: fn()) {
  with_tool(() => {
    expect run_command("in out").exit_code == 0
    scene()
  })
}

fn settings_of(name: Str) -> Text? {
  read_file("out/radios/{name}.json").map(text => text.replace(" ", "").replace("\n", ""))
}

test "a sound plan is written, and ends with 0" with scenarios {
  with_tool(() => {
    expect run_command("in out") == CommandResult {
      stdout: "Cell plan for Workshop\n3 radios, 3 identities in use, 100.0% of the floor covered\n\nNo problems.\n",
    }

    expect settings_of("Väst")
      == `{"radio":"Väst","identity":101,"power_dbm":10.00,"neighbors":[{"radio":"Mitt","identity":100}]}`
    expect settings_of("Mitt")
      == `{"radio":"Mitt","identity":100,"power_dbm":10.00,"neighbors":[{"radio":"Väst","identity":101},{"radio":"Öst","identity":102}]}`
    expect read_file("out/report.txt") is some(text)
      and text.contains("Aisle, back, 110.0 m: Öst > Mitt > Väst")
    expect read_file("out/coverage.svg") is some(image) and image.contains(">Väst: 101<")
    expect sheet_rows().count(row => row.contains(",handover,")) == 4
  })
}

test "no settings are left over from an earlier plan" with scenarios {
  with_plan(() => {
    expect run_command("renamed out").exit_code == 0
    expect settings_of("Mitt") is none and settings_of("Center") is not none

    failed = run_command("tight out")
    expect failed.exit_code == 1 and failed.stdout.contains("has no identity")
    expect ["Väst", "Center", "Mitt", "Öst"].all(name => settings_of(name) is none)
    expect read_file("out/report.txt") is some(text) and text.starts_with(failed.stdout)
    expect run_command("in out").exit_code == 0
  })
}

test "each kind of problem ends with 1, and only a failed assignment takes the settings away"
    with scenarios {
  (from, to, message, has_settings) = each(
    ("103", "101", "has no identity", false),
    (
      `[100, 15],`,
      `[100, 15], "installed_identity": 101,`,
      "Väst and Öst are both installed",
      false,
    ),
    (`"floor"`, `"max_neighbors": 1, "floor"`, "Mitt lists 2 neighbors", true),
    (`"floor"`, `"signal": {"usable_dbm": -65}, "floor"`, "Aisle, back: no contact from", true),
    (
      `[[80, 0], [80, 20]]`,
      `[[80, 0], [80, 30], [80, 0], [80, 30], [80, 0]]`,
      "Aisle, back: contact breaks at",
      true,
    ),
  )
  with_plan(() => {
    write_file("changed", workshop_bytes.utf8_lossy().replace(from, to))
    ran = run_command("changed out")
    expect ran.exit_code == 1 and ran.stdout.contains(message)
    expect read_file("out/report.txt") is some(text) and text.starts_with(ran.stdout)
    expect ["Väst", "Mitt", "Öst"].all(name => (settings_of(name) is not none) == has_settings)
  })
}

// It has steel walls all round, and a radio in the middle.
fn shed(dock_route: Str) -> FactoryText {
  FactoryText {
    name: "Shed",
    floor: rectangle(60, 30),
    wall: WallText { loss_db: 40, points: "{rectangle(60, 30)}, [0, 0]" },
    radios: [radio("A", "[30, 15]")],
    routes: [route("Dock", dock_route)],
    last_identity: 1,
  }
}

test "a cart that drives up to a wall isn't taken to be behind it" with scenarios {
  dock = each("[0, 15]", "[60, 15]", "[30, 0]", "[30, 30]")
  points = each("[25, 10], {dock}", "{dock}, [25, 10]", "[25, 10], {dock}, [35, 20]")
  with_tool(() => {
    expect shed(points).plan() == CommandResult {
      stdout: "Cell plan for Shed\n1 radio, 1 identity in use, 100.0% of the floor covered\n\nNo problems.\n",
    }
  })
}

// Spur comes south on cell C, and ends near Main, which runs between A and B. Lists hold one cell.
fn plan_junction(main_is_one_way: Bool, spur_end: Str) -> CommandResult {
  FactoryText {
    name: "Junction",
    floor: rectangle(100, 60),
    radios: [
      radio("A", "[20, 20]", "15"),
      radio("B", "[80, 20]", "15"),
      radio("C", "[50, 50]", "15"),
    ],
    routes: [
      route("Main", "[5, 20], [95, 20]", main_is_one_way),
      route("Spur", "[50, 55], [50, {spur_end}]", is_one_way: true),
    ],
    last_identity: 3,
    other_field: `"max_neighbors": 1`,
  }.plan()
}

const junction_title =
  "Cell plan for Junction\n3 radios, 3 identities in use, 100.0% of the floor covered\n\n"

test "a cart that turns onto a route partway keeps its handover" with scenarios {
  with_tool(() => {
    expect plan_junction(true, "20") == CommandResult { stdout: "{junction_title}No problems.\n" }
    expect settings_of("C")
      == `{"radio":"C","identity":3,"power_dbm":15.00,"neighbors":[{"radio":"B","identity":2}]}`
    expect sheet_rows() == [
      "Main,forward,0.0,5.0,20.0,start,,A",
      "Main,forward,49.1,54.1,20.0,handover,A,B",
      "Main,forward,51.7,56.7,20.0,possible handover,C,B",
      "Spur,forward,0.0,50.0,55.0,start,,C",
    ]
    expect read_file("out/report.txt") is some(text)
      and text.ends_with("- Main, forward, 90.0 m: A > B\n- Spur, forward, 35.0 m: C\n")
  })
}

test "it may turn either way, where one route ends on the other or crosses it" with scenarios {
  spur_end = each("20", "15", "20.5")
  with_tool(() => {
    expect plan_junction(false, spur_end) == CommandResult {
      exit_code: 1,
      stdout: "{junction_title}1 problem:\n- C lists 2 neighbors, all needed by routes, but the limit is 1.\n",
    }
  })
}

test "no cart turns from a route that stops over half a meter short" with scenarios {
  spur_end = each("20.6", "20.501")
  with_tool(() => {
    expect plan_junction(false, spur_end)
      == CommandResult { stdout: "{junction_title}No problems.\n" }
    expect sheet_rows() == [
      "Main,forward,0.0,5.0,20.0,start,,A",
      "Main,forward,49.1,54.1,20.0,handover,A,B",
      "Main,back,0.0,95.0,20.0,start,,B",
      "Main,back,49.1,45.9,20.0,handover,B,A",
      "Spur,forward,0.0,50.0,55.0,start,,C",
    ]
  })
}

test "a mistake in the input leaves the earlier plan alone" with scenarios {
  (from, to) =
    each(("installed_identity", "installed"), (`"floor"`, `"grid_step_m": 0.001, "floor"`))
  with_plan(() => {
    earlier = (read_file("out/report.txt"), settings_of("Mitt"))
    write_file("changed", workshop_bytes.utf8_lossy().replace("Mitt", "Center").replace(from, to))
    expect run_command("changed out").exit_code == 2
    expect (read_file("out/report.txt"), settings_of("Mitt")) == earlier
  })
}

test "a floor with two corners swapped is refused" with scenarios {
  with_plan(() => {
    FactoryText {
      ..line_of(["10"]),
      floor: "[0, 0], [60, 30], [60, 0], [0, 30]",
      routes: [],
    }.write("f.json")

    expect_refusal("f.json out", "f.json: floor: the outline crosses itself")
  })
}

test "a leg that cuts across the outside of the floor is refused" with scenarios {
  with_plan(() => {
    FactoryText {
      ..line_of(["10"]),
      floor: "[0, 0], [60, 0], [60, 15], [30, 15], [30, 30], [0, 30]",
      routes: [route("Short cut", "[55, 10], [25, 28]")],
    }.write("f.json")

    expect_refusal(
      "f.json out",
      "f.json: route Short cut: the leg from points[0] to points[1] leaves the floor",
    )
  })
}

test "a route along a wall is refused, whichever way the wall faces" with scenarios {
  points = each("[60, 5], [60, 25]", "[0, 5], [0, 25]", "[5, 30], [55, 30]", "[55, 0], [5, 0]")
  with_plan(() => {
    shed(points).write("f.json")
    expect_refusal(
      "f.json out",
      "f.json: route Dock: the leg from points[0] to points[1] runs along a wall: move it to the side that the carts drive on",
    )
  })
}

test "a folder with a file of the user's isn't replaced" with scenarios {
  name = each(
    "notes.txt",
    ".notes",
    "report.txt",
    "coverage.svg",
    "handovers.csv",
    "radios/mine.json",
    "radios/Mitt.json",
  )
  has_plan = each(true, false)
  with_tool(() => {
    if has_plan { expect run_command("in out").exit_code == 0 }
    write_file("out/{name}", "mine")
    expect run_command("in out") == CommandResult {
      exit_code: 2,
      stderr: "cellplan: out wasn't replaced, since {name} in it isn't part of a plan\n",
    }

    expect read_file("out/{name}") == "mine"
  })
}

test "nor is one with no report, and the refusal says so" with scenarios {
  with_tool(() => {
    sheet = "\u{feff}route,direction,distance_m,x_m,y_m,event,from,to\r\nAisle,forward,0.0,5.0,25.0,start,,Väst\r\n"
    write_file("plan/handovers.csv", sheet)
    expect run_command("in plan") == CommandResult {
      exit_code: 2,
      stderr: "cellplan: plan wasn't replaced, since it has no report.txt\n",
    }

    expect read_file("plan/handovers.csv") == sheet
  })
}

test "nor is one whose file only begins as a plan's would" with scenarios {
  (name, contents) = each(
    ("report.txt", "Cell plan for the new hall\nAsk Åsa about the racking.\n"),
    ("coverage.svg", `<svg xmlns="http://www.w3.org/2000/svg" width="9" height="9"></svg>`),
    ("handovers.csv", "\u{feff}route,direction,measured\r\n"),
  )
  with_plan(() => {
    write_file("out/{name}", contents)
    expect run_command("in out").exit_code == 2
    expect read_file("out/{name}") == contents
  })
}

test "nor is one where I've kept a copy of a radio's settings" with scenarios {
  name = each("radios/Mitt before.json", "radios/old/Mitt.json", "old/Mitt.json")
  with_plan(() => {
    kept = read_file("out/radios/Mitt.json") else panic("the plan has settings")
    write_file("out/{name}", kept)
    expect run_command("in out").exit_code == 2
    expect read_file("out/{name}") == kept
  })
}

test "whatever is left of a plan, a refusal names a file of mine, or else the missing report"
    with scenarios {
  kept = ["report.txt", "coverage.svg", "handovers.csv", "radios/Mitt.json"].filter(
    _ => each(true, false)
  )
  mine = each<Text?>(none, "about.txt", "notes.txt", "radios/mine.json", "sketch.txt")
  with_tool(() => {
    expect run_command("in whole").exit_code == 0
    for name in kept {
      write_file("out/{name}", read_file("whole/{name}") else panic("a plan has that file"))
    }

    if mine is some(name) { write_file("out/{name}", "mine") }
    reason = match mine {
      some(name) => "{name} in it isn't part of a plan"
      none if kept.is_empty() or kept.has("report.txt") => {
        expect run_command("in out").exit_code == 0
        return
      }
      none => "it has no report.txt"
    }

    expect run_command("in out")
      == CommandResult { exit_code: 2, stderr: "cellplan: out wasn't replaced, since {reason}\n" }
    expect kept.all(name => read_file("out/{name}") == read_file("whole/{name}"))
  })
}

test "a plan's own files are recognized, whatever the names in it" with scenarios {
  name = each(`=A,\"B\"`, "<A&B>", "A.json", " å ", "x".repeat(200))
  with_tool(() => {
    write_file(
      "odd",
      workshop_bytes.utf8_lossy()
        .replace("Mitt", name)
        .replace("Workshop", name)
        .replace("Aisle", name),
    )
    expect run_command("odd out").exit_code == 0
    expect run_command("in out").exit_code == 0
  })
}

test "a file that's missing or wrong ends with 2, and a folder that can't be made with 3"
    with scenarios {
  with_tool(() => {
    expect run_command("x out")
      == CommandResult { exit_code: 2, stderr: "cellplan: x: no such file or folder\n" }
    write_file("empty", "\{}")
    expect run_command("empty out")
      == CommandResult { exit_code: 2, stderr: "cellplan: empty: line 1: \"name\": is needed\n" }
    expect run_command("in in") == CommandResult {
      exit_code: 3,
      stderr: "cellplan: can't write the plan: in: it isn't a folder\n",
    }
  })
}

fn write_old(name: Str, identity: Int, neighbors: [(Text, Int)]) {
  listed = neighbors.map(((other, number)) => "\{\"radio\": \"{other}\", \"identity\": {number}}")
  write_file(
    "old/radios/{name}.json",
    "\{\"radio\": \"{name}\", \"identity\": {identity}, \"power_dbm\": 10, \"neighbors\": [{listed.join(", ")}]}",
  )
}

// A line of three is in service in "old", and "line" has a fourth radio.
fn with_three_in_service(scene: fn()) {
  with_tool(() => {
    write_old("A", 3, [("B", 1)])
    write_old("B", 1, [("C", 2), ("A", 3)])
    write_old("C", 2, [("B", 1)])
    line_of(["10", "10", "10", "10"]).write("line")
    scene()
  })
}

// The identities in the files of the radios with these one-letter names.
fn identities_of(names: Str) -> List<Identity?> {
  names.char_list().map(name => {
    contents = try read_file("out/radios/{name}.json")
    json.decode<Settings>(contents).identity
  })
}

fn all_files() -> Map<Text, List<u8>> { main_host().edit_disk(disk => disk.files) }

// The command ends with 2 and this message, and writes nothing.
fn expect_refusal(command: Str, message: Str) {
  earlier = all_files()
  expect run_command(command) == CommandResult { exit_code: 2, stderr: "cellplan: {message}\n" }
  expect all_files() == earlier
}

test "the radios in service keep their identities, and only radios/ counts" with scenarios {
  with_three_in_service(() => {
    write_file("old/report.txt", "mine")
    write_file("old/drafts/D.json", "mine")
    earlier = all_files()
    expect run_command("line out --from old").exit_code == 0
    expect identities_of("ABCD") == [3, 1, 2, 3]
    expect earlier.all((name, contents) => all_files().get(name) == contents)
  })
}

// Plans "line" from "old". It has no problems, and the summary ends with these lines.
fn expect_changes(radio_count: Size, lines: [Text]) {
  title =
    "Cell plan for Line\n{radio_count} radios, 3 identities in use, 100.0% of the floor covered"
  summary = "{title}\n\nNo problems.\n\n{lines.join("\n")}\n"
  expect run_command("line out --from old") == CommandResult { stdout: summary }
  expect read_file("out/report.txt") is some(text) and text.starts_with("{summary}\nCells (")
}

test "the same factory has no changes, and still gets every radio's file" with scenarios {
  with_three_in_service(() => {
    FactoryText { ..line_of(["10", "10", "10"]), last_identity: 6 }.write("line")
    expect_changes(3, ["No changes."])
    expect identities_of("ABC") == [3, 1, 2]
  })
}

test "a new radio changes only its neighbor's list" with scenarios {
  with_three_in_service(() => {
    expect_changes(4, ["2 radios to change:", "- C: add D (3)", "- D: new, with identity 3"])
  })
}

test "a neighbor that's renumbered is both added and dropped" with scenarios {
  with_three_in_service(() => {
    line_of(["10", "10", `10.5, "installed_identity": 3`]).write("line")
    expect_changes(3, [
      "3 radios to change:",
      "- A: identity 3 to 2",
      "- B: add A (2), add C (3), drop A (3), drop C (2)",
      "- C: identity 2 to 3, power 10.00 to 10.50 dBm",
    ])
  })
}

test "radios that can't keep their identities are renumbered, and one that's gone is removed"
    with scenarios {
  with_tool(() => {
    write_old("A", 1, [])
    write_old("C", 1, [("D", 9)])
    write_old("D", 9, [("C", 1), ("E", 2)])
    write_old("E", 2, [("D", 9)])
    line_of(["10", installed(2), "10", "10"]).write("line")
    expect_changes(4, [
      "5 radios to change:",
      "- A: add B (2)",
      "- B: new, with identity 2",
      "- C: identity 1 to 3, add B (2), add D (1), drop D (9)",
      "- D: identity 9 to 1, add C (3), drop C (1), drop E (2)",
      "- E: removed",
    ])
  })
}

test "a kept radio is renumbered if nothing else makes room" with scenarios {
  with_tool(() => {
    write_old("A", 1, [("B", 2)])
    write_old("B", 2, [("A", 1)])
    write_old("D", 1, [("E", 3)])
    write_old("E", 3, [("D", 1)])
    line_of(["10", installed(2), "10", "10", "10"]).write("line")
    expect_changes(5, [
      "4 radios to change:",
      "- B: add C (3)",
      "- C: new, with identity 3",
      "- D: add C (3), add E (2), drop E (3)",
      "- E: identity 3 to 2",
    ])
    expect identities_of("ABCDE") == [1, 2, 3, 1, 2]
  })
}

test "no changes are listed if an assignment fails" with scenarios {
  with_three_in_service(() => {
    line_of([installed(3), "10", installed(3)]).write("line")
    expect run_command("line out --from old") == CommandResult {
      exit_code: 1,
      stdout: """
        Cell plan for Line
        3 radios, 2 identities in use, 100.0% of the floor covered

        1 problem:
        - A and C are both installed with identity 3, but they're both neighbors of B.
        There are no settings, since an assignment failed.

        """,
    }
  })
}

test "a folder with no settings can't be planned from" with scenarios {
  from = each("missing", "./missing/deeper/", "line", "bare", "hollow", "flat", "old/radios")
  with_three_in_service(() => {
    write_file("bare/report.txt", "")
    write_file("flat/radios", "")
    main_host().edit_disk(disk => { disk.folders["hollow/radios"] = true })
    expect_refusal("line out --from {from}", "{from} has no settings")
  })
}

test "nor can one with anything else among its settings" with scenarios {
  sound = `{"radio": "B", "identity": 1, "power_dbm": 10, "neighbors": []}`
  (name, contents): (Text, Text) = each(
    ("B.json", sound[..30]),
    ("B.json", ""),
    ("B.json", sound.replace("\"B\"", "\"b\"")),
    ("B.json", sound.replace(": 1,", ": 65536,")),
    ("B.json", sound.replace(`, "neighbors": []`, "")),
    ("B.json", sound.replace("[]", `[], "tilt": 3`)),
    ("B before.json", sound),
    ("B", sound),
    (".notes", "mine"),
    ("D.json/B.json", sound),
  )
  with_three_in_service(() => {
    write_file("old/radios/{name}", contents)
    expect_refusal(
      "line out --from ./old/",
      "./old/radios/{name.cut('/').0} isn't the settings of the radio that it's named for",
    )
  })
}

test "the plan in service can't be written over or into, however it's spelled" with scenarios {
  from = each("old", "./old/", "old/radios/..")
  with_three_in_service(() => {
    for folder in ["old", "old/", "old/next", "old/a/b", "old/radios", "/here/old", "."] {
      expect_refusal("line {folder} --from {from}", "{folder} would change the plan in service")
    }

    for folder in ["missing/../old", "old/missing/../next", "old/radios/A.json/next"] {
      expect_refusal("line {folder} --from {from}", "{folder} would change the plan in service")
    }

    expect run_command("line older --from {from}").exit_code == 0
    expect run_command("line old/../next --from {from}").exit_code == 0
  })
}

test "a plan in service that another run replaces is read whole, or not at all" with scenarios {
  with_tool(() => {
    expect run_command("in old").exit_code == 0
    check_concurrent("in out --from old", "renamed old", busy: ["while it was being read"])
    check_concurrent("in old", "in out --from old", busy: ["while it was being read"])
  })
}

test "whatever fails, the folder has the old plan or the new one" with scenarios {
  with_plan(() => { check_all_or_nothing("renamed out") })
}

test "two runs at once act as if one ran after the other" with scenarios {
  with_tool(() => check_concurrent("in out", "renamed out", busy: ["busy"]))
}

test "the first name in a leave_off that isn't another radio's is refused" with scenarios {
  with_tool(() => {
    line_of([leaving_off("CbX"), "10", leaving_off("C")]).write("line")
    expect_refusal("line out", `line: radio A: leave_off has "b", which isn't another radio`)
    line_of(["10", "10", leaving_off("C")]).write("line")
    expect_refusal("line out", `line: radio C: leave_off has "C", which isn't another radio`)
  })
}

// The names on the list in a radio's file, one after another.
fn listed_by(name: Str) -> Text {
  contents = read_file("out/radios/{name}.json") else panic("the plan has settings")
  json.decode<Settings>(contents).neighbors.map(listed => listed.radio).join("")
}

fn expect_row(name: Str, end: Str) {
  text = read_file("out/report.txt") else panic("the plan has a report")
  expect text.lines().any(line => line.starts_with("{name}  ") and line.ends_with("  {end}"))
}

test "a neighbor is left off even when there's room, and only one way" with scenarios {
  with_three_in_service(() => {
    line_of(["10", leaving_off("C"), "10"], routes: []).write("line")
    expect_changes(3, ["1 radio to change:", "- B: drop C (2)"])
    expect listed_by("B") == "A" and listed_by("C") == "B"
    expect_row("B", "A (left off: C)")
  })
}

test "a place that's freed goes to the next neighbor" with scenarios {
  with_three_in_service(() => {
    write_old("B", 1, [("A", 3)])
    FactoryText {
      ..line_of(["10", leaving_off("AA"), "10"]),
      routes: [],
      other_field: `"max_neighbors": 1`,
    }.write("line")

    expect_changes(3, ["1 radio to change:", "- B: add C (2), drop A (3)"])
  })
}

test "the report shows those that were left off along with those that didn't fit" with scenarios {
  with_tool(() => {
    FactoryText {
      ..line_of(["10", leaving_off("C"), "10"]),
      routes: [],
      other_field: `"max_neighbors": 0`,
    }.write("line")

    expect run_command("line out").exit_code == 0
    expect_row("B", "none (left off: A, C)")
  })
}

test "an empty leave_off leaves nothing off, and a list may end up empty" with scenarios {
  with_three_in_service(() => {
    write_old("B", 1, [("A", 3)])
    line_of(["10", leaving_off(""), leaving_off("B")], routes: []).write("line")
    expect_changes(3, ["2 radios to change:", "- B: add C (2)", "- C: drop B (1)"])
  })
}

test "a new radio that's left off, where no route goes, changes no list" with scenarios {
  with_three_in_service(() => {
    line_of(["10", "10", leaving_off("D"), "10"], routes: [aisle_to(65)]).write("line")
    expect_changes(4, ["1 radio to change:", "- D: new, with identity 3"])
  })
}

test "a neighbor that's left off still can't share an identity with the radio's others"
    with scenarios {
  with_tool(() => {
    FactoryText {
      ..line_of([leaving_off("B"), leaving_off("AC"), leaving_off("B")]),
      last_identity: 2,
      routes: [],
    }.write("line")

    ran = run_command("line out")
    expect ran.exit_code == 1 and ran.stdout.contains("has no identity")
  })
}

test "a neighbor that a route needs stays on the list, and a note says so" with scenarios {
  with_tool(() => {
    line_of(["10", leaving_off("AC"), "10"], routes: [aisle_to(65)]).write("line")
    expect run_command("line out") == CommandResult {
      stdout: """
        Cell plan for Line
        3 radios, 3 identities in use, 100.0% of the floor covered

        No problems.

        Notes:
        - B can't leave off A, since a route needs that handover.

        """,
    }

    expect listed_by("B") == "A"
    expect_row("B", "A* (left off: C)")
  })
}

test "a radio that's left off but isn't a neighbor gets a note" with scenarios {
  with_tool(() => {
    first = "{leaving_off("DCD")}, \"installed_identity\": 9"
    line_of([first, installed(8), "10", leaving_off("A")], routes: []).write("line")
    expect run_command("line out") == CommandResult {
      stdout: """
        Cell plan for Line
        4 radios, 4 identities in use, 100.0% of the floor covered

        No problems.

        Notes:
        - A keeps its installed identity 9, which isn't in the pool.
        - A leaves off C, which isn't its neighbor.
        - A leaves off D, which isn't its neighbor.
        - B keeps its installed identity 8, which isn't in the pool.
        - D leaves off A, which isn't its neighbor.

        """,
    }

    expect_row("A", "B")
  })
}

test "a radio on a slanted wall is refused, whichever way its position was rounded" with scenarios {
  position = each("[41, 13.667]", "[40, 13.333]", "[39, 13]")
  with_tool(() => {
    FactoryText {
      name: "Slant",
      floor: rectangle(90, 30),
      wall: WallText { loss_db: 30, points: "[0, 0], [90, 30]" },
      radios: [radio("A", position)],
      routes: [route("R", "[30, 20], [50, 25]")],
    }.write("f.json")

    expect_refusal(
      "f.json out",
      "f.json: radio A is on a wall, or less than 1 cm from one: move it to the side that it's mounted on",
    )
  })
}

test "a wall takes its loss from a signal along the floor's north edge" with scenarios {
  with_tool(() => {
    ran = FactoryText {
      name: "Edge",
      floor: rectangle(80, 20),
      wall: WallText { loss_db: 30, points: "[40, 0], [40, 20]" },
      radios: [radio("A", "[35, 20]")],
      routes: [route("R", "[50, 20], [75, 20]")],
    }.plan()

    expect ran == CommandResult {
      exit_code: 1,
      stdout: """
        Cell plan for Edge
        1 radio, 1 identity in use, 50.0% of the floor covered

        2 problems:
        - R, forward: no contact from 0.0 m (50.0, 20.0) to 25.0 m (75.0, 20.0).
        - R, back: no contact from 0.0 m (75.0, 20.0) to 25.0 m (50.0, 20.0).

        """,
    }
  })
}

test "a route that ends on the east edge doesn't hear the radio behind a wall" with scenarios {
  with_tool(() => {
    ran = FactoryText {
      name: "Dock",
      floor: rectangle(20, 80),
      wall: WallText { loss_db: 30, points: "[0, 40], [20, 40]" },
      radios: [radio("A", "[20, 30]", installed(1)), radio("B", "[10, 75]", installed(1))],
      routes: [route("R", "[5, 48], [20, 48]")],
    }.plan()

    expect ran == CommandResult {
      stdout: "Cell plan for Dock\n2 radios, 1 identity in use, 100.0% of the floor covered\n\nNo problems.\n",
    }
  })
}

test "a leg that touches a cage's corner keeps contact, at any of the corners" with scenarios {
  (position, start, corner, end) = each(
    ("[10, 10]", "[14, 28]", "[20, 20]", "[26, 12]"),
    ("[39, 10]", "[36, 28]", "[30, 20]", "[24, 12]"),
    ("[39, 39]", "[36, 22]", "[30, 30]", "[24, 38]"),
    ("[10, 27]", "[26, 38]", "[20, 30]", "[14, 22]"),
  )
  points = each("{start}, {end}", "{start}, {corner}, {end}")
  with_tool(() => {
    ran = FactoryText {
      name: "Cage",
      floor: rectangle(40, 40),
      wall: WallText { loss_db: 30, points: "[20, 20], [30, 20], [30, 30], [20, 30], [20, 20]" },
      radios: [radio("A", position)],
      routes: [route("R", points)],
    }.plan()

    expect ran.exit_code == 0 and ran.stdout.ends_with("\n\nNo problems.\n")
    if position == "[10, 10]" { expect ran.stdout.contains(" 78.1% of the floor covered") }
  })
}

// A door across the hall has A to its west and B to its east.
fn door_hall(loss_db: Int, routes: [Text]) -> FactoryText {
  FactoryText {
    name: "Door",
    floor: rectangle(80, 20),
    wall: WallText { loss_db, points: "[40, 0], [40, 20]" },
    radios: [radio("A", "[20, 10]"), radio("B", "[60, 10]")],
    routes,
  }
}

const door_title =
  "Cell plan for Door\n2 radios, 2 identities in use, 100.0% of the floor covered\n\n"

const west_and_east: List<Text> = [
  route("West", "[5, 10], [40, 10]"),
  route("East", "[40, 10], [75, 10]"),
]

const loop_from_door: List<Text> = [
  route("Loop", "[40, 5], [70, 5], [70, 15], [10, 15], [10, 5], [40, 5]", is_one_way: true),
]

fn sheet_rows() -> List<Text> {
  sheet = read_file("out/handovers.csv") else panic("the plan has a spreadsheet")
  sheet.lines()[1..].map(row => "{row}")
}

test "a cart that goes on through a door keeps its handover, on another route or its next lap"
    with scenarios {
  (routes, row) = each(
    (west_and_east, "East,forward,0.0,40.0,10.0,possible handover,A,B"),
    (loop_from_door, "Loop,forward,0.0,40.0,5.0,possible handover,A,B"),
  )
  with_tool(() => {
    var hall = door_hall(10, routes)
    hall.radios[0] = radio("A", "[20, 10]", leaving_off("B"))
    expect hall.plan() == CommandResult {
      stdout: "{door_title}No problems.\n\nNotes:\n- A can't leave off B, since a route needs that handover.\n",
    }

    expect listed_by("A") == "B" and sheet_rows().has(row)
  })
}

test "a list that has no room keeps it too" with scenarios {
  with_tool(() => {
    too_long = "lists 1 neighbor, all needed by routes, but the limit is 0."
    expect FactoryText { ..door_hall(4, west_and_east), other_field: `"max_neighbors": 0` }.plan()
      == CommandResult {
        exit_code: 1,
        stdout: "{door_title}2 problems:\n- A {too_long}\n- B {too_long}\n",
      }
  })
}

test "contact breaks where routes meet at a door that no signal passes" with scenarios {
  with_tool(() => {
    expect door_hall(26, west_and_east).plan() == CommandResult {
      exit_code: 1,
      stdout: """
        {door_title}2 problems:
        - West, back: contact breaks at 0.0 m (40.0, 10.0), where B and A don't overlap.
        - East, forward: contact breaks at 0.0 m (40.0, 10.0), where A and B don't overlap.

        """,
    }

    expect sheet_rows() == [
      "West,forward,0.0,5.0,10.0,start,,A",
      "West,back,0.0,40.0,10.0,start,,A",
      "West,back,0.0,40.0,10.0,possible handover without overlap,B,A",
      "East,forward,0.0,40.0,10.0,start,,B",
      "East,forward,0.0,40.0,10.0,possible handover without overlap,A,B",
      "East,back,0.0,75.0,10.0,start,,B",
    ]
    expect read_file("out/coverage.svg") is some(image)
      and image.contains("East, forward, 0.0 m (40.0, 10.0): no overlap")
  })
}

test "routes that meet at a wall and stay on one side don't pass through it" with scenarios {
  routes = [route("In", "[5, 5], [40, 10]"), route("Out", "[40, 10], [5, 15]")]
  with_tool(() => {
    expect FactoryText { ..door_hall(26, routes), other_field: `"max_neighbors": 0` }.plan()
      == CommandResult { stdout: "{door_title}No problems.\n" }
  })
}

test "a break that a route through the door has already isn't repeated for one that starts there"
    with scenarios {
  points = each("[5, 10], [75, 10]", "[5, 10], [40, 10], [75, 10]")
  (through, spur) = (route("Through", points), route("Spur", "[40, 10], [70, 15]"))
  with_tool(() => {
    alone = door_hall(26, [through]).plan()
    expect alone.stdout.count("contact breaks") == 2
    expect door_hall(26, [through, spur]).plan() == alone
  })
}
