// Planning with --from: the identities that are kept, the changes that are listed, and refusals.
import server/scenarios {
  CommandResult, check_concurrent, main_host, read_file, run_command, write_file,
}
import ../main { with_tool }
import ./factory_text { FactoryText, installed, line_of }
import ./results { all_files, expect_refusal, identities_of }

pub fn write_old(name: Str, identity: Int, neighbors: [(Text, Int)]) {
  listed = neighbors.map(((other, number)) => "\{\"radio\": \"{other}\", \"identity\": {number}}")
  write_file(
    "old/radios/{name}.json",
    "\{\"radio\": \"{name}\", \"identity\": {identity}, \"power_dbm\": 10, \"neighbors\": [{listed.join(", ")}]}",
  )
}

// A line of three is in service in "old", and "line" has a fourth radio.
pub fn with_three_in_service(scene: fn()) {
  with_tool(() => {
    write_old("A", 3, [("B", 1)])
    write_old("B", 1, [("C", 2), ("A", 3)])
    write_old("C", 2, [("B", 1)])
    line_of(["10", "10", "10", "10"]).write("line")
    scene()
  })
}

// Plans "line" from "old". It has no problems, and the summary ends with these lines.
pub fn expect_changes(radio_count: Size, lines: [Text]) {
  title =
    "Cell plan for Line\n{radio_count} radios, 3 identities in use, 100.0% of the floor covered"
  summary = "{title}\n\nNo problems.\n\n{lines.join("\n")}\n"
  expect run_command("line out --from old") == CommandResult { stdout: summary }
  expect read_file("out/report.txt") is some(text) and text.starts_with("{summary}\nCells (")
}

test "the radios in service keep their identities, and only radios/ counts" with scenarios {
  with_three_in_service(() => {
    write_file("old/report.txt", "mine")
    write_file("old/drafts/D.json", "mine")
    earlier = all_files()
    expect run_command("line out --from old").exit_code == 0
    expect identities_of("ABCD") == [3, 1, 2, 3]
    expect earlier.all((name, contents) => all_files().get(name) == contents)
  })
}

test "the same factory has no changes, and still gets every radio's file" with scenarios {
  with_three_in_service(() => {
    FactoryText { ..line_of(["10", "10", "10"]), last_identity: 6 }.write("line")
    expect_changes(3, ["No changes."])
    expect identities_of("ABC") == [3, 1, 2]
  })
}

test "a new radio changes only its neighbor's list" with scenarios {
  with_three_in_service(() => {
    expect_changes(4, ["2 radios to change:", "- C: add D (3)", "- D: new, with identity 3"])
  })
}

test "a radio whose file is missing counts as new, though others list it" with scenarios {
  with_tool(() => {
    write_old("A", 3, [("B", 1)])
    write_old("C", 2, [("B", 1)])
    line_of(["10", "10", "10"]).write("line")
    expect_changes(3, ["1 radio to change:", "- B: new, with identity 1"])
  })
}

test "a neighbor that's renumbered is both added and dropped" with scenarios {
  with_three_in_service(() => {
    line_of(["10", "10", `10.5, "installed_identity": 3`]).write("line")
    expect_changes(3, [
      "3 radios to change:",
      "- A: identity 3 to 2",
      "- B: add A (2), add C (3), drop A (3), drop C (2)",
      "- C: identity 2 to 3, power 10.00 to 10.50 dBm",
    ])
  })
}

test "radios that can't keep their identities are renumbered, and one that's gone is removed"
    with scenarios {
  with_tool(() => {
    write_old("A", 1, [])
    write_old("C", 1, [("D", 9)])
    write_old("D", 9, [("C", 1), ("E", 2)])
    write_old("E", 2, [("D", 9)])
    line_of(["10", installed(2), "10", "10"]).write("line")
    expect_changes(4, [
      "5 radios to change:",
      "- A: add B (2)",
      "- B: new, with identity 2",
      "- C: identity 1 to 3, add B (2), add D (1), drop D (9)",
      "- D: identity 9 to 1, add C (3), drop C (1), drop E (2)",
      "- E: removed",
    ])
  })
}

test "a kept radio is renumbered if nothing else makes room" with scenarios {
  with_tool(() => {
    write_old("A", 1, [("B", 2)])
    write_old("B", 2, [("A", 1)])
    write_old("D", 1, [("E", 3)])
    write_old("E", 3, [("D", 1)])
    line_of(["10", installed(2), "10", "10", "10"]).write("line")
    expect_changes(5, [
      "4 radios to change:",
      "- B: add C (3)",
      "- C: new, with identity 3",
      "- D: add C (3), add E (2), drop E (3)",
      "- E: identity 3 to 2",
    ])
    expect identities_of("ABCDE") == [1, 2, 3, 1, 2]
  })
}

test "no changes are listed if an assignment fails" with scenarios {
  with_three_in_service(() => {
    line_of([installed(3), "10", installed(3)]).write("line")
    expect run_command("line out --from old") == CommandResult {
      exit_code: 1,
      stdout: """
        Cell plan for Line
        3 radios, 2 identities in use, 100.0% of the floor covered

        1 problem:
        - A and C are both installed with identity 3, but they're both neighbors of B.
        There are no settings, since an assignment failed.

        """,
    }
  })
}

test "a folder with no settings can't be planned from" with scenarios {
  from = each("missing", "./missing/deeper/", "line", "bare", "hollow", "flat", "old/radios")
  with_three_in_service(() => {
    write_file("bare/report.txt", "")
    write_file("flat/radios", "")
    main_host().edit_disk(disk => { disk.folders["hollow/radios"] = true })
    expect_refusal("line out --from {from}", "{from} has no settings")
  })
}

test "nor can one with anything else among its settings" with scenarios {
  sound = `{"radio": "B", "identity": 1, "power_dbm": 10, "neighbors": []}`
  (name, contents): (Text, Text) = each(
    ("B.json", sound[..30]),
    ("B.json", ""),
    ("B.json", sound.replace("\"B\"", "\"b\"")),
    ("B.json", sound.replace(": 1,", ": 65536,")),
    ("B.json", sound.replace(`, "neighbors": []`, "")),
    ("B.json", sound.replace("[]", `[], "tilt": 3`)),
    ("B before.json", sound),
    ("B", sound),
    (".notes", "mine"),
    ("D.json/B.json", sound),
  )
  with_three_in_service(() => {
    write_file("old/radios/{name}", contents)
    expect_refusal(
      "line out --from ./old/",
      "./old/radios/{name.cut('/').0} isn't the settings of the radio that it's named for",
    )
  })
}

test "the plan in service can't be written over or into, however it's spelled" with scenarios {
  from = each("old", "./old/", "old/radios/..")
  with_three_in_service(() => {
    for folder in ["old", "old/", "old/next", "old/a/b", "old/radios", "/here/old", "."] {
      expect_refusal("line {folder} --from {from}", "{folder} would change the plan in service")
    }

    for folder in ["missing/../old", "old/missing/../next", "old/radios/A.json/next"] {
      expect_refusal("line {folder} --from {from}", "{folder} would change the plan in service")
    }

    expect run_command("line older --from {from}").exit_code == 0
    expect run_command("line old/../next --from {from}").exit_code == 0
  })
}

test "a plan in service that another run replaces is read whole, or not at all" with scenarios {
  with_tool(() => {
    expect run_command("in old").exit_code == 0
    check_concurrent("in out --from old", "renamed old", busy: ["while it was being read"])
    check_concurrent("in old", "in out --from old", busy: ["while it was being read"])
  })
}
