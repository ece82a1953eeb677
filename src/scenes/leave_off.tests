// What a radio's leave_off does to its list, the identities and the notes.
import server/scenarios { CommandResult, run_command }
import ../main { with_tool }
import ./factory_text { FactoryText, aisle_to, installed, leaving_off, line_of }
import ./from_plan { expect_changes, with_three_in_service, write_old }
import ./results { expect_refusal, expect_row, listed_by }

test "a neighbor is left off even when there's room, and only one way" with scenarios {
  with_three_in_service(() => {
    line_of(["10", leaving_off("C"), "10"], routes: []).write("line")
    expect_changes(3, ["1 radio to change:", "- B: drop C (2)"])
    expect listed_by("B") == "A" and listed_by("C") == "B"
    expect_row("B", "A (left off: C)")
  })
}

test "a place that's freed goes to the next neighbor" with scenarios {
  with_three_in_service(() => {
    write_old("B", 1, [("A", 3)])
    FactoryText {
      ..line_of(["10", leaving_off("AA"), "10"]),
      routes: [],
      other_field: `"max_neighbors": 1`,
    }.write("line")

    expect_changes(3, ["1 radio to change:", "- B: add C (2), drop A (3)"])
  })
}

test "the report shows those that were left off along with those that didn't fit" with scenarios {
  with_tool(() => {
    FactoryText {
      ..line_of(["10", leaving_off("C"), "10"]),
      routes: [],
      other_field: `"max_neighbors": 0`,
    }.write("line")

    expect run_command("line out").exit_code == 0
    expect_row("B", "none (left off: A, C)")
  })
}

test "an empty leave_off leaves nothing off, and a list may end up empty" with scenarios {
  with_three_in_service(() => {
    write_old("B", 1, [("A", 3)])
    line_of(["10", leaving_off(""), leaving_off("B")], routes: []).write("line")
    expect_changes(3, ["2 radios to change:", "- B: add C (2)", "- C: drop B (1)"])
  })
}

test "a new radio that's left off, where no route goes, changes no list" with scenarios {
  with_three_in_service(() => {
    line_of(["10", "10", leaving_off("D"), "10"], routes: [aisle_to(65)]).write("line")
    expect_changes(4, ["1 radio to change:", "- D: new, with identity 3"])
  })
}

test "a neighbor that's left off still can't share an identity with the radio's others"
    with scenarios {
  with_tool(() => {
    FactoryText {
      ..line_of([leaving_off("B"), leaving_off("AC"), leaving_off("B")]),
      last_identity: 2,
      routes: [],
    }.write("line")

    ran = run_command("line out")
    expect ran.exit_code == 1 and ran.stdout.contains("has no identity")
  })
}

test "a neighbor that a route needs stays on the list, and a note says so" with scenarios {
  with_tool(() => {
    line_of(["10", leaving_off("AC"), "10"], routes: [aisle_to(65)]).write("line")
    expect run_command("line out") == CommandResult {
      stdout: """
        Cell plan for Line
        3 radios, 3 identities in use, 100.0% of the floor covered

        No problems.

        Notes:
        - B can't leave off A, since a route needs that handover.

        """,
    }

    expect listed_by("B") == "A"
    expect_row("B", "A* (left off: C)")
  })
}

test "a radio that's left off but isn't a neighbor gets a note" with scenarios {
  with_tool(() => {
    first = "{leaving_off("DCD")}, \"installed_identity\": 9"
    line_of([first, installed(8), "10", leaving_off("A")], routes: []).write("line")
    expect run_command("line out") == CommandResult {
      stdout: """
        Cell plan for Line
        4 radios, 4 identities in use, 100.0% of the floor covered

        No problems.

        Notes:
        - A keeps its installed identity 9, which isn't in the pool.
        - A leaves off C, which isn't its neighbor.
        - A leaves off D, which isn't its neighbor.
        - B keeps its installed identity 8, which isn't in the pool.
        - D leaves off A, which isn't its neighbor.

        """,
    }

    expect_row("A", "B")
  })
}

test "the first name in a leave_off that isn't another radio's is refused" with scenarios {
  with_tool(() => {
    line_of([leaving_off("CbX"), "10", leaving_off("C")]).write("line")
    expect_refusal("line out", `line: radio A: leave_off has "b", which isn't another radio`)
    line_of(["10", "10", leaving_off("C")]).write("line")
    expect_refusal("line out", `line: radio C: leave_off has "C", which isn't another radio`)
  })
}
