// The output folder holds one whole plan, and is never replaced if it has the user's own files.
import server/scenarios {
  CommandResult, check_all_or_nothing, check_concurrent, read_file, run_command, write_file,
}
import ../main { with_plan, with_tool, workshop_bytes }
import ./factory_text { FactoryText, installed, line_of }
import ./results { expect_refusal, settings_of }

fn pair(last_identity: Int) -> FactoryText {
  FactoryText { ..line_of([installed(1), "10"]), name: "Pair", routes: none, last_identity }
}

test "no settings are left over from an earlier plan" with scenarios {
  with_plan(() => {
    expect run_command("renamed out").exit_code == 0
    expect settings_of("Mitt") is none and settings_of("Center") is not none

    failed = run_command("tight out")
    expect failed.exit_code == 1 and failed.stdout.contains("has no identity")
    expect ["Väst", "Center", "Mitt", "Öst"].all(name => settings_of(name) is none)
    expect read_file("out/report.txt") is some(text) and text.starts_with(failed.stdout)
    expect run_command("in out").exit_code == 0
  })
}

test "a failed assignment removes the folder's settings, so it can't be planned from"
    with scenarios {
  with_tool(() => {
    expect pair(last_identity: 2).plan() == CommandResult {
      stdout: "Cell plan for Pair\n2 radios, 2 identities in use, 100.0% of the floor covered\n\nNo problems.\n",
    }

    pair(last_identity: 1).write("tight.json")
    expect run_command("tight.json out") == CommandResult {
      exit_code: 1,
      stdout: """
        Cell plan for Pair
        2 radios, 1 identity in use, 100.0% of the floor covered

        1 problem:
        - B has no identity: installed radios near it have every identity in the pool.
        There are no settings, since an assignment failed.

        """,
    }

    expect_refusal("f.json next --from out", "out has no settings")
  })
}

test "whatever fails, the folder has the old plan or the new one" with scenarios {
  with_plan(() => { check_all_or_nothing("renamed out") })
}

test "two runs at once act as if one ran after the other" with scenarios {
  with_tool(() => check_concurrent("in out", "renamed out", busy: ["busy"]))
}

test "a folder with a file of the user's isn't replaced" with scenarios {
  name = each(
    "notes.txt",
    ".notes",
    "report.txt",
    "coverage.svg",
    "handovers.csv",
    "radios/mine.json",
    "radios/Mitt.json",
  )
  has_plan = each(true, false)
  with_tool(() => {
    if has_plan { expect run_command("in out").exit_code == 0 }
    write_file("out/{name}", "mine")
    expect run_command("in out") == CommandResult {
      exit_code: 2,
      stderr: "cellplan: out wasn't replaced, since {name} in it isn't part of a plan\n",
    }

    expect read_file("out/{name}") == "mine"
  })
}

test "nor is one that has only my notes, and nothing is written" with scenarios {
  with_tool(() => {
    pair(last_identity: 2).write("f.json")
    write_file("plan/notes.txt", "mine\n")
    expect_refusal(
      "f.json plan",
      "plan wasn't replaced, since notes.txt in it isn't part of a plan",
    )
  })
}

test "nor is one with no report, and the refusal says so" with scenarios {
  with_tool(() => {
    sheet = "\u{feff}route,direction,distance_m,x_m,y_m,event,from,to\r\nAisle,forward,0.0,5.0,25.0,start,,Väst\r\n"
    write_file("plan/handovers.csv", sheet)
    expect run_command("in plan") == CommandResult {
      exit_code: 2,
      stderr: "cellplan: plan wasn't replaced, since it has no report.txt\n",
    }

    expect read_file("plan/handovers.csv") == sheet
  })
}

test "nor is one whose file only begins as a plan's would" with scenarios {
  (name, contents) = each(
    ("report.txt", "Cell plan for the new hall\nAsk Åsa about the racking.\n"),
    ("coverage.svg", `<svg xmlns="http://www.w3.org/2000/svg" width="9" height="9"></svg>`),
    ("handovers.csv", "\u{feff}route,direction,measured\r\n"),
  )
  with_plan(() => {
    write_file("out/{name}", contents)
    expect run_command("in out").exit_code == 2
    expect read_file("out/{name}") == contents
  })
}

test "nor is one where I've kept a copy of a radio's settings" with scenarios {
  name = each("radios/Mitt before.json", "radios/old/Mitt.json", "old/Mitt.json")
  with_plan(() => {
    kept = read_file("out/radios/Mitt.json") else panic("the plan has settings")
    write_file("out/{name}", kept)
    expect run_command("in out").exit_code == 2
    expect read_file("out/{name}") == kept
  })
}

test "whatever is left of a plan, a refusal names a file of mine, or else the missing report"
    with scenarios {
  kept = ["report.txt", "coverage.svg", "handovers.csv", "radios/Mitt.json"].filter(
    _ => each(true, false)
  )
  mine = each<Text?>(none, "about.txt", "notes.txt", "radios/mine.json", "sketch.txt")
  with_tool(() => {
    expect run_command("in whole").exit_code == 0
    for name in kept {
      write_file("out/{name}", read_file("whole/{name}") else panic("a plan has that file"))
    }

    if mine is some(name) { write_file("out/{name}", "mine") }
    reason = match mine {
      some(name) => "{name} in it isn't part of a plan"
      none if kept.is_empty() or kept.has("report.txt") => {
        expect run_command("in out").exit_code == 0
        return
      }
      none => "it has no report.txt"
    }

    expect run_command("in out")
      == CommandResult { exit_code: 2, stderr: "cellplan: out wasn't replaced, since {reason}\n" }
    expect kept.all(name => read_file("out/{name}") == read_file("whole/{name}"))
  })
}

test "a plan's own files are recognized, whatever the names in it" with scenarios {
  name = each(`=A,\"B\"`, "<A&B>", "A.json", " å ", "x".repeat(200))
  with_tool(() => {
    write_file(
      "odd",
      workshop_bytes.utf8_lossy()
        .replace("Mitt", name)
        .replace("Workshop", name)
        .replace("Aisle", name),
    )
    expect run_command("odd out").exit_code == 0
    expect run_command("in out").exit_code == 0
  })
}
