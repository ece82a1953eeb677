// These tests run the real main on a simulated machine.
import server/scenarios { CommandResult, run_command }

const workshop: [u8] = embed "../examples/workshop.json"

fn with_tool(scene: fn()) {
  scenarios.run(
    main,
    autostart: false,
    files: [("in", workshop.utf8_lossy()), ("empty", "\{}")],
    scene,
  )
}

test "a sound plan ends with 0" with scenarios {
  with_tool(() => {
    expect run_command("in") == CommandResult {
      stdout: "Cell plan for Workshop\n3 radios, 3 identities in use, 100.0% of the floor covered\n\nNo problems.\n",
    }
  })
}

test "a file that's missing or wrong ends with 2" with scenarios {
  with_tool(() => {
    expect run_command("x")
      == CommandResult { exit_code: 2, stderr: "cellplan: x: no such file or folder\n" }
    expect run_command("empty")
      == CommandResult { exit_code: 2, stderr: "cellplan: empty: line 1: \"name\": is needed\n" }
  })
}
