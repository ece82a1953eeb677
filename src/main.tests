// These tests run the real main on a simulated machine.
import server/scenarios { CommandResult, run_command }

const workshop: [u8] = embed "../examples/workshop.json"

fn with_tool(scene: fn()) {
  scenarios.run(
    main,
    autostart: false,
    files: [("in", workshop.utf8_lossy()), ("empty", "\{}")],
    scene,
  )
}

test "a factory is read" with scenarios {
  with_tool(() => {
    expect run_command("in") == CommandResult { stdout: "Workshop: 3 radios\n" }
  })
}

test "a file that's missing or wrong ends with 2" with scenarios {
  with_tool(() => {
    expect run_command("x")
      == CommandResult { exit_code: 2, stderr: "cellplan: x: no such file or folder\n" }
    expect run_command("empty")
      == CommandResult { exit_code: 2, stderr: "cellplan: empty: line 1: \"name\": is needed\n" }
  })
}
