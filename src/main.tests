// These tests run the real main on a simulated machine.
import server/scenarios { CommandResult, run_command }

fn with_tool(scene: fn()) {
  scenarios.run(main, autostart: false, files: [("typo", "knots a\ncord 1 a b\n")], scene)
}

test "a design that can't be used exits with 2" with scenarios {
  with_tool(() => {
    expect run_command("typo")
      == CommandResult { exit_code: 2, stderr: "canopy: line 2: there's no node called b\n" }
    expect run_command("x")
      == CommandResult { exit_code: 2, stderr: "canopy: \"x\": no such file or folder\n" }
    expect run_command("").exit_code == 2
  })
}
