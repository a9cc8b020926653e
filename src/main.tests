// These tests run the real main on a simulated machine.
import server/scenarios { CommandResult, run_command }

fn with_design(text: Str, scene: fn()) {
  scenarios.run(main, autostart: false, files: [("design", text)], scene)
}

test "a mistake in the design is reported with its line" with scenarios {
  with_design("joint A 0 0 0\njoint B 1 0\n", () => {
    expect run_command("design")
      == CommandResult { exit_code: 2, stderr: "bridge: line 2: expected joint NAME X Y Z\n" }
  })
}
