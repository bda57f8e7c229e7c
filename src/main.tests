// These tests run the real main on a simulated machine.
import server/scenarios { CommandResult, run_command }

fn with_tool(scene: fn()) { scenarios.run(main, autostart: false, scene) }

test "read prints what a tray spells" with scenarios {
  with_tool(() => {
    expect run_command("read 44") == CommandResult { stdout: "The tray spells 4.\n" }
  })
}
