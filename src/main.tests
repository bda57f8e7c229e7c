// Runs the real main on a simulated machine. The tests of each command are in commands/.
import server/scenarios { run_command }

pub fn with_tool(scene: fn()) { scenarios.run(main, autostart: false, scene) }

pub fn output_of(arguments: Str, input: Str = "") -> Text {
  result = run_command(arguments, input: input)
  expect result.exit_code == 0 and result.stderr == ""
  result.stdout
}

pub fn expect_refused(arguments: Str, message: Str) {
  result = run_command(arguments)
  expect result.exit_code == 2 and result.stdout == ""
  expect result.stderr.contains(message)
}

test "check exits with 1 just when it says FAILED" (report: self_check.Report) with scenarios {
  scenarios.run(() => conclude(report), autostart: false, () => {
    result = run_command("")
    if report.failures == 0 {
      expect result.exit_code == 0 and result.stdout.starts_with("All is well")
    } else {
      expect result.exit_code == 1 and result.stdout.starts_with("FAILED on ")
    }
  })
}

test "a seed deals the same trays again" with scenarios {
  with_tool(() => {
    command = each("practice", "learn --lesson 6")
    screen = output_of("{command} --seed 5", "\n\n")
    expect screen == output_of("{command} --seed 5", "\n\n")
    expect screen != output_of("{command} --seed 6", "\n\n")
  })
}

test "without a seed, each run is dealt other trays" with scenarios {
  with_tool(() => {
    arguments = each("practice", "learn --lesson 6", "check --trays 1")
    first =
      output_of(arguments, "\n\n").lines().filter(line => not line.starts_with("Tried")).join("\n")
    second =
      output_of(arguments, "\n\n").lines().filter(line => not line.starts_with("Tried")).join("\n")
    expect first != second
  })
}
