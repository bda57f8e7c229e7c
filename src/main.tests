// These tests run the real main on a simulated machine.
import server/scenarios { run_command }

fn with_tool(scene: fn()) { scenarios.run(main, autostart: false, scene) }

fn output_of(arguments: Str, input: Str = "") -> Text {
  result = run_command(arguments, input: input)
  expect result.exit_code == 0 and result.stderr == ""
  result.stdout
}

fn expect_refused(arguments: Str, message: Str) {
  result = run_command(arguments)
  expect result.exit_code == 2 and result.stdout == ""
  expect result.stderr.contains(message)
}

test "read names the secret" with scenarios {
  with_tool(() => {
    expect output_of("read TTHHTHTT").ends_with("Secret 4 is black eel.\n")
  })
}

test "turn takes a secret by name or by number" with scenarios {
  with_tool(() => {
    expect output_of("turn TTHHTHTT black-goat").ends_with("Turn coin 2, which leaves TTTHTHTT.\n")
    expect output_of("turn TTHHTHTT 4").ends_with("Turn coin 0, which leaves HTHHTHTT.\n")
  })
}

test "secrets lists them all" with scenarios {
  with_tool(() => {
    expect output_of("secrets")
      .ends_with("white     56    57    58    59    60    61    62    63\n")
  })
}

test "a bad tray or secret is refused" with scenarios {
  with_tool(() => {
    expect_refused("read HTH", "2, 4, 8, 16, 32 or 64 letters")
    expect_refused("turn HT pink-cat", "SECRET has to be a name")
    expect_refused("turn HTHT 4", "4 coins can only pass secrets 0 to 3")
  })
}

test "check reports its seed and how many trays it tried" with scenarios {
  with_tool(() => {
    lines = output_of("check --trays 50 --seed 7").lines().map(line => Text(line))
    expect lines[0].ends_with("with seed 7.") and lines[1].starts_with("Tried 50 trays in ")
    expect lines[2].starts_with("All is well")
    expect_refused("check --trays 0", "--trays")
  })
}
