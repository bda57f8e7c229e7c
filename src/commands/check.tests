// `onecoin check`. The real roles never fail, so faulty ones are tried in src/self_check.tests.
import server/scenarios
import /src/main { expect_refused, output_of, with_tool }

test "check reports its seed and how many trays it tried" with scenarios {
  with_tool(() => {
    lines = output_of("check --trays 50 --seed 7").lines().map(line => Text(line))
    expect lines[0].ends_with("with seed 7.") and lines[1].starts_with("Tried 50 trays in ")
    expect lines[2].starts_with("All is well")
    expect_refused("check --trays 0", "--trays")
  })
}
