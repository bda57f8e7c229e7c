// `onecoin secrets`.
import server/scenarios
import /src/main { output_of, with_tool }

test "secrets lists them all" with scenarios {
  with_tool(() => {
    expect output_of("secrets")
      .ends_with("white     56    57    58    59    60    61    62    63\n")
  })
}
