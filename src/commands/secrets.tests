// `onecoin secrets`.
import server/scenarios
import /src/main { output_of, with_tool }
import ./transcripts { transcript }

test "secrets lists them all" with scenarios {
  with_tool(() => {
    screen = output_of("secrets")
    expect screen.ends_with("white     56    57    58    59    60    61    62    63\n")
    expect screen == transcript("secrets")
  })
}
