// `onecoin learn`. What happens within a round is in rounds.tests.
import server/scenarios
import /src/main { expect_refused, output_of, with_tool }
import /src/pupil { rounds_played }
import ./transcripts { transcript }

test "a pupil who makes no mistake passes all six lessons" with scenarios {
  with_tool(() => {
    screen = pupil.sit_through("learn", (_, answer) => answer)
    expect screen.count("You've passed lesson") == 6 and screen.count("\nDrill ") == 24
    expect screen.contains("ready for an audience")
    expect screen.lines().all(line => line.char_count() <= 80)
  })
}

test "a lesson explains, works an example, drills, and leads on to the next" with scenarios {
  with_tool(() => {
    guided = "0\n1\n2\nblack cat\n0\n1\n2\n0\n"
    unguided = "2\nblack ant\n0\nblack ant\n2\n0\n"
    screen = output_of("learn --lesson 2 --seed 2", "\n\n{guided}{unguided}q\n")
    expect screen.contains("\nYou've passed lesson 2.\n\n== Lesson 3 of 6: 8 coins ==\n")
    expect screen == transcript("learn_lesson_2")
  })
}

test "each lesson drills both roles on its own tray, guided and then not" with scenarios {
  with_tool(() => {
    expected = [2, 4, 8, 16, 32, 64].flat_map(coins => {
      ["read {coins}, guided", "turn {coins}, guided", "read {coins}", "turn {coins}"]
    })

    expect rounds_played(pupil.sit_through("learn", (_, answer) => answer), "Drill") == expected
  })
}

test "a missed drill is dealt again" with scenarios {
  with_tool(() => {
    // The first two replies are the presses of Enter.
    screen = pupil.sit_through("learn --lesson 6", (index, answer) => {
      if index == 2 { "99" } else { answer }
    })

    expect screen.count("Drill 1 of 4") == 2 and screen.count("\nDrill ") == 5
    expect screen.count("You've passed lesson") == 1
  })
}

test "a missed drill isn't dealt again on the tray whose answers were just shown" with scenarios {
  with_tool(() => {
    screen = output_of("learn --seed 1", "?\n".repeat(100))
    trays = screen.split_text("You walk in and see:").list()[1..].map(round => round.lines()[3])
    expect trays.size == 33
    for at in 1..trays.size { expect trays[at] != trays[at - 1] }
  })
}

test "a learner who stops is told how to carry on" with scenarios {
  with_tool(() => {
    screen = output_of("learn --lesson 3", each("", "q\n", "\nq\n", "\n\n?\nq\n"))
    expect screen.ends_with("run: onecoin learn --lesson 3\n") and not screen.contains("passed")
    expect_refused("learn --lesson 7", "--lesson")
  })
}
