// `onecoin practice`. What happens within a round is in rounds.tests.
import server/scenarios { run_command }
import /src/main { expect_refused, output_of, with_tool }
import /src/pupil { rounds_played }
import ./transcripts { transcript }

test "practice refuses a tray that the trick can't use" with scenarios {
  with_tool(() => {
    expect_refused("practice --coins 6", "2, 4, 8, 16, 32 or 64")
    expect_refused("practice --rounds 0", "--rounds")
  })
}

test "practice takes the roles in turn, unless one is chosen" with scenarios {
  with_tool(() => {
    (options, expected) = each(
      ("", "read 64; turn 64; read 64"),
      ("--role read --coins 8", "read 8; read 8; read 8"),
      ("--role turn --guided", "turn 64, guided; turn 64, guided; turn 64, guided"),
    )

    screen = pupil.sit_through("practice --rounds 3 {options}", (_, answer) => answer)
    expect rounds_played(screen, "Round").join("; ") == expected
  })
}

test "a long practice shows each tray with each secret about equally often" with scenarios {
  with_tool(() => {
    screen = output_of("practice --role turn --coins 2 --rounds 800 --seed 1", "?\n".repeat(1600))
    for secret in 0..2 {
      for faces in ["○ ○", "● ○", "○ ●", "● ●"] {
        // The mean is 100, and the standard deviation is under 10.
        expect 60 < screen.count("({secret}), and lays out:\n\n      0 1\n   0  {faces}\n") < 140
      }
    }
  })
}

test "a pupil who goes coin by coin is marked right at every step" (seed: u64) with scenarios {
  coins = 2 << Int(seed % 6)
  with_tool(() => {
    arguments = "practice --guided --rounds 2 --coins {coins} --seed {seed}"
    screen = pupil.sit_through(arguments, (_, answer) => answer)
    expect screen.count("Right.") == 2 * (coins.trailing_zeros() + 2)
    expect screen.ends_with("You got 2 of 2 rounds right.\n")
  })
}

test "one wrong or shown step costs its round, and no other" with scenarios {
  slip = each("99", "?")
  with_tool(() => {
    screen =
      pupil.sit_through("practice", (index, answer) => if index == 2 { slip } else { answer })
    expect screen.count("Right.") == 11 and screen.ends_with("You got 5 of 6 rounds right.\n")
  })
}

test "being shown or turning no coin misses a round, and QUIT stops" with scenarios {
  with_tool(() => {
    screen = output_of("practice --coins 8 --seed 4", "?\n?\n7\nnone\n4\nQUIT\n")
    expect screen.ends_with("What is the secret called? \nYou got 0 of 2 rounds right.\n")
    expect screen == transcript("practice_shown_and_no_coin")
  })
}

test "stopping or running out of input scores only the finished rounds" with scenarios {
  with_tool(() => {
    expect output_of("practice", "?\n?\n?\nq\n").ends_with("You got 0 of 1 round right.\n")
    expect output_of("practice", "").ends_with("You got 0 of 0 rounds right.\n")
    expect run_command("practice", input: [0xff, '\n']).stdout.contains("Type a number")
  })
}
