// `onecoin rehearse`, in the order of a rehearsal: the deal, the act, the tracing and the score.
import server/scenarios { start_command }
import /src/main { expect_refused, output_of, with_tool }
import /src/partners
import ./transcripts { transcript, wipe }

type Plans = List<partners.Plan> where 1 <= it.size <= 12

// Returns the name that's whispered and the tray that's laid out, for each round on the screen.
fn deals_shown(screen: Str) -> List<Text> {
  screen.split_text("whispers \"")
    .list()[1..]
    .map(round => { "{round.cut('"').0}\n{round.split_text("\n\n").list()[1]}" })
}

test "the help shows rehearse" with scenarios {
  with_tool(() => {
    expect output_of("--help").contains("\n  rehearse NAME NAME ")
  })
}

test "rehearse refuses blank or equal names, and the options that practice does" with scenarios {
  with_tool(() => {
    for names in ["Ann Ann", "'' Bob", "Ann ' \t'", "Ann '\u{a0}'"] {
      expect_refused("rehearse {names}", "names")
    }

    expect_refused("rehearse Ann", "NAME NAME")
    expect_refused("rehearse Ann Bob --coins 6", "2, 4, 8, 16, 32 or 64")
    expect_refused("rehearse Ann Bob --rounds 0", "--rounds")
  })
}

test "a seed deals a rehearsal what it deals a turner's practice" (seed: u64, coin: u8)
    with scenarios {
  coins = 2 << Int(seed % 6)
  options = "--coins {coins} --rounds 3 --seed {seed}"
  with_tool(() => {
    practiced = deals_shown(output_of("practice --role turn {options}", "?\n".repeat(6)))

    // Spare lines are asked for again, so these answers fit however a round goes.
    answers = "\n\n{Int(coin) % coins}\n\nblack bear\n?\n?\n".repeat(3)
    expect practiced.size == 3
    expect deals_shown(output_of("rehearse Ann Bob {options}", answers)) == practiced
  })
}

test "a rehearsal with no slips passes each secret, and swaps the roles" with scenarios {
  with_tool(() => {
    replies = "\n56\n\nblue ant\n\n9\n\nGreen-Cat\n"
    screen = output_of("rehearse Ann Bob --rounds 2 --seed 3", replies)
    expect screen.count("\nThe secret was passed.\n") == 2
    expect screen.contains("\nRound 2 of 2: Bob turns, and Ann reads.\n")
    expect screen == transcript("rehearse_no_slips")
  })
}

test "after the wipe, the reader sees just the tray that was left" with scenarios {
  with_tool(() => {
    // Coin 4 would be right.
    (coin, faces) = each((4, "● ● ● ○ ○ ○ ● ○"), (0, "○ ● ● ○ ● ○ ● ○"), (7, "● ● ● ○ ● ○ ● ●"))
    process = start_command("rehearse Ann Bob --coins 8 --seed 2")
    process.type_text("\n{coin}\n")
    expect process.wait_for_exit(1s) is none
    expect process.stdout().ends_with("turn? {wipe}\nBob, press Enter to walk in. ")

    process.type_text("\n")
    expect process.wait_for_exit(1s) is none
    expect process.stdout().cut_text(wipe).1 == """

      Bob, press Enter to walk in. Your partner has turned a coin. You walk in and see:

            0 1 2 3 4 5 6 7
         0  {faces}

      What is the secret called?{" "}
      """

    process.close_input()
    expect process.wait_for_exit(1s) == 0
  })
}

test "only a coin on the tray or a secret's name is an answer, and the rest cost nothing"
    with scenarios {
  with_tool(() => {
    replies = "\nnone\n?\n8\n4\n\n5\n?\nwhite hare\neh\n5\n"
    screen = output_of("rehearse Ann Bob --coins 8 --rounds 1 --seed 2", replies)
    expect screen.count("Type a coin from 0 to 7, or q to stop.") == 3
    expect screen.count("Type a color and an animal, or q to stop.") == 2
    expect screen.contains("\nAnn: 1 of 1 turned right")
    expect screen == transcript("rehearse_unclear_replies")
  })
}

test "each conjuror is timed from their tray being shown to their answer" with scenarios {
  with_tool(() => {
    process = start_command("rehearse Ann Bob --coins 8 --rounds 1 --seed 2")
    replies = [
      (100s, ""),
      (2s, "none"),
      (1900ms, "4"),
      (200s, ""),
      (1h, "5"),
      (7100ms, "black fox"),
    ]
    for (thinking, line) in replies {
      expect process.wait_for_exit(thinking) is none
      process.type_text("{line}\n")
    }

    expect process.wait_for_exit(1s) == 0
    expect process.stdout()
      .contains("\nAnn turned coin 4 in 3 s, and Bob said \"black fox\" in 3607 s.\n")
  })
}

test "an Enter that's typed ahead starts the reader's clock" with scenarios {
  with_tool(() => {
    process = start_command("rehearse Ann Bob --coins 8 --rounds 1 --seed 2")
    process.type_text("\n4\n\n")
    expect process.wait_for_exit(5500ms) is none
    process.type_text("black fox\n")
    expect process.wait_for_exit(1s) == 0
    expect process.stdout().contains("Bob said \"black fox\" in 5 s.")
  })
}

test "stopping before the reader has answered scores nothing, and gives nothing away"
    with scenarios {
  with_tool(() => {
    replies = each("", "\n", "\n4\n", "\n5\n", "\n4\n\n", "\n5\n\n") + each("", "q\nblack fox\n")
    screen = output_of("rehearse Ann Bob --coins 8 --seed 2", replies)
    expect not screen.contains("whispered") and screen.ends_with("""

      You passed 0 of 0 secrets.
      Ann: 0 of 0 turned right, 0 of 0 read right.
      Bob: 0 of 0 turned right, 0 of 0 read right.

      """)
  })
}

test "a rehearsal's verdict repeats a short name in full" with scenarios {
  with_tool(() => {
    replies = "\n5\n\nRC\n\n3\n\nwh ha\n8\n"
    screen = output_of("rehearse Ann Bob --coins 16 --rounds 2 --seed 3", replies)
    expect screen.contains(`Bob said "red cat"`) and screen.contains(`Ann said "white hare"`)
    expect screen == transcript("rehearse_short_names")
  })
}

test "a turner's wrong number is traced to its mask, and the reader isn't blamed" with scenarios {
  with_tool(() => {
    screen = output_of("rehearse Ann Bob --coins 16 --rounds 1 --seed 3", "\n1\n\nred goat\n11\n")
    expect screen.contains("Ann, what number did you make the tray? No, 11 goes wrong at mask 4.")
    expect screen.ends_with("\nBob: 0 of 0 turned right, 1 of 1 read right.\n")
    expect screen == transcript("rehearse_turner_slips")
  })
}

test "? or a number that's too large is shown the working, and counts no slip" with scenarios {
  with_tool(() => {
    replies = "\n6\n\nblack bear\n?\n9\n"
    screen = output_of("rehearse Zoë 'The Great Al' --coins 8 --rounds 1 --seed 5", replies)
    expect screen.count("mask 1              mask 2              mask 4") == 2
    expect not screen.contains("Slips:")
    expect screen == transcript("rehearse_no_slip_counted")
  })
}

test "two slips that cancel don't pass the secret, and both are traced" with scenarios {
  with_tool(() => {
    screen = output_of("rehearse Ann Bob --coins 8 --rounds 1 --seed 2", "\n5\n\nblack fox\n1\n5\n")
    expect screen.contains("The slips cancelled, so it doesn't count as passed.")
    expect screen.contains("Slips: coin (1).") and screen.contains("Slips: mask 1 (1).")
    expect screen == transcript("rehearse_slips_cancel")
  })
}

test "when both slipped, both give their number before either is shown any working" with scenarios {
  with_tool(() => {
    screen = output_of("rehearse Ann Bob --coins 8 --rounds 1 --seed 2", "\n3\n\nbla a\n1\n0\n")
    expect screen.contains("""
      Ann, what number did you make the tray?{" "}
      Bob, what number did you make the tray?{" "}
      Ann's working:
      """)
    expect screen == transcript("rehearse_both_slip")
  })
}

test "stopping at the turner's number asks the reader nothing, and shows no working"
    with scenarios {
  with_tool(() => {
    expect output_of("rehearse Ann Bob --coins 8 --seed 2", "\n3\n\nbla a\nq\n0\n").ends_with("""
      The secret was lost: Ann and Bob both slipped.

      Ann, what number did you make the tray?{" "}
      You passed 0 of 1 secret.
      Ann: 0 of 1 turned right, 0 of 0 read right.
      Bob: 0 of 0 turned right, 0 of 1 read right.

      """)
  })
}

test "stopping at the reader's number still shows and counts the turner's" with scenarios {
  with_tool(() => {
    replies = "\n3\n\nba\nbx\nbla a\n3\neh\nq\n"
    screen = output_of("rehearse Ann Bob --coins 8 --rounds 2 --seed 2", replies)
    expect screen.contains("\nAnn's working:\nNo, 3 goes wrong at mask 2.\n")
    expect screen.contains("Slips: mask 2 (1).") and not screen.contains("Bob's working")
    expect screen == transcript("rehearse_stop_at_readers_number")
  })
}

test "a round that's stopped in its tracing is still scored" with scenarios {
  with_tool(() => {
    screen = output_of("rehearse Ann Bob --coins 4 --rounds 3 --seed 9", "\n2\n\nblack cat\n")
    expect screen.contains("what number did you make the tray? \n\nYou passed 0 of 1 secret.\n")
    expect screen == transcript("rehearse_stop_in_tracing")
  })
}

test "each conjuror is scored on the tray that they saw" with scenarios {
  with_tool(() => {
    // Coin 4 passes black fox, and coin 5 leaves a tray that spells black eel.
    (coin, name, turned, read) = each(
      (4, "black fox", 1, 1),
      (4, "black eel", 1, 0),
      (5, "black eel", 0, 1),
      (5, "black fox", 0, 0),
    )

    expect output_of("rehearse Ann Bob --coins 8 --seed 2", "\n{coin}\n\n{name}\n").ends_with("""
      You passed {turned * read} of 1 secret.
      Ann: {turned} of 1 turned right, 0 of 0 read right.
      Bob: 0 of 0 turned right, {read} of 1 read right.

      """)
  })
}

test "slips add up over both roles, and an unfinished round isn't scored" with scenarios {
  with_tool(() => {
    replies =
      "\n2\n\nblack ant\n0\n\n3\n\nblack cat\n2\n\n0\n\nblack bear\n1\n\n2\n\nblack bear\n\n2\nq\n"
    screen = output_of("rehearse Ann Bob --coins 4 --seed 1", replies)
    expect screen.contains("Round 5 of 6") and screen.contains("You passed 1 of 4 secrets.")
    expect screen.contains("Slips: mask 2 (2), mask 1 (1), coin (1).")
    expect screen == transcript("rehearse_five_rounds")
  })
}

test "however two partners slip, the verdicts and the score match their own" (
  seed: u64,
  plans: Plans,
) with scenarios {
  with_tool(() => partners.rehearse(2 << Int(seed % 6), seed, plans))
}

test "every kind of slip is traced and scored, in both roles on every size of tray" with scenarios {
  makings: List<partners.Making> = [:right, :off_by(0), :off_by(37), :too_large(0), :shown]
  namings: List<partners.Naming> = [:spelled, :whispered, :secret(63)]
  var plans = List<partners.Plan>()
  for coin in [partners.Coin.right, :off_by(21)] {
    for naming in namings {
      for making in makings {
        plans.push(partners.Plan { coin, naming, turner_makes: making, reader_makes: making })
      }
    }
  }

  coins = each(2, 4, 8, 16, 32, 64)
  with_tool(() => partners.rehearse(coins, 1, plans))
}
