// `onecoin rehearse`, in the order of a rehearsal: the deal, the act, the tracing and the score.
import server/scenarios { start_command }
import /src/main { expect_refused, output_of, with_tool }
import /src/partners
import ./names { three_letters }

const wipe = "\u{1b}[H\u{1b}[2J\u{1b}[3J"

const rehearsal_opening = """
  ● is heads and ○ is tails. A coin's number is its row's plus its column's.
  Nothing is marked until you have both answered. Type q to stop.
  """

type Plans = List<partners.Plan> where 1 <= it.size <= 12

// Returns the name that's whispered and the tray that's laid out, for each round on the screen.
fn deals_shown(screen: Str) -> List<Text> {
  screen.split_text("whispers \"")
    .list()[1..]
    .map(round => { "{round.cut('"').0}\n{round.split_text("\n\n").list()[1]}" })
}

test "the help shows rehearse" with scenarios {
  with_tool(() => {
    expect output_of("--help").contains("\n  rehearse NAME NAME ")
  })
}

test "rehearse refuses blank or equal names, and the options that practice does" with scenarios {
  with_tool(() => {
    for names in ["Ann Ann", "'' Bob", "Ann ' \t'", "Ann '\u{a0}'"] {
      expect_refused("rehearse {names}", "names")
    }

    expect_refused("rehearse Ann", "NAME NAME")
    expect_refused("rehearse Ann Bob --coins 6", "2, 4, 8, 16, 32 or 64")
    expect_refused("rehearse Ann Bob --rounds 0", "--rounds")
  })
}

test "a seed deals a rehearsal what it deals a turner's practice" (seed: u64, coin: u8)
    with scenarios {
  coins = 2 << Int(seed % 6)
  options = "--coins {coins} --rounds 3 --seed {seed}"
  with_tool(() => {
    practiced = deals_shown(output_of("practice --role turn {options}", "?\n".repeat(6)))

    // Spare lines are asked for again, so these answers fit however a round goes.
    answers = "\n\n{Int(coin) % coins}\n\nblack bear\n?\n?\n".repeat(3)
    expect practiced.size == 3
    expect deals_shown(output_of("rehearse Ann Bob {options}", answers)) == practiced
  })
}

test "a rehearsal with no slips passes each secret, and swaps the roles" with scenarios {
  with_tool(() => {
    replies = "\n56\n\nblue ant\n\n9\n\nGreen-Cat\n"
    expect output_of("rehearse Ann Bob --rounds 2 --seed 3", replies) == """
      {rehearsal_opening}

      Round 1 of 2: Ann turns, and Bob reads.

      Ann, press Enter when Bob has looked away. The audience whispers "blue ant", and lays out:

            0 1 2 3 4 5 6 7
         0  ○ ○ ○ ○ ○ ○ ● ●
         8  ○ ○ ● ● ○ ○ ○ ●
        16  ○ ● ● ○ ○ ● ● ○
        24  ● ○ ● ○ ○ ● ● ●
        32  ○ ● ○ ● ● ○ ● ●
        40  ● ● ○ ● ○ ● ○ ●
        48  ● ○ ● ● ○ ○ ● ●
        56  ○ ○ ○ ○ ● ● ○ ●

      Which coin do you turn? {wipe}
      Bob, press Enter to walk in. Your partner has turned a coin. You walk in and see:

            0 1 2 3 4 5 6 7
         0  ○ ○ ○ ○ ○ ○ ● ●
         8  ○ ○ ● ● ○ ○ ○ ●
        16  ○ ● ● ○ ○ ● ● ○
        24  ● ○ ● ○ ○ ● ● ●
        32  ○ ● ○ ● ● ○ ● ●
        40  ● ● ○ ● ○ ● ○ ●
        48  ● ○ ● ● ○ ○ ● ●
        56  ● ○ ○ ○ ● ● ○ ●

      What is the secret called?{" "}
      The audience whispered "blue ant".
      Ann turned coin 56 in 0 s, and Bob said "blue ant" in 0 s.
      The secret was passed.

      Round 2 of 2: Bob turns, and Ann reads.

      Bob, press Enter when Ann has looked away. The audience whispers "green cat", and lays out:

            0 1 2 3 4 5 6 7
         0  ● ○ ○ ○ ● ○ ● ○
         8  ● ○ ● ● ● ● ● ●
        16  ● ○ ○ ● ○ ● ○ ○
        24  ○ ● ○ ○ ● ● ○ ○
        32  ● ● ○ ● ● ● ● ●
        40  ○ ● ○ ● ○ ○ ○ ○
        48  ○ ○ ○ ○ ○ ● ● ●
        56  ● ● ● ○ ● ● ○ ○

      Which coin do you turn? {wipe}
      Ann, press Enter to walk in. Your partner has turned a coin. You walk in and see:

            0 1 2 3 4 5 6 7
         0  ● ○ ○ ○ ● ○ ● ○
         8  ● ● ● ● ● ● ● ●
        16  ● ○ ○ ● ○ ● ○ ○
        24  ○ ● ○ ○ ● ● ○ ○
        32  ● ● ○ ● ● ● ● ●
        40  ○ ● ○ ● ○ ○ ○ ○
        48  ○ ○ ○ ○ ○ ● ● ●
        56  ● ● ● ○ ● ● ○ ○

      What is the secret called?{" "}
      The audience whispered "green cat".
      Bob turned coin 9 in 0 s, and Ann said "green cat" in 0 s.
      The secret was passed.

      You passed 2 of 2 secrets.
      Ann: 1 of 1 turned right, 1 of 1 read right.
      Bob: 1 of 1 turned right, 1 of 1 read right.

      """
  })
}

test "after the wipe, the reader sees just the tray that was left" with scenarios {
  with_tool(() => {
    // Coin 4 would be right.
    (coin, faces) = each((4, "● ● ● ○ ○ ○ ● ○"), (0, "○ ● ● ○ ● ○ ● ○"), (7, "● ● ● ○ ● ○ ● ●"))
    process = start_command("rehearse Ann Bob --coins 8 --seed 2")
    process.type_text("\n{coin}\n")
    expect process.wait_for_exit(1s) is none
    expect process.stdout().ends_with("turn? {wipe}\nBob, press Enter to walk in. ")

    process.type_text("\n")
    expect process.wait_for_exit(1s) is none
    expect process.stdout().cut_text(wipe).1 == """

      Bob, press Enter to walk in. Your partner has turned a coin. You walk in and see:

            0 1 2 3 4 5 6 7
         0  {faces}

      What is the secret called?{" "}
      """

    process.close_input()
    expect process.wait_for_exit(1s) == 0
  })
}

test "only a coin on the tray or a secret's name is an answer, and the rest cost nothing"
    with scenarios {
  with_tool(() => {
    replies = "\nnone\n?\n8\n4\n\n5\n?\nwhite hare\neh\n5\n"
    expect output_of("rehearse Ann Bob --coins 8 --rounds 1 --seed 2", replies) == """
      {rehearsal_opening}

      Round 1 of 1: Ann turns, and Bob reads.

      Ann, press Enter when Bob has looked away. The audience whispers "black fox", and lays out:

            0 1 2 3 4 5 6 7
         0  ● ● ● ○ ● ○ ● ○

      Which coin do you turn? Type a coin from 0 to 7, or q to stop.

      Which coin do you turn? Type a coin from 0 to 7, or q to stop.

      Which coin do you turn? Type a coin from 0 to 7, or q to stop.

      Which coin do you turn? {wipe}
      Bob, press Enter to walk in. Your partner has turned a coin. You walk in and see:

            0 1 2 3 4 5 6 7
         0  ● ● ● ○ ○ ○ ● ○

      What is the secret called? Type a color and an animal, or q to stop.

      What is the secret called? Type a color and an animal, or q to stop.

      What is the secret called?{" "}
      The audience whispered "black fox".
      Ann turned coin 4 in 0 s, and Bob said "white hare" in 0 s.
      The secret was lost: Ann turned the right coin, and Bob slipped.

      Bob, what number did you make the tray? Type a number, ? to be shown, or q to stop.

      Bob, what number did you make the tray? Right.

      No, that is secret 63. Secret 5 is black fox: black is 0, and fox adds 5.

      You passed 0 of 1 secret.
      Ann: 1 of 1 turned right, 0 of 0 read right.
      Bob: 0 of 0 turned right, 0 of 1 read right. Slips: name (1).

      """
  })
}

test "each conjuror is timed from their tray being shown to their answer" with scenarios {
  with_tool(() => {
    process = start_command("rehearse Ann Bob --coins 8 --rounds 1 --seed 2")
    replies = [
      (100s, ""),
      (2s, "none"),
      (1900ms, "4"),
      (200s, ""),
      (1h, "5"),
      (7100ms, "black fox"),
    ]
    for (thinking, line) in replies {
      expect process.wait_for_exit(thinking) is none
      process.type_text("{line}\n")
    }

    expect process.wait_for_exit(1s) == 0
    expect process.stdout()
      .contains("\nAnn turned coin 4 in 3 s, and Bob said \"black fox\" in 3607 s.\n")
  })
}

test "an Enter that's typed ahead starts the reader's clock" with scenarios {
  with_tool(() => {
    process = start_command("rehearse Ann Bob --coins 8 --rounds 1 --seed 2")
    process.type_text("\n4\n\n")
    expect process.wait_for_exit(5500ms) is none
    process.type_text("black fox\n")
    expect process.wait_for_exit(1s) == 0
    expect process.stdout().contains("Bob said \"black fox\" in 5 s.")
  })
}

test "stopping before the reader has answered scores nothing, and gives nothing away"
    with scenarios {
  with_tool(() => {
    replies = each("", "\n", "\n4\n", "\n5\n", "\n4\n\n", "\n5\n\n") + each("", "q\nblack fox\n")
    screen = output_of("rehearse Ann Bob --coins 8 --seed 2", replies)
    expect not screen.contains("whispered") and screen.ends_with("""

      You passed 0 of 0 secrets.
      Ann: 0 of 0 turned right, 0 of 0 read right.
      Bob: 0 of 0 turned right, 0 of 0 read right.

      """)
  })
}

test "a rehearsal's verdict repeats a short name in full" with scenarios {
  with_tool(() => {
    replies = "\n5\n\nRC\n\n3\n\nwh ha\n8\n"
    expect output_of("rehearse Ann Bob --coins 16 --rounds 2 --seed 3", replies) == """
      {rehearsal_opening}

      Round 1 of 2: Ann turns, and Bob reads.

      Ann, press Enter when Bob has looked away. The audience whispers "red cat", and lays out:

            0 1 2 3 4 5 6 7
         0  ○ ○ ○ ○ ○ ○ ● ●
         8  ○ ○ ● ● ○ ○ ○ ●

      Which coin do you turn? {wipe}
      Bob, press Enter to walk in. Your partner has turned a coin. You walk in and see:

            0 1 2 3 4 5 6 7
         0  ○ ○ ○ ○ ○ ● ● ●
         8  ○ ○ ● ● ○ ○ ○ ●

      What is the secret called?{" "}
      The audience whispered "red cat".
      Ann turned coin 5 in 0 s, and Bob said "red cat" in 0 s.
      The secret was passed.

      Round 2 of 2: Bob turns, and Ann reads.

      Bob, press Enter when Ann has looked away. The audience whispers "red ant", and lays out:

            0 1 2 3 4 5 6 7
         0  ● ○ ○ ○ ● ○ ● ○
         8  ● ○ ● ● ● ● ● ●

      Which coin do you turn? {wipe}
      Ann, press Enter to walk in. Your partner has turned a coin. You walk in and see:

            0 1 2 3 4 5 6 7
         0  ● ○ ○ ● ● ○ ● ○
         8  ● ○ ● ● ● ● ● ●

      What is the secret called?{" "}
      The audience whispered "red ant".
      Bob turned coin 3 in 0 s, and Ann said "white hare" in 0 s.
      The secret was lost: Bob turned the right coin, and Ann slipped.

      Ann, what number did you make the tray? Right.

      No, that is secret 63. Secret 8 is red ant: red is 8, and ant adds 0.

      You passed 1 of 2 secrets.
      Ann: 1 of 1 turned right, 0 of 1 read right. Slips: name (1).
      Bob: 1 of 1 turned right, 1 of 1 read right.

      """
  })
}

test "a turner's wrong number is traced to its mask, and the reader isn't blamed" with scenarios {
  with_tool(() => {
    replies = "\n1\n\nred goat\n11\n"
    expect output_of("rehearse Ann Bob --coins 16 --rounds 1 --seed 3", replies) == """
      {rehearsal_opening}

      Round 1 of 1: Ann turns, and Bob reads.

      Ann, press Enter when Bob has looked away. The audience whispers "red cat", and lays out:

            0 1 2 3 4 5 6 7
         0  ○ ○ ○ ○ ○ ○ ● ●
         8  ○ ○ ● ● ○ ○ ○ ●

      Which coin do you turn? {wipe}
      Bob, press Enter to walk in. Your partner has turned a coin. You walk in and see:

            0 1 2 3 4 5 6 7
         0  ○ ● ○ ○ ○ ○ ● ●
         8  ○ ○ ● ● ○ ○ ○ ●

      What is the secret called?{" "}
      The audience whispered "red cat".
      Ann turned coin 1 in 0 s, and Bob said "red goat" in 0 s.
      The secret was lost: Ann slipped, and Bob read the tray right.

      Ann, what number did you make the tray? No, 11 goes wrong at mask 4.

            mask 4
            0 1 2 3 4 5 6 7
         0  · · · · ○ ○ ● ●
         8  · · · · ○ ○ ○ ●
            3 heads: odd

      Mask 4 is odd, but you left out its 4.
      Add up the odd masks: the tray spells 1 + 2 + 4 + 8 = 15.

                    8  4  2  1
            tray    1  1  1  1  = 15
            secret  1  0  1  0  = 10
            coin    0  1  0  1  = 5

      Put a 1 wherever the tray and the secret differ, and turn coin 5.

      You passed 0 of 1 secret.
      Ann: 0 of 1 turned right, 0 of 0 read right. Slips: mask 4 (1).
      Bob: 0 of 0 turned right, 1 of 1 read right.

      """
  })
}

test "? or a number that's too large is shown the working, and counts no slip" with scenarios {
  with_tool(() => {
    replies = "\n6\n\nblack bear\n?\n9\n"
    expect output_of("rehearse Zoë 'The Great Al' --coins 8 --rounds 1 --seed 5", replies) == """
      {rehearsal_opening}

      Round 1 of 1: Zoë turns, and The Great Al reads.

      Zoë, press Enter when The Great Al has looked away. The audience whispers "black eel", and lays out:

            0 1 2 3 4 5 6 7
         0  ● ○ ○ ● ○ ● ● ○

      Which coin do you turn? {wipe}
      The Great Al, press Enter to walk in. Your partner has turned a coin. You walk in and see:

            0 1 2 3 4 5 6 7
         0  ● ○ ○ ● ○ ● ○ ○

      What is the secret called?{" "}
      The audience whispered "black eel".
      Zoë turned coin 6 in 0 s, and The Great Al said "black bear" in 0 s.
      The secret was lost: Zoë and The Great Al both slipped.

      Zoë, what number did you make the tray?{" "}
      The Great Al, what number did you make the tray?{" "}
      Zoë's working:

            mask 1              mask 2              mask 4
            0 1 2 3 4 5 6 7     0 1 2 3 4 5 6 7     0 1 2 3 4 5 6 7
         0  · ○ · ● · ● · ○     · · ○ ● · · ● ○     · · · · ○ ● ● ○
            2 heads: even       2 heads: even       2 heads: even

      No mask is odd, so the tray spells 0.

                    4  2  1
            tray    0  0  0  = 0
            secret  1  0  0  = 4
            coin    1  0  0  = 4

      Put a 1 wherever the tray and the secret differ, and turn coin 4.

      The Great Al's working:
      No, 8 coins can only spell 0 to 7.

            mask 1              mask 2              mask 4
            0 1 2 3 4 5 6 7     0 1 2 3 4 5 6 7     0 1 2 3 4 5 6 7
         0  · ○ · ● · ● · ○     · · ○ ● · · ○ ○     · · · · ○ ● ○ ○
            2 heads: even       1 head: odd         1 head: odd

      Add up the odd masks: the tray spells 2 + 4 = 6.

      Secret 6 is black goat: black is 0, and goat adds 6.

      You passed 0 of 1 secret.
      Zoë: 0 of 1 turned right, 0 of 0 read right.
      The Great Al: 0 of 0 turned right, 0 of 1 read right.

      """
  })
}

test "two slips that cancel don't pass the secret, and both are traced" with scenarios {
  with_tool(() => {
    replies = "\n5\n\nblack fox\n1\n5\n"
    expect output_of("rehearse Ann Bob --coins 8 --rounds 1 --seed 2", replies) == """
      {rehearsal_opening}

      Round 1 of 1: Ann turns, and Bob reads.

      Ann, press Enter when Bob has looked away. The audience whispers "black fox", and lays out:

            0 1 2 3 4 5 6 7
         0  ● ● ● ○ ● ○ ● ○

      Which coin do you turn? {wipe}
      Bob, press Enter to walk in. Your partner has turned a coin. You walk in and see:

            0 1 2 3 4 5 6 7
         0  ● ● ● ○ ● ● ● ○

      What is the secret called?{" "}
      The audience whispered "black fox".
      Ann turned coin 5 in 0 s, and Bob said "black fox" in 0 s.
      Ann and Bob both slipped. The slips cancelled, so it doesn't count as passed.

      Ann, what number did you make the tray?{" "}
      Bob, what number did you make the tray?{" "}
      Ann's working:
      Right.

      No, your partner would read black eel, which is secret 4.
      Your 5 goes wrong in column 1.
      That's the secret's own number. Combine it with the tray's.

                    4  2  1
            tray    0  0  1  = 1
            secret  1  0  1  = 5
            coin    1  0  0  = 4

      Put a 1 wherever the tray and the secret differ, and turn coin 4.

      Bob's working:
      No, 5 goes wrong at mask 1.

            mask 1
            0 1 2 3 4 5 6 7
         0  · ● · ○ · ● · ○
            2 heads: even

      Mask 1 is even, but you added its 1.
      Only mask 4 is odd, so the tray spells 4.

      Secret 4 is black eel: black is 0, and eel adds 4.

      You passed 0 of 1 secret.
      Ann: 0 of 1 turned right, 0 of 0 read right. Slips: coin (1).
      Bob: 0 of 0 turned right, 0 of 1 read right. Slips: mask 1 (1).

      """
  })
}

test "when both slipped, both give their number before either is shown any working" with scenarios {
  with_tool(() => {
    replies = "\n3\n\nbla a\n1\n0\n"
    expect output_of("rehearse Ann Bob --coins 8 --rounds 1 --seed 2", replies) == """
      {rehearsal_opening}

      Round 1 of 1: Ann turns, and Bob reads.

      Ann, press Enter when Bob has looked away. The audience whispers "black fox", and lays out:

            0 1 2 3 4 5 6 7
         0  ● ● ● ○ ● ○ ● ○

      Which coin do you turn? {wipe}
      Bob, press Enter to walk in. Your partner has turned a coin. You walk in and see:

            0 1 2 3 4 5 6 7
         0  ● ● ● ● ● ○ ● ○

      What is the secret called?{" "}
      The audience whispered "black fox".
      Ann turned coin 3 in 0 s, and Bob said "black ant" in 0 s.
      The secret was lost: Ann and Bob both slipped.

      Ann, what number did you make the tray?{" "}
      Bob, what number did you make the tray?{" "}
      Ann's working:
      Right.

      No, your partner would read black cat, which is secret 2.
      Your 3 goes wrong in columns 1, 2 and 4.

                    4  2  1
            tray    0  0  1  = 1
            secret  1  0  1  = 5
            coin    1  0  0  = 4

      Put a 1 wherever the tray and the secret differ, and turn coin 4.

      Bob's working:
      No, 0 goes wrong at mask 2.

            mask 2
            0 1 2 3 4 5 6 7
         0  · · ● ● · · ● ○
            3 heads: odd

      Mask 2 is odd, but you left out its 2.
      Only mask 2 is odd, so the tray spells 2.

      Secret 2 is black cat: black is 0, and cat adds 2.

      You passed 0 of 1 secret.
      Ann: 0 of 1 turned right, 0 of 0 read right. Slips: coin (1).
      Bob: 0 of 0 turned right, 0 of 1 read right. Slips: mask 2 (1).

      """
  })
}

test "stopping at the turner's number asks the reader nothing, and shows no working"
    with scenarios {
  with_tool(() => {
    expect output_of("rehearse Ann Bob --coins 8 --seed 2", "\n3\n\nbla a\nq\n0\n").ends_with("""
      The secret was lost: Ann and Bob both slipped.

      Ann, what number did you make the tray?{" "}
      You passed 0 of 1 secret.
      Ann: 0 of 1 turned right, 0 of 0 read right.
      Bob: 0 of 0 turned right, 0 of 1 read right.

      """)
  })
}

test "stopping at the reader's number still shows and counts the turner's" with scenarios {
  with_tool(() => {
    replies = "\n3\n\nba\nbx\nbla a\n3\neh\nq\n"
    expect output_of("rehearse Ann Bob --coins 8 --rounds 2 --seed 2", replies).ends_with("""
      What is the secret called? {three_letters}

      What is the secret called? Type a color and an animal, or q to stop.

      What is the secret called?{" "}
      The audience whispered "black fox".
      Ann turned coin 3 in 0 s, and Bob said "black ant" in 0 s.
      The secret was lost: Ann and Bob both slipped.

      Ann, what number did you make the tray?{" "}
      Bob, what number did you make the tray? Type a number, ? to be shown, or q to stop.

      Bob, what number did you make the tray?{" "}
      Ann's working:
      No, 3 goes wrong at mask 2.

            mask 2
            0 1 2 3 4 5 6 7
         0  · · ● ○ · · ● ○
            2 heads: even

      Mask 2 is even, but you added its 2.
      Only mask 1 is odd, so the tray spells 1.

                    4  2  1
            tray    0  0  1  = 1
            secret  1  0  1  = 5
            coin    1  0  0  = 4

      Put a 1 wherever the tray and the secret differ, and turn coin 4.

      You passed 0 of 1 secret.
      Ann: 0 of 1 turned right, 0 of 0 read right. Slips: mask 2 (1).
      Bob: 0 of 0 turned right, 0 of 1 read right.

      """)
  })
}

test "a round that's stopped in its tracing is still scored" with scenarios {
  with_tool(() => {
    replies = "\n2\n\nblack cat\n"
    expect output_of("rehearse Ann Bob --coins 4 --rounds 3 --seed 9", replies) == """
      {rehearsal_opening}

      Round 1 of 3: Ann turns, and Bob reads.

      Ann, press Enter when Bob has looked away. The audience whispers "black bear", and lays out:

            0 1 2 3
         0  ○ ○ ○ ○

      Which coin do you turn? {wipe}
      Bob, press Enter to walk in. Your partner has turned a coin. You walk in and see:

            0 1 2 3
         0  ○ ○ ● ○

      What is the secret called?{" "}
      The audience whispered "black bear".
      Ann turned coin 2 in 0 s, and Bob said "black cat" in 0 s.
      The secret was lost: Ann slipped, and Bob read the tray right.

      Ann, what number did you make the tray?{" "}

      You passed 0 of 1 secret.
      Ann: 0 of 1 turned right, 0 of 0 read right.
      Bob: 0 of 0 turned right, 1 of 1 read right.

      """
  })
}

test "each conjuror is scored on the tray that they saw" with scenarios {
  with_tool(() => {
    // Coin 4 passes black fox, and coin 5 leaves a tray that spells black eel.
    (coin, name, turned, read) = each(
      (4, "black fox", 1, 1),
      (4, "black eel", 1, 0),
      (5, "black eel", 0, 1),
      (5, "black fox", 0, 0),
    )

    expect output_of("rehearse Ann Bob --coins 8 --seed 2", "\n{coin}\n\n{name}\n").ends_with("""
      You passed {turned * read} of 1 secret.
      Ann: {turned} of 1 turned right, 0 of 0 read right.
      Bob: 0 of 0 turned right, {read} of 1 read right.

      """)
  })
}

test "slips add up over both roles, and an unfinished round isn't scored" with scenarios {
  with_tool(() => {
    replies =
      "\n2\n\nblack ant\n0\n\n3\n\nblack cat\n2\n\n0\n\nblack bear\n1\n\n2\n\nblack bear\n\n2\nq\n"
    expect output_of("rehearse Ann Bob --coins 4 --seed 1", replies) == """
      {rehearsal_opening}

      Round 1 of 6: Ann turns, and Bob reads.

      Ann, press Enter when Bob has looked away. The audience whispers "black cat", and lays out:

            0 1 2 3
         0  ● ○ ● ○

      Which coin do you turn? {wipe}
      Bob, press Enter to walk in. Your partner has turned a coin. You walk in and see:

            0 1 2 3
         0  ● ○ ○ ○

      What is the secret called?{" "}
      The audience whispered "black cat".
      Ann turned coin 2 in 0 s, and Bob said "black ant" in 0 s.
      The secret was lost: Ann slipped, and Bob read the tray right.

      Ann, what number did you make the tray? No, 0 goes wrong at mask 2.

            mask 2
            0 1 2 3
         0  · · ● ○
            1 head: odd

      Mask 2 is odd, but you left out its 2.
      Only mask 2 is odd, so the tray spells 2.

                    2  1
            tray    1  0  = 2
            secret  1  0  = 2
            coin    0  0  = 0

      Put a 1 wherever the tray and the secret differ, and turn coin 0.

      Round 2 of 6: Bob turns, and Ann reads.

      Bob, press Enter when Ann has looked away. The audience whispers "black bear", and lays out:

            0 1 2 3
         0  ○ ○ ● ○

      Which coin do you turn? {wipe}
      Ann, press Enter to walk in. Your partner has turned a coin. You walk in and see:

            0 1 2 3
         0  ○ ○ ● ●

      What is the secret called?{" "}
      The audience whispered "black bear".
      Bob turned coin 3 in 0 s, and Ann said "black cat" in 0 s.
      The secret was lost: Bob turned the right coin, and Ann slipped.

      Ann, what number did you make the tray? No, 2 goes wrong at masks 1 and 2.

            mask 1              mask 2
            0 1 2 3             0 1 2 3
         0  · ○ · ●             · · ● ●
            1 head: odd         2 heads: even

      Mask 1 is odd, but you left out its 1.
      Mask 2 is even, but you added its 2.
      Only mask 1 is odd, so the tray spells 1.

      Secret 1 is black bear: black is 0, and bear adds 1.

      Round 3 of 6: Ann turns, and Bob reads.

      Ann, press Enter when Bob has looked away. The audience whispers "black ant", and lays out:

            0 1 2 3
         0  ● ● ○ ○

      Which coin do you turn? {wipe}
      Bob, press Enter to walk in. Your partner has turned a coin. You walk in and see:

            0 1 2 3
         0  ○ ● ○ ○

      What is the secret called?{" "}
      The audience whispered "black ant".
      Ann turned coin 0 in 0 s, and Bob said "black bear" in 0 s.
      The secret was lost: Ann slipped, and Bob read the tray right.

      Ann, what number did you make the tray? Right.

      No, your partner would read black bear, which is secret 1.
      Your 0 goes wrong in column 1.
      That's the secret's own number. Combine it with the tray's.

                    2  1
            tray    0  1  = 1
            secret  0  0  = 0
            coin    0  1  = 1

      Put a 1 wherever the tray and the secret differ, and turn coin 1.

      Round 4 of 6: Bob turns, and Ann reads.

      Bob, press Enter when Ann has looked away. The audience whispers "black bear", and lays out:

            0 1 2 3
         0  ○ ● ● ○

      Which coin do you turn? {wipe}
      Ann, press Enter to walk in. Your partner has turned a coin. You walk in and see:

            0 1 2 3
         0  ○ ● ○ ○

      What is the secret called?{" "}
      The audience whispered "black bear".
      Bob turned coin 2 in 0 s, and Ann said "black bear" in 0 s.
      The secret was passed.

      Round 5 of 6: Ann turns, and Bob reads.

      Ann, press Enter when Bob has looked away. The audience whispers "black cat", and lays out:

            0 1 2 3
         0  ● ○ ○ ○

      Which coin do you turn? {wipe}
      Bob, press Enter to walk in.{" "}
      You passed 1 of 4 secrets.
      Ann: 0 of 2 turned right, 1 of 2 read right. Slips: mask 2 (2), mask 1 (1), coin (1).
      Bob: 2 of 2 turned right, 2 of 2 read right.

      """
  })
}

test "however two partners slip, the verdicts and the score match their own" (
  seed: u64,
  plans: Plans,
) with scenarios {
  with_tool(() => partners.rehearse(2 << Int(seed % 6), seed, plans))
}

test "every kind of slip is traced and scored, in both roles on every size of tray" with scenarios {
  makings: List<partners.Making> = [:right, :off_by(0), :off_by(37), :too_large(0), :shown]
  namings: List<partners.Naming> = [:spelled, :whispered, :secret(63)]
  var plans = List<partners.Plan>()
  for coin in [partners.Coin.right, :off_by(21)] {
    for naming in namings {
      for making in makings {
        plans.push(partners.Plan { coin, naming, turner_makes: making, reader_makes: making })
      }
    }
  }

  coins = each(2, 4, 8, 16, 32, 64)
  with_tool(() => partners.rehearse(coins, 1, plans))
}
