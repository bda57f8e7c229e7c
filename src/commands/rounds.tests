// A round, as `learn` and `practice` both play it: the counts, the number, and the coin or name.
import server/scenarios
import /src/by_hand { other_than, weights_in }
import /src/main { output_of, with_tool }
import /src/pupil
import ./transcripts { transcript }

type Counting = right | miscounted | shown

// Gives each command that plays a round of this kind, in each role, with the index of the round's
// first reply.
fn each_round(masks: Int, is_guided: Bool) -> (Text, Int) {
  practice = "practice --rounds 1 --coins {1 << masks}{if is_guided { " --guided" } else { "" }}"

  // A lesson takes two presses of Enter. It then has a reading round and a turning one that are
  // guided, and the same two unguided.
  guided_steps = masks + 2
  (first, steps) = if is_guided { (2, guided_steps) } else { (2 + 2 * guided_steps, 2) }
  each(
    ("{practice} --role read", 0),
    ("{practice} --role turn", 0),
    ("learn --lesson {masks}", first),
    ("learn --lesson {masks}", first + steps),
  )
}

// Answers right up to a step, types what `reply` makes of that step's number, and then stops.
fn sit_up_to(arguments: Str, step: Int, reply: fn(Int) -> Text) -> Text {
  pupil.sit_through(arguments, (index, answer) => {
    if index < step { return answer }
    if index > step { return "q" }
    reply(answer.to_int() else panic("the pupil's answer isn't a number"))
  })
}

// Returns what was said of the one wrong number, up to the next question.
fn number_correction(screen: Str) -> Text {
  [_, rest] = screen.split_text("What number does the tray spell? No, ").list()
    else panic("there wasn't just one wrong number")
  "No, {rest.cut_text("\n\nWh").0}"
}

fn sum_line(spelled: Int) -> Text {
  if spelled == 0 { return "No mask is odd, so the tray spells 0." }
  if spelled.count_ones() == 1 {
    return "Only mask {spelled} is odd, so the tray spells {spelled}."
  }

  sum = weights_in(spelled).map(weight => "{weight}").join(" + ")
  "Add up the odd masks: the tray spells {sum} = {spelled}."
}

// Plays the output on an 80 by 24 screen. Whenever a count is asked for, each row of the tray that
// has a coin under that mask has to be on it.
fn expect_coins_in_view(printed: Str, coins: Int) {
  lines = printed.lines()
  var screen = List<Text>(), first_row = 0
  for at, line in lines {
    if line.ends_with("see:") or line.ends_with("lays out:") { first_row = at + 3 }

    // The learner's Enter ends the question's line, so the response starts another.
    var rest = line
    if line.starts_with("How many heads") {
      (question, response) = line.cut_text("? ")
      screen.push(question)
      weight = pupil.number_in(question)
      for coin in 0..coins {
        if (coin & weight) != 0 {
          expect screen.last_items(24).has(lines[first_row + coin / 8])
        }
      }

      rest = response else panic("a question has no question mark")
    }

    screen.push(rest)
    screen.grow_by(rest.char_count() / 80, "(wrapped)")
  }
}

test "an unclear reply is asked again, and costs nothing" with scenarios {
  with_tool(() => {
    screen = pupil.sit_through("practice --rounds 1", (index, answer) => {
      if index % 2 == 0 { "um" } else { answer }
    })

    expect screen.contains("Type a number") and screen.contains("Type a color and an animal")
    expect screen.ends_with("You got 1 of 1 round right.\n")
  })
}

test "asking to be shown works through the step that was asked, and no other" with scenarios {
  with_tool(() => {
    screen = output_of("practice --guided --coins 4 --rounds 2 --seed 2", "?\n".repeat(8))
    shown = screen.split_text("? \n").list()[1..]
    expect screen.count("\n   0  ● ○ ● ○\n") == 2 and shown.size == 8

    // Both rounds have that tray, so they start with the same three steps.
    for first in [0, 4] {
      expect shown[first].lines()[..5]
        == ["      mask 1", "      0 1 2 3", "   0  · ○ · ○", "      0 heads: even", ""]
      expect shown[first + 1].lines()[..5]
        == ["      mask 2", "      0 1 2 3", "   0  · · ● ○", "      1 head: odd", ""]
      expect shown[first + 2].lines()[..6] == [
        "      mask 1              mask 2",
        "      0 1 2 3             0 1 2 3",
        "   0  · ○ · ○             · · ● ○",
        "      0 heads: even       1 head: odd",
        "",
        "Only mask 2 is odd, so the tray spells 2.",
      ]
    }

    expect shown[3].starts_with("Secret 2 is black cat: black is 0, and cat adds 2.\n")
    expect shown[7].contains("differ, and turn coin 0.\n")
  })
}

test "turning no coin is a mistake" with scenarios {
  with_tool(() => {
    screen = pupil.sit_through("practice --role turn --rounds 2", (index, answer) => {
      if index == 1 { "none" } else { answer }
    })

    expect screen.contains("you always turn one coin") and not screen.contains("You walk in")
    expect screen.ends_with("You got 1 of 2 rounds right.\n")
  })
}

test "a wrong coin is told which of the usual slips would give it" with scenarios {
  with_tool(() => {
    replies = "15\n23\n10\n14\n4\n4\n11\n5\n"
    screen = output_of("practice --role turn --coins 16 --rounds 4 --seed 1", replies)
    for slip in ["Did you add?", "Did you keep", "the tray's own number", "Did you subtract?"] {
      expect screen.count(slip) == 1
    }

    expect screen == transcript("practice_usual_slips")
  })
}

test "after a miscount, the tray is drawn again, and the counts are listed at the end"
    with scenarios {
  with_tool(() => {
    replies = "17\n0\n16\n16\n18\n21\n33\ngb\n"
    screen = output_of("practice --guided --role read --rounds 1 --seed 1", replies)
    expect screen.count("\n   0  ● ○ ● ○ ○ ○ ● ●\n") == 2
    expect screen.contains(
      "\nMask 1: 17, mask 2: 16, mask 4: 16, mask 8: 16, mask 16: 18, mask 32: 21.\n"
    )
    expect screen == transcript("practice_miscount")
  })
}

test "the tray is drawn again after a count that's shown, but not after the last" with scenarios {
  with_tool(() => {
    replies = "?\n4\n4\n6\n8\n15\n"
    screen = output_of("practice --guided --role turn --coins 16 --rounds 1 --seed 19", replies)
    expect screen.contains("6 heads: even\n\n      0 1 2 3 4 5 6 7\n")
    expect screen.contains("5 heads: odd\n\nMask 1: 6, mask 2: 4, mask 4: 4, mask 8: 5.\n")
    expect screen == transcript("practice_count_shown")
  })
}

test "only a missed count on 16 coins or more brings back the tray and the counts" with scenarios {
  masks = each(1..=6)
  missed = each(0..1 << masks)  // A bit for each count.
  arguments = "practice --guided --rounds 1 --coins {1 << masks} --role turn --seed {missed}"
  with_tool(() => {
    var counts = List<Text>()
    screen = pupil.sit_through(arguments, (step, answer) => {
      if step >= masks { return "?" }  // Missing the number or the coin brings back nothing.
      counts.push("{1 << step}: {answer}")
      if (missed >> step) & 1 == 1 { "99" } else { answer }
    })

    // The tray is the third paragraph, and each count's response runs up to the next count.
    tray = screen.split_text("\n\n").list()[2]
    responses = screen.split_text("\nHow many heads").list()[1..]
    for step, response in responses {
      is_redrawn = masks >= 4 and (missed >> step) & 1 == 1 and step < masks - 1
      expect response.count("\n\n{tray}\n") == Int(is_redrawn)
    }

    is_listed = masks >= 4 and missed != 0
    expect screen.count("Mask 1: ") == Int(is_listed)
    expect screen.contains("\n\nMask {counts.join(", mask ")}.\n\nWhat number") == is_listed
  })
}

test "whichever counts are missed, the coins to count are in view at 80 by 24" with scenarios {
  masks = each(1..=6)
  missed = each(0..1 << (masks - 1))  // A bit for each count that another follows.

  // The largest number makes the longest correction, which takes two lines of the screen.
  slip = each("?", "{Int.max_value()}")
  (command, first_count) = each_round(masks, is_guided: true)
  with_tool(() => {
    printed = pupil.sit_through("{command} --seed 1", (index, answer) => {
      step = index - first_count
      if step >= masks { return "q" }
      if step >= 0 and (missed >> step) & 1 == 1 { slip } else { answer }
    })

    expect printed.contains("under mask {1 << (masks - 1)}? ")
    expect_coins_in_view(printed, 1 << masks)
  })
}

test "a guided round blames the sum, and not the masks that were counted right" with scenarios {
  with_tool(() => {
    arguments = "practice --role read --coins 16 --rounds 1 --seed 19 --guided"
    expect output_of(arguments, "5\n3\n3\n4\n8\nblack hare\n").ends_with("""
      How many heads are under mask 8? Right.

      What number does the tray spell? No, the counting is done, so the slip is in the sum.
      Add up the odd masks: the tray spells 1 + 2 + 4 = 7.

      What is the secret called? Right.

      You got 0 of 1 round right.

      """)
  })
}

test "a guided round doesn't blame a count again once it has been put right" with scenarios {
  with_tool(() => {
    replies = "0\n1\n1\n6\n2\n"
    screen = output_of("practice --role turn --coins 8 --rounds 1 --seed 21 --guided", replies)
    expect number_correction(screen) == """
      No, the counting is done, so the slip is in the sum.
      Only mask 4 is odd, so the tray spells 4.
      """
    expect screen == transcript("practice_miscount_then_wrong_sum")
  })
}

test "however the counts went, a guided round blames a wrong number on just the sum" (
  seed: u64,
  counts: [Counting; 6],
  slip: u8,
) with scenarios {
  masks = 1 + Int(seed % 6)
  coins = 1 << masks
  (command, first_count) = each_round(masks, is_guided: true)
  with_tool(() => {
    var spelled = 0
    screen = pupil.sit_through("{command} --seed {seed}", (index, answer) => {
      step = index - first_count
      if step < 0 or step == masks + 1 { return answer }
      if step > masks { return "q" }

      right = answer.to_int() else panic("the pupil's answer isn't a number")
      if step == masks {
        spelled = right
        return "{other_than(right, slip, coins)}"
      }

      match counts[step] {
        :right => answer
        :miscounted => "{right + 1}"
        :shown => "?"
      }
    })

    expect number_correction(screen)
      == "No, the counting is done, so the slip is in the sum.\n{sum_line(spelled)}"
    expect screen.ends_with("You got 0 of 1 round right.\n") or screen.contains("Try that again")
  })
}

test "a number that's too large is just told the sum in a guided round" with scenarios {
  with_tool(() => {
    arguments = "practice --role read --coins 8 --rounds 1 --seed 1 --guided"
    expect output_of(arguments, "0\n2\n1\n8\nblack eel\n").ends_with("""
      How many heads are under mask 4? Right.

      What number does the tray spell? No, 8 coins can only spell 0 to 7.
      Only mask 4 is odd, so the tray spells 4.

      What is the secret called? Right.

      You got 0 of 1 round right.

      """)
  })
}

test "an unguided round names just the masks that a number has wrong" (seed: u64, slip: u8)
    with scenarios {
  masks = 1 + Int(seed % 6)
  coins = 1 << masks
  misjudged = 1 + Int(slip) % (coins - 1)
  (command, step) = each_round(masks, is_guided: false)
  with_tool(() => {
    screen = sit_up_to("{command} --seed {seed}", step, right => "{right ^ misjudged}")
    blamed = number_correction(screen).lines().filter(line => line.starts_with("Mask "))
    expect blamed.map(line => line.words().list()[1].to_int() else 0) == weights_in(misjudged)
  })
}

test "the largest number that the tray could spell still has its masks blamed" with scenarios {
  with_tool(() => {
    arguments = "practice --role read --coins 8 --rounds 1 --seed 1"
    expect number_correction(output_of(arguments, "7\nblack eel\n")) == """
      No, 7 goes wrong at masks 1 and 2.

            mask 1              mask 2
            0 1 2 3 4 5 6 7     0 1 2 3 4 5 6 7
         0  · ○ · ○ · ○ · ○     · · ● ○ · · ● ○
            0 heads: even       2 heads: even

      Mask 1 is even, but you added its 1.
      Mask 2 is even, but you added its 2.
      Only mask 4 is odd, so the tray spells 4.
      """
  })
}

test "a number that's too large is shown every mask in an unguided round" with scenarios {
  with_tool(() => {
    arguments = "practice --role read --coins 8 --rounds 1 --seed 1"
    expect output_of(arguments, "8\nblack eel\n").ends_with("""
      What number does the tray spell? No, 8 coins can only spell 0 to 7.

            mask 1              mask 2              mask 4
            0 1 2 3 4 5 6 7     0 1 2 3 4 5 6 7     0 1 2 3 4 5 6 7
         0  · ○ · ○ · ○ · ○     · · ● ○ · · ● ○     · · · · ○ ○ ● ○
            0 heads: even       2 heads: even       1 head: odd

      Only mask 4 is odd, so the tray spells 4.

      What is the secret called? Right.

      You got 0 of 1 round right.

      """)
  })
}

test "an unguided round shows any number that's too large just what ? shows" (
  seed: u64,
  excess: Size,
) with scenarios {
  masks = 1 + Int(seed % 6)
  coins = 1 << masks
  (command, step) = each_round(masks, is_guided: false)
  with_tool(() => {
    asked = sit_up_to("{command} --seed {seed}", step, _ => "?")
    working = asked.cut_text("spell? \n").1 else panic("no working was shown")
    screen = sit_up_to("{command} --seed {seed}", step, _ => "{coins + excess}")
    expect number_correction(screen)
      == "No, {coins} coins can only spell 0 to {coins - 1}.\n\n{working.cut_text("\n\nWh").0}"
  })
}
