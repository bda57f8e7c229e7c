import ./tray { Tray }

// Bob turns, and Ann reads.
fn performed(tray: Tray, secret: Number, coin: Number, named: Number) -> Performance {
  turning = Round(:turn, tray, secret)
  Performance(
    turn: Part { conjuror: 1, round: turning, answer: coin, took: 61_999ms },
    reading: Part {
      conjuror: 0,
      round: quiz.reading_of(tray.turned(coin)),
      answer: named,
      took: 2s,
    },
  )
}

// The tray spells 4, so coin 2 passes secret 6, and coin 7 leaves a tray that spells 3.
fn report_of(coin: Number, named: Number) -> Text {
  performed(Tray(8, 0b0010_1100), 6, coin, named).report(["Ann", "Bob"])
}

test "the report gives the secret, both answers and the whole seconds" {
  expect report_of(2, 6) == """
    The audience whispered "black goat".
    Bob turned coin 2 in 61 s, and Ann said "black goat" in 2 s.
    The secret was passed.
    """
}

test "the report says who slipped" {
  expect report_of(7, 3)
    .ends_with("\nThe secret was lost: Bob slipped, and Ann read the tray right.")
  expect report_of(2, 63)
    .ends_with("\nThe secret was lost: Bob turned the right coin, and Ann slipped.")
  expect report_of(7, 0).ends_with("\nThe secret was lost: Bob and Ann both slipped.")
  expect report_of(7, 6)
    .ends_with("\nBob and Ann both slipped. The slips cancelled, so it doesn't count as passed.")
}

test "of all the pairs of answers, just one passes the secret" (word: u64, whispered: Number) {
  tray = Tray(each(2, 8, 64), word)
  var counts = Map<Verdict, Int>()
  for coin in 0..tray.coins {
    for named in 0..64 {
      counts.increment(performed(tray, whispered % tray.coins, coin, named).verdict())
    }
  }

  wrong_coins = tray.coins - 1
  expect Verdict.all.map(verdict => counts.get(verdict) else 0)
    == [1, wrong_coins, 63, wrong_coins * 62, wrong_coins]
}
