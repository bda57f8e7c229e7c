test "a guided round asks about each mask first" {
  tray = Tray(4, 0b0110)
  expect Round(:read, tray, 1).questions(true) == [:count(0), :count(1), :number, :name]
  expect Round(:turn, tray, 1).questions(false) == [:number, :coin]
}

test "a round worked by hand" {
  round = Round(:turn, Tray(8, 0b0010_1100), 6)
  expect round.questions(true).map(question => round.right_answer(question)) == [2, 2, 1, 4, 2]
}

test "only the coin that passes the secret is marked right" (word: u64, secret: Number) {
  round = Round(:turn, Tray(64, word), secret)
  for coin in 0..64 {
    passes = trick.read_coin_by_coin(word ^ (u64(1) << coin)) == secret
    expect round.is_right(:coin, coin) == passes
    expect not round.is_right(:coin, coin + 64)
  }
}

test "every secret is dealt" {
  var rng = random.new(1), dealt = Set<Int>()
  coins = each(2, 8, 64)
  for _ in 0..1000 { dealt.add(deal(edit rng, :read, coins).secret) }
  expect dealt.size == coins
}

test "replies" {
  expect Question.coin.parse_reply(" 70 ") == :answer(70)
  expect Question.coin.parse_reply("None") == :no_coin
  expect Question.name.parse_reply("Green cat") == :answer(34)
  expect Question.name.parse_reply("34") == :unclear
  expect Question.number.parse_reply(each("", "-1", "none", "red ant", "9".repeat(30))) == :unclear
  expect is_quit(each("q", " QUIT")) and not is_quit("")
  expect Question.number.parse_reply("?") == :show_me
}

test "only the count of the heads under a mask is marked right" (word: u64, mask: Mask) {
  round = Round(each(Role.all), Tray(each(2, 8, 64), word), 1)
  var count = 0
  for coin in 0..round.tray.coins {
    count += Int((round.tray.heads >> coin) & 1 == 1 and (coin / 2.pow(mask)) % 2 == 1)
  }

  for answer in 0..=64 {
    expect round.is_right(:count(mask), answer) == (answer == count)
  }
}
