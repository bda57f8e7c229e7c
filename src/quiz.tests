import ./by_hand { count_under, heads_in, weights }

test "a guided round asks about each mask first" {
  tray = Tray(4, 0b0110)
  expect Round(:read, tray, 1).questions(true) == [:count(0), :count(1), :number, :name]
  expect Round(:turn, tray, 1).questions(false) == [:number, :coin]
}

test "a round worked by hand" {
  round = Round(:turn, Tray(8, 0b0010_1100), 6)
  expect round.questions(true).map(question => round.right_answer(question)) == [2, 2, 1, 4, 2]
}

test "only the coin that passes the secret is marked right" (word: u64, secret: Number) {
  round = Round(:turn, Tray(64, word), secret)
  for coin in 0..64 {
    passes = trick.read_coin_by_coin(word ^ (u64(1) << coin)) == secret
    expect round.is_right(:coin, coin) == passes
    expect not round.is_right(:coin, coin + 64)
  }
}

test "every secret is dealt" {
  var rng = random.new(1), dealt = Set<Int>()
  coins = each(2, 8, 64)
  for _ in 0..1000 { dealt.add(deal(edit rng, :read, coins).secret) }
  expect dealt.size == coins
}

// These tests of dealing use a fixed seed, so they can't fail by bad luck.
fn deal_many(count: Int, role: Role, coins: CoinCount) -> List<Round> {
  var rng = random.new(1)
  List.filled_by(count, _ => deal(edit rng, role, coins))
}

// Pearson's test of whether each of this many kinds is as likely as the others. It allows five
// standard deviations.
fn expect_even(drawn: [Int], kinds: Size) {
  var counts = List.filled(kinds, 0)
  for kind in drawn { counts[kind] += 1 }

  mean = F64(drawn.size) / F64(kinds)
  chi_squared = counts.sum(count => (F64(count) - mean).powi(2) / mean)
  freedom = F64(kinds - 1)
  expect chi_squared < freedom + 5.0 * (2.0 * freedom).sqrt()
  expect not counts.has(0)
}

test "every secret is equally likely, and so is every number that a tray spells" {
  coins: CoinCount = each(2, 4, 8, 16, 32, 64)
  rounds = deal_many(20_000, each(Role.all), coins)
  expect_even(rounds.map(round => round.secret), coins)
  expect_even(rounds.map(round => round.tray.spells()), coins)
}

test "on a small tray, a turner gets every pair of tray and secret equally often" {
  coins: CoinCount = each(2, 4, 8)
  rounds = deal_many(40_000, :turn, coins)
  expect_even(rounds.map(round => Int(round.tray.heads) * coins + round.secret), coins << coins)
}

test "on a small tray, a reader gets every tray equally often" {
  coins: CoinCount = each(2, 4, 8)
  expect_even(deal_many(20_000, :read, coins).map(round => Int(round.tray.heads)), 1 << coins)
}

test "a missed round is dealt again in the same role, and on every other tray equally often" {
  coins: CoinCount = each(2, 4)
  var rng = random.new(1)
  missed = deal(edit rng, each(Role.all), coins)
  rounds = List.filled_by(5000, _ => deal_again(edit rng, missed))
  expect rounds.all(round => round.role == missed.role and round.tray.coins == coins)
  expect_even(rounds.map(round => Int(round.tray.heads ^ missed.tray.heads) - 1), (1 << coins) - 1)
}

test "on a large tray, every row and every coin to turn is equally likely" {
  coins: CoinCount = each(16, 32, 64)
  rounds = deal_many(20_000, :turn, coins)
  expect_even(rounds.map(round => round.right_answer(:coin)), coins)
  for row in 0..coins / 8 {
    rows = rounds.map(round => Int(round.tray.heads.le_bytes()[row]))
    expect_even(rows, 256)
    expect_even(List.filled_by(rounds.size, i => rows[i] % 8 * 8 + rounds[i].secret % 8), 64)
  }
}

test "each coin shows heads half the time, and matches any other coin half the time" {
  coins: CoinCount = each(16, 32, 64)
  rounds = deal_many(4096, each(Role.all), coins)

  // Each coin's faces, 64 rounds to a word. The last is a coin that's always tails.
  var faces = List.filled(coins + 1, [u64(0); 64])
  for at, round in rounds {
    for coin in 0..coins {
      faces[coin][at / 64] |= ((round.tray.heads >> coin) & 1) << (at % 64)
    }
  }

  for coin in 0..coins {
    for other in coin + 1..=coins {
      var differing = 0
      for word in 0..64 {
        differing += (faces[coin][word] ^ faces[other][word]).count_ones()
      }

      expect (differing - 2048).abs() < 5 * 32  // The standard deviation is 32.
    }
  }
}

test "only the count of the heads under a mask is marked right" (word: u64, mask: Mask) {
  round = Round(each(Role.all), Tray(each(2, 8, 64), word), 1)
  count = count_under(weights[mask], heads_in(round.tray.coins, round.tray.heads))
  for answer in 0..=64 {
    expect round.is_right(:count(mask), answer) == (answer == count)
  }
}
