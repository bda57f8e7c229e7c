// Why the self-check's loops leave nothing out.
part of self_check

// The coin that should be turned in this lane, while a hand is tried on this column.
spec fn coin_for(lane: Int, column: Column) -> Int { lane / hand_size * columns + column }

spec fn turns_coin(heads: Heads, spelled: Number, coin: Number, conjure: Turner) -> Bool {
  conjure(heads, spelled, spelled ^ coin) ^ heads == u64(1) << coin
}

spec fn turns_column(heads: Heads, spelled: Number, column: Column, conjure: Turner) -> Bool {
  every row in 0..rows { turns_coin(heads, spelled, columns * row + column, conjure) }
}

spec fn is_read_back(
  heads: Heads,
  spelled: Number,
  coin: Number,
  read: Reader,
  conjure: Turner,
) -> Bool {
  reading(read, conjure(heads, spelled, spelled ^ coin)) == spelled ^ coin
}

// Going through the coins by row and column tries every secret.
proof fn the_coins_cover_the_secrets(heads: Heads, spelled: Number, read: Reader, conjure: Turner) {
  claim passes_every_secret(heads, spelled, read, conjure)
    == ((every column in 0..columns { turns_column(heads, spelled, column, conjure) })
      and every row in 0..rows {
        every column in 0..columns {
          is_read_back(heads, spelled, columns * row + column, read, conjure)
        }
      })

  prove if passes_every_secret(heads, spelled, read, conjure) {
    every coin in 0..64 {
      turns_coin(heads, spelled, coin, conjure)
        and is_read_back(heads, spelled, coin, read, conjure)
    }
  }

  prove every secret in 0..64 {
    if turns_column(heads, spelled, (spelled ^ secret) % columns, conjure)
        and every row in 0..rows {
          is_read_back(heads, spelled, columns * row + (spelled ^ secret) % columns, read, conjure)
        } {
      conjure(heads, spelled, secret) ^ heads == u64(1) << (spelled ^ secret)
        and reading(read, conjure(heads, spelled, secret)) == secret
    }
  } by {
    spec coin = spelled ^ secret
    prove spelled ^ coin == secret
    prove turns_coin(heads, spelled, columns * (coin / columns) + coin % columns, conjure)
    prove is_read_back(heads, spelled, columns * (coin / columns) + coin % columns, read, conjure)
  }
}

// The lanes hold a team's next hands, after the first `dealt`.
spec fn is_deal(trays: Trays, seed: u64, team: Size, dealt: Int) -> Bool {
  every lane in 0..lanes {
    trays[lane]
      == dealers.word(seed, dealers.count * team + lane % hand_size, dealt + lane / hand_size)
  }
}

spec fn is_read_both_ways(trays: Trays, spelled: Numbers, disagreed: u64, read: Reader) -> Bool {
  every k in 0..lanes {
    spelled[k] == reading(read, trays[k])
      and has_bit(disagreed, k) == (spelled[k] != trick.read_coin_by_coin(trays[k]))
  }
}

// If a failure has been counted, then the tray that's named is one of the team's, and it fails.
spec fn is_tally(
  failures: Int,
  first_failure: Heads?,
  earliest: Int,
  size: Size,
  seed: u64,
  team: Size,
  read: Reader,
  conjure: Turner,
) -> Bool {
  heads = first_failure else return failures == 0 and earliest == size
  failures > 0
    and 0 <= earliest < size
    and not passes(heads, read, conjure)
    and heads
      == dealers.word(seed, dealers.count * team + earliest / batch_size, earliest % batch_size)
}

// The first `dealt` trays of each batch pass, apart from any that weren't asked for.
spec fn have_passed(
  dealt: Int,
  size: Size,
  seed: u64,
  team: Size,
  read: Reader,
  conjure: Turner,
) -> Bool {
  every batch in 0..dealers.count {
    every n in 0..dealt {
      batch * batch_size + n >= size
        or passes(dealers.word(seed, dealers.count * team + batch, n), read, conjure)
    }
  }
}

proof fn the_batches_cover_the_team(
  size: Size,
  seed: u64,
  team: Size,
  read: Reader,
  conjure: Turner,
) {
  require size <= team_size and team * team_size + size <= Int.max_value()
  claim if have_passed(min(size, batch_size), size, seed, team, read, conjure) {
    every i in team * team_size..team * team_size + size {
      passes(nth_tray(seed, i), read, conjure)
    }
  }

  claim every i in 0..size {
    dealers.word(seed, dealers.count * team + i / batch_size, i % batch_size)
      == nth_tray(seed, team * team_size + i)
  }
}

spec fn trays_before(team: Int, trays: Int) -> Int { min(team * team_size, trays) }
