// Why the self-check's loops leave nothing out.
part of self_check

spec fn turns_coin(
  heads: Heads,
  spelled: Number,
  coin: Number,
  conjure: pure fn(Heads, Number, Number) -> Heads,
) -> Bool {
  conjure(heads, spelled, spelled ^ coin) ^ heads == u64(1) << coin
}

spec fn turns_column(
  heads: Heads,
  spelled: Number,
  column: Column,
  conjure: pure fn(Heads, Number, Number) -> Heads,
) -> Bool {
  every row in 0..8 { turns_coin(heads, spelled, 8 * row + column, conjure) }
}

spec fn is_read_back(
  heads: Heads,
  spelled: Number,
  coin: Number,
  read: pure fn(Trays) -> Numbers,
  conjure: pure fn(Heads, Number, Number) -> Heads,
) -> Bool {
  reading(read, conjure(heads, spelled, spelled ^ coin)) == spelled ^ coin
}

// Going through the coins by row and column tries every secret.
proof fn the_coins_cover_the_secrets(
  heads: Heads,
  spelled: Number,
  read: pure fn(Trays) -> Numbers,
  conjure: pure fn(Heads, Number, Number) -> Heads,
) {
  claim passes_every_secret(heads, spelled, read, conjure)
    == ((every column in 0..8 { turns_column(heads, spelled, column, conjure) })
      and every row in 0..8 {
        every column in 0..8 {
          is_read_back(heads, spelled, 8 * row + column, read, conjure)
        }
      })

  prove if passes_every_secret(heads, spelled, read, conjure) {
    every coin in 0..64 {
      turns_coin(heads, spelled, coin, conjure)
        and is_read_back(heads, spelled, coin, read, conjure)
    }
  } by {
    prove every n in 0..64 { 0 <= spelled ^ n < 64 and spelled ^ (spelled ^ n) == n }
  }

  prove every secret in 0..64 {
    if turns_column(heads, spelled, (spelled ^ secret) % 8, conjure) and every row in 0..8 {
      is_read_back(heads, spelled, 8 * row + (spelled ^ secret) % 8, read, conjure)
    } {
      conjure(heads, spelled, secret) ^ heads == u64(1) << (spelled ^ secret)
        and reading(read, conjure(heads, spelled, secret)) == secret
    }
  } by {
    spec coin = spelled ^ secret
    prove spelled ^ coin == secret
    prove 8 * (coin / 8) + coin % 8 == coin
    prove turns_coin(heads, spelled, 8 * (coin / 8) + coin % 8, conjure)
    prove is_read_back(heads, spelled, 8 * (coin / 8) + coin % 8, read, conjure)
  }
}
