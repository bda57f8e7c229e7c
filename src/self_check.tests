import random

// The roles as they're written for one tray at a time.
type PlainReader = pure fn(Heads) -> Number
type PlainTurner = pure fn(Heads, Number) -> Heads

fn true_read(heads: Heads) -> Number { trick.read(heads) }

fn true_conjure(heads: Heads, secret: Number) -> Heads {
  trick.conjure(heads, trick.read(heads), secret)
}

// Runs the self-check on plain roles.
fn run_with(count: TrayCount, seed: u64, read: PlainReader, conjure: PlainTurner) -> Report {
  run_on(
    count,
    seed,
    trays => {
      var numbers = [NumberByte(0); lanes]
      for lane, heads in trays { numbers[lane] = u8(read(heads)) }
      numbers
    },
    (heads, _, secret) => conjure(heads, secret),
  )
}

// Returns the trays that a seed deals, in order.
fn trays_of(seed: u64, count: Int) -> List<Heads> {
  var trays = List<Heads>(), rng = random.new(0)
  for index in 0..count {
    if index % 4096 == 0 { rng = random.stream(seed, index / 4096) }
    trays.push(rng.next())
  }

  trays
}

// The self-check as SPEC.md describes it, one tray and one secret at a time.
fn plain_run(count: TrayCount, seed: u64, read: PlainReader, conjure: PlainTurner) -> Report {
  failed = trays_of(seed, count).filter(heads => {
    var passed = read(heads) == trick.read_coin_by_coin(heads)
    for secret in 0..64 {
      left = conjure(heads, secret)
      passed = passed and (left ^ heads).count_ones() == 1 and read(left) == secret
    }

    not passed
  })

  Report { trays: count, failures: failed.size, first_failure: failed.first() }
}

type Mistake = misread | no_coin | two_coins | wrong_coin

// A mistake that's only made on some trays, and by the conjuror only for one secret.
data Slip { mistake: Mistake, coins: [Number; 3], secret: Number }

fn Slip.strikes(self, heads: Heads) -> Bool { @coins.all(coin => trick.is_heads(heads, coin)) }

fn Slip.read(self, heads: Heads) -> Number {
  // It has to be rare, or one of its 64 turns would show it up on every tray.
  is_misread = @mistake is :misread and heads % 101 == u64(@secret)
  true_read(heads) ^ if is_misread { @coins[0] } else { 0 }
}

fn Slip.conjure(self, heads: Heads, secret: Number) -> Heads {
  left = true_conjure(heads, secret)
  if secret != @secret or not @strikes(heads) { return left }
  match @mistake {
    :misread => left
    :no_coin => heads
    :two_coins => left ^ 1
    :wrong_coin => trick.turn(heads, @coins[0])
  }
}

fn expect_plain_report(count: TrayCount, seed: u64, slip: Slip) {
  expect run_with(
    count,
    seed,
    heads => slip.read(heads),
    (heads, secret) => slip.conjure(heads, secret),
  )
    == plain_run(
      count,
      seed,
      heads => slip.read(heads),
      (heads, secret) => slip.conjure(heads, secret),
    )
}

test "it reports what a plain check does, whatever the slip" (count: u8, seed: u64, slip: Slip) {
  expect_plain_report(Int(count) + 1, seed, slip)
}

test "it reports what a plain check does, across batches" {
  slip = Slip { mistake: each(Mistake.all), coins: [5, 33, 62], secret: 41 }
  expect_plain_report(batch_size + 77, 1, slip)
}

test "it counts the trays that fail and names the first, across teams" {
  set_time_limit(120s)
  count = team_size + 9
  faulty = trays_of(7, count).filter(heads => heads % 4 == 0)
  report = run_with(count, 7, true_read, (heads, secret) => {
    true_conjure(heads, secret) ^ u64(heads % 4 == 0)
  })

  expect report == Report { trays: count, failures: faulty.size, first_failure: faulty[0] }
}

test "the first failure is the first in the seed's order, and never a tray beyond the last" {
  set_time_limit(120s)

  // The first of these is tried after the others, and the last two weren't asked for.
  trays = trays_of(7, 2 * batch_size + 1)
  faulty = [
    trays[batch_size - 1],
    trays[batch_size + 8],
    trays[batch_size + 9],
    trays[2 * batch_size],
  ]
  report = run_with(batch_size + 9, 7, true_read, (heads, secret) => {
    if secret == 0 and faulty.has(heads) { heads } else { true_conjure(heads, secret) }
  })

  expect report == Report { trays: batch_size + 9, failures: 2, first_failure: faulty[0] }
}

test "it tries as many trays as it's asked to" {
  trays = each(1, lanes - 1, lanes, lanes + 1, batch_size + 1)
  expect run(trays, 7) == Report { trays }
}

test "it catches a conjuror who turns nothing when the tray already spells the secret" {
  report = run_with(40, 7, true_read, (heads, secret) => {
    if true_read(heads) == secret { heads } else { true_conjure(heads, secret) }
  })

  expect report == Report { trays: 40, failures: 40, first_failure: trays_of(7, 1)[0] }
}

test "it catches a conjuror who turns two coins" {
  report = run_with(40, 7, true_read, (heads, secret) => {
    true_conjure(heads, secret) ^ u64(true_read(heads) != secret)
  })

  expect report.failures == 40
}

test "it catches masks that pass every secret, but disagree with going coin by coin" {
  report = run_with(
    40,
    7,
    heads => true_read(heads) ^ 1,
    (heads, secret) => true_conjure(heads, secret ^ 1),
  )

  expect report.failures == 40
}

test "it catches one wrong coin, for any one secret" {
  wrong = each(0..64)
  report = run_with(1, 7, true_read, (heads, secret) => {
    true_conjure(heads, if secret == wrong { secret ^ 1 } else { secret })
  })

  expect report.failures == 1
}

test "it counts the trays that fail and names the first, across batches" {
  count = batch_size + 100
  faulty = trays_of(7, count).filter(heads => heads % 16 == 0)
  report = run_with(count, 7, true_read, (heads, secret) => {
    if heads % 16 == 0 { heads } else { true_conjure(heads, secret) }
  })

  expect report == Report { trays: count, failures: faulty.size, first_failure: faulty[0] }
}

test "a failure is reported with a tray that the other commands accept" {
  report = Report { trays: 9, failures: 2, first_failure: 44 }
  expect report.verdict() == "FAILED on 2 trays. The first was 0x000000000000002c."
}
