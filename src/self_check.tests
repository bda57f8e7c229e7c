fn true_read(heads: Heads) -> Number { trick.read(heads) }

fn true_conjure(heads: Heads, secret: Number) -> Heads { trick.conjure(heads, secret) }

// Returns the trays that a seed deals, in order.
fn trays_of(seed: u64, count: Int) -> List<Heads> {
  var trays = List<Heads>(), rng = random.new(0)
  for index in 0..count {
    if index % batch_size == 0 { rng = random.stream(seed, index / batch_size) }
    trays.push(rng.next())
  }

  trays
}

test "it tries as many trays as it's asked to" {
  trays = each(1, lanes - 1, lanes, lanes + 1, batch_size + 1)
  expect run(trays, 7) == Report { trays }
}

test "it catches a conjuror who turns nothing when the tray already spells the secret" {
  report = run_on(40, 7, true_read, (heads, secret) => {
    if true_read(heads) == secret { heads } else { true_conjure(heads, secret) }
  })

  expect report == Report { trays: 40, failures: 40, first_failure: trays_of(7, 1)[0] }
}

test "it catches a conjuror who turns two coins" {
  report = run_on(40, 7, true_read, (heads, secret) => {
    true_conjure(heads, secret) ^ u64(true_read(heads) != secret)
  })

  expect report.failures == 40
}

test "it catches masks that pass every secret, but disagree with going coin by coin" {
  report =
    run_on(40, 7, heads => true_read(heads) ^ 1, (heads, secret) => true_conjure(heads, secret ^ 1))

  expect report.failures == 40
}

test "it catches one wrong coin, for any one secret" {
  wrong = each(0..64)
  report = run_on(1, 7, true_read, (heads, secret) => {
    true_conjure(heads, if secret == wrong { secret ^ 1 } else { secret })
  })

  expect report.failures == 1
}

test "it counts the trays that fail and names the first, across batches" {
  count = batch_size + 100
  faulty = trays_of(7, count).filter(heads => heads % 16 == 0)
  report = run_on(count, 7, true_read, (heads, secret) => {
    if heads % 16 == 0 { heads } else { true_conjure(heads, secret) }
  })

  expect report == Report { trays: count, failures: faulty.size, first_failure: faulty[0] }
}

test "a failure is reported with a tray that the other commands accept" {
  report = Report { trays: 9, failures: 2, first_failure: 44 }
  expect report.verdict() == "FAILED on 2 trays. The first was 0x000000000000002c."
}
