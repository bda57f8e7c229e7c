// Tries the trick on random trays, each against every secret, on all cores.
//
// The work is divided like this, from the largest piece down:
// - A part is a run of teams, for one core to try (`try_teams`).
// - A team is a batch for each of the eight dealers, who deal them side by side (`try_team`).
// - A batch is a run of trays from one generator, so a seed gives the same trays on any number of
//   cores. The seed's order is batch after batch, which isn't the order that they're tried in.
// - A deal fills the 64 lanes with the next hands, and they're all read at once (`deal`).
// - A hand is one tray from each batch of the team. Its trays are tried together (`try_hand`).
// - A lane is a place in the vectors that side_by_side.stet reads, and holds one tray. To try a
//   hand, the lanes take a copy of it for each row of coins, and one column's coins are turned.
//
// The spec functions come first, and say what the check has to find. The functions below `try_team`
// are inline, so that they become part of its vector code. See `stet asm try_team` after any edit.
part proofs/self_check

import masks
import parallel
import ./dealers { Dealers }
import ./side_by_side { NumberByte, Numbers, Trays, lanes }
import ./trick { Heads, Number }

pub type TrayCount = Int where it >= 1

// The two roles are parameters, so that tests can see a faulty one caught. A reader says what each
// lane's tray spells. A turner takes a tray, what it spells and a secret, and leaves a tray.
type Reader = pure fn(Trays) -> Numbers
type Turner = pure fn(Heads, Number, Number) -> Heads

const max_parts = 256
const batch_size = 4096
const team_size = dealers.count * batch_size
const hand_size = dealers.count
const hands_per_deal = lanes / hand_size

type Hand = [Heads; hand_size]

// The coins of a full tray. The lanes have room for just one hand to each row.
const rows = 8
const columns = 8

type Column = Int where 0 <= it < columns

pub type Report {
  pub readonly trays: Int = 0,
  pub readonly failures: Int = 0,
  pub readonly first_failure: Heads? = none,
}
  claim @failures >= 0 and (@failures == 0) == (@first_failure is none)

fn Report.add(edit self, later: Report) {
  @trays += later.trays
  @failures += later.failures
  @first_failure = @first_failure else later.first_failure
}

pub fn Report.verdict(self) -> Text {
  claim result.starts_with(if @failures == 0 { "All is well" } else { "FAILED" })

  if @first_failure is some(heads) {
    return "FAILED on {@failures.with_noun("tray", "trays")}. The first was 0x{heads.hex(16)}."
  }

  "All is well: one coin passed each secret, and the masks agreed with going coin by coin."
}

// What a reader of 64 trays at once makes of one tray.
spec fn reading(read: Reader, heads: Heads) -> Number { Int(read([heads; lanes])[0]) }

// A tray is read the same in any lane, whatever is in the others.
spec fn keeps_lanes_apart(read: Reader) -> Bool {
  every trays: Trays {
    every k in 0..lanes { read(trays)[k] == reading(read, trays[k]) }
  }
}

// For each secret, the conjuror turns just the coin that the tray's number xor the secret names,
// and the reader then names the secret.
spec fn passes_every_secret(heads: Heads, spelled: Number, read: Reader, conjure: Turner) -> Bool {
  every secret in 0..64 {
    conjure(heads, spelled, secret) ^ heads == u64(1) << (spelled ^ secret)
      and reading(read, conjure(heads, spelled, secret)) == secret
  }
}

// The masks agree with going coin by coin, and every secret is passed. This is opaque because the
// proofs of the outer loops only carry it along, and needn't look inside.
spec fn passes(heads: Heads, read: Reader, conjure: Turner) -> Bool {
  opaque
  reading(read, heads) == trick.read_coin_by_coin(heads)
    and passes_every_secret(heads, reading(read, heads), read, conjure)
}

// The trays that a seed deals, in order.
spec fn nth_tray(seed: u64, index: Int) -> Heads {
  require 0 <= index <= Int.max_value()

  dealers.word(seed, index / batch_size, index % batch_size)
}

// The report counts the seed's trays from `start` up to `end`. It has no failures just if they all
// pass, and a tray that it names does fail.
spec fn Report.is_true_of(
  self,
  seed: u64,
  start: Int,
  end: Int,
  read: Reader,
  conjure: Turner,
) -> Bool {
  0 <= start <= end <= Int.max_value()
    and @trays == end - start
    and ((@failures == 0) == every i in start..end { passes(nth_tray(seed, i), read, conjure) })
    and if @first_failure is some(heads) { not passes(heads, read, conjure) }
}

pub fn run(trays: TrayCount, seed: u64) -> Report {
  claim result.is_true_of(seed, 0, trays, side_by_side.read, trick.conjure)

  run_on(trays, seed, side_by_side.read, trick.conjure)
}

// Nothing calls this, and it has to stay that way. A function is only proved for the closures that
// it's passed, and the real roles never fail, so a check that caught nothing could be proved of
// them. This has `run_on` and its helpers proved for any roles, however faulty.
pub fn run_on_any_roles(trays: TrayCount, seed: u64, read: Reader, conjure: Turner) -> Report {
  proved require keeps_lanes_apart(read)
  claim result.is_true_of(seed, 0, trays, read, conjure)

  run_on(trays, seed, read, conjure)
}

fn run_on(trays: TrayCount, seed: u64, read: Reader, conjure: Turner) -> Report {
  proved require keeps_lanes_apart(read)
  claim result.is_true_of(seed, 0, trays, read, conjure)

  teams = (trays - 1) / team_size + 1
  share = (teams - 1) / max_parts + 1
  reports = parallel.filled_by((teams - 1) / share + 1, part => {
    try_teams(trays, seed, part * share, min((part + 1) * share, teams), read, conjure)
  })

  var report = Report {}
  for part, later in reports {
    invariant report.is_true_of(seed, 0, trays_before(part * share, trays), read, conjure)

    report.add(later)
  }

  report
}

// Tries the teams from `start` up to `end`, of a check of this many trays.
fn try_teams(
  trays: TrayCount,
  seed: u64,
  start: Size,
  end: Size,
  read: Reader,
  conjure: Turner,
) -> Report {
  proved require keeps_lanes_apart(read)
  proved require start <= end and (end - 1) * team_size < trays
  claim result.is_true_of(seed, trays_before(start, trays), trays_before(end, trays), read, conjure)

  var report = Report {}
  for team in start..end {
    // Each team takes up at the tray where the one before it left off.
    invariant report.is_true_of(
      seed,
      trays_before(start, trays),
      trays_before(team, trays),
      read,
      conjure,
    )

    report.add(try_team(seed, team, min(team_size, trays - team * team_size), read, conjure))
  }

  report
}

// Tries the first `size` trays of a team's batches.
simd fn try_team(seed: u64, team: Size, size: Size, read: Reader, conjure: Turner) -> Report {
  proved require keeps_lanes_apart(read)
  proved require size <= team_size and team * team_size + size <= Int.max_value()
  claim result.is_true_of(seed, team * team_size, team * team_size + size, read, conjure)

  var failures = 0, first_failure: Heads? = none, earliest = size
  var dealing = Dealers(seed, team)
  var trays = [u64(0); lanes], spelled = [NumberByte(0); lanes], disagreed = u64(0)

  // Each pass tries one hand, and deals first if the lanes are used up. An inner loop over a deal's
  // hands would be unrolled, into more code than the processor can keep decoded, and would take a
  // third longer.
  for dealt in 0..min(size, batch_size) {
    invariant is_tally(failures, first_failure, earliest, size, seed, team, read, conjure)
    invariant if failures == 0 { have_passed(dealt, size, seed, team, read, conjure) }
    invariant dealing.have_dealt(
      seed,
      team,
      (dealt + hands_per_deal - 1) / hands_per_deal * hands_per_deal,
    )
    invariant if dealt % hands_per_deal != 0 {
      is_deal(trays, seed, team, dealt / hands_per_deal * hands_per_deal)
        and is_read_both_ways(trays, spelled, disagreed, read)
    }

    first = dealt % hands_per_deal * hand_size
    if first == 0 {
      trays = deal(edit dealing, proof_only(seed), proof_only(team), proof_only(dealt))
      (spelled, disagreed) = read_both_ways(trays, read)
    }

    var failed = try_hand(trays, spelled, disagreed, first, read, conjure)
    prove every batch in 0..dealers.count {
      trays[first + batch] == dealers.word(seed, dealers.count * team + batch, dealt)
    }

    while failed != 0 {
      invariant every k in 0..64 {
        if has_bit(failed, k) {
          k < hand_size and not passes(trays[first + k], read, conjure)
        }
      }

      invariant if failures == 0 {
        every k in 0..hand_size {
          has_bit(failed, k)
            or k * batch_size + dealt >= size
            or passes(trays[first + k], read, conjure)
        }
      }

      batch = masks.first_set_bit(failed)
      failed = masks.clear_first_set_bit(failed)

      // The last team may deal more trays than were asked for. The batches are tried side by side,
      // so a failure that's found later may still come first in the seed's order.
      index = batch * batch_size + dealt
      failures += Int(index < size)
      if index < earliest { (earliest, first_failure) = (index, trays[first + batch]) }
    }
  }

  proof the_batches_cover_the_team(size, seed, team, read, conjure)
  Report { trays: size, failures, first_failure }
}

// Fills the lanes. The other parameters let the claims say how far the dealers have got, and aren't
// passed as it runs.
inline fn deal(
  edit dealing: Dealers,
  seed: ProofOnly<u64>,
  team: ProofOnly<Size>,
  dealt: ProofOnly<Int>,
) -> Trays {
  proved require 0 <= dealt < batch_size and dealing.have_dealt(seed, team, dealt)
  claim dealing.have_dealt(seed, team, dealt + hands_per_deal)
    and is_deal(result, seed, team, dealt)

  var trays = [u64(0); lanes]
  for n in 0..hands_per_deal {
    invariant dealing.have_dealt(seed, team, dealt + n)

    hand = dealing.next()
    for k in 0..hand_size { trays[hand_size * n + k] = hand[k] }
  }

  trays
}

// Returns what each tray spells, and a bit for each that spells something else coin by coin.
inline fn read_both_ways(trays: Trays, read: Reader) -> (Numbers, u64) {
  proved require keeps_lanes_apart(read)
  claim is_read_both_ways(trays, result.0, result.1, read)

  spelled = read(trays)
  expected = side_by_side.read_coin_by_coin(trays)
  (spelled, masks.bitmask_x64(k => spelled[k] != expected[k]))
}

// Returns a bit for each tray that fails, of the hand that starts at lane `first`.
inline fn try_hand(
  trays: Trays,
  spelled: Numbers,
  disagreed: u64,
  first: Int,
  read: Reader,
  conjure: Turner,
) -> u64 {
  require 0 <= first <= lanes - hand_size
  proved require keeps_lanes_apart(read) and is_read_both_ways(trays, spelled, disagreed, read)
  claim every k in 0..64 {
    has_bit(result, k) == (k < hand_size and not passes(trays[first + k], read, conjure))
  }

  var hand = [u64(0); hand_size], numbers = [Number(0); hand_size]
  for k in 0..hand_size {
    hand[k] = trays[first + k]
    numbers[k] = spelled[first + k]
  }

  missed = try_every_secret(hand, numbers, read, conjure)
  failed = u64(u8.wrap(disagreed >> first) | missed)
  prove every k in 0..64 {
    has_bit(failed, k)
      == (k < hand_size and (has_bit(disagreed, first + k) or (missed >> k) & 1 != 0))
  } by bits

  failed
}

// Turns and reads each tray of a hand for all 64 secrets, and returns a bit for each that failed.
//
// A tray's secrets are taken in the order of the coins that should pass them, a column at a time.
// All the loops are unrolled, so for a true conjuror the compiler works out each coin as it builds,
// which leaves just the turning and the reading.
inline fn try_every_secret(
  trays: Hand,
  spelled: [Number; hand_size],
  read: Reader,
  conjure: Turner,
) -> u8 {
  proved require keeps_lanes_apart(read)
  claim every k in 0..hand_size {
    ((result >> k) & 1 == 0) == passes_every_secret(trays[k], spelled[k], read, conjure)
  }

  var lane_spelled = [NumberByte(0); lanes]
  for k in 0..lanes { lane_spelled[k] = u8(spelled[k % hand_size]) }

  var misturned = [u64(0); hand_size], misread = [u8(0); lanes]
  for column in 0..columns {
    invariant every k in 0..hand_size {
      (misturned[k] == 0) == every c in 0..column { turns_column(trays[k], spelled[k], c, conjure) }
    }

    invariant every lane in 0..lanes {
      (misread[lane] == 0) == every c in 0..column {
        is_read_back(
          trays[lane % hand_size],
          spelled[lane % hand_size],
          coin_for(lane, c),
          read,
          conjure,
        )
      }
    }

    (left, wrong) = turn_column(trays, spelled, column, conjure)
    for k in 0..hand_size { misturned[k] |= wrong[k] }
    mark_misread(edit misread, read(left), lane_spelled, column)
  }

  prove every k in 0..hand_size {
    passes_every_secret(trays[k], spelled[k], read, conjure)
      == (misturned[k] == 0 and every row in 0..rows { misread[hand_size * row + k] == 0 })
  } by {
    the_coins_cover_the_secrets(trays[k], spelled[k], read, conjure)
    prove every row in 0..rows {
      (misread[hand_size * row + k] == 0) == every column in 0..columns {
        is_read_back(trays[k], spelled[k], columns * row + column, read, conjure)
      }
    }
  }

  failed_trays(misturned, misread)
}

// Has each tray pass the secrets whose coins are in one column. Returns the trays that are left,
// and for each tray of the hand a word that's 0 only if just the right coins were turned.
inline fn turn_column(
  trays: Hand,
  spelled: [Number; hand_size],
  column: Column,
  conjure: Turner,
) -> (Trays, [u64; hand_size]) {
  claim every lane in 0..lanes {
    result.0[lane] == conjure(
      trays[lane % hand_size],
      spelled[lane % hand_size],
      spelled[lane % hand_size] ^ coin_for(lane, column),
    )
  }

  claim every k in 0..hand_size {
    (result.1[k] == 0) == turns_column(trays[k], spelled[k], column, conjure)
  }

  var left = [u64(0); lanes], misturned = [u64(0); hand_size]
  for row in 0..rows {
    coin = columns * row + column
    for k in 0..hand_size {
      left[hand_size * row + k] = conjure(trays[k], spelled[k], spelled[k] ^ coin)
      misturned[k] |= left[hand_size * row + k] ^ trays[k] ^ (u64(1) << coin)
    }
  }

  (left, misturned)
}

// Marks each lane that wasn't read as its secret.
inline fn mark_misread(
  edit misread: [u8; lanes],
  named: Numbers,
  spelled: Numbers,
  column: Column,
) {
  claim every k in 0..lanes {
    (misread[k] == 0)
      == ((old misread)[k] == 0 and named[k] == Int(spelled[k]) ^ coin_for(k, column))
  }

  for k in 0..lanes {
    row = k / hand_size
    misread[k] |= named[k] ^ spelled[k] ^ u8(row * columns + column)
  }
}

// Returns a bit for each tray that was turned wrongly, or misread in any of its lanes.
inline fn failed_trays(misturned: [u64; hand_size], misread: [u8; lanes]) -> u8 {
  claim every k in 0..hand_size {
    ((result >> k) & 1 == 0)
      == (misturned[k] == 0 and every row in 0..rows { misread[hand_size * row + k] == 0 })
  } by bits

  // Each row of lanes gives a byte, and the bytes are folded onto the lowest.
  var failed = masks.bitmask_x64(k => misread[k] != 0)
  failed |= failed >> 32
  failed |= failed >> 16
  failed |= failed >> 8
  for k in 0..hand_size { failed |= u64(misturned[k] != 0) << k }
  u8.wrap(failed)
}
