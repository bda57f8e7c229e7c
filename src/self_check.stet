// Tries the trick on random trays, each against every secret, on all cores.
import parallel
import random
import ./side_by_side { Numbers, Trays, lanes }
import ./trick { Heads, Number }

pub type TrayCount = Int where it >= 1

// Each batch has its own generator, so a seed gives the same trays on any number of cores.
const batch_size = 4096
const parts = 256

pub data Report { trays: Int = 0, failures: Int = 0, first_failure: Heads? = none }

fn Report.add(edit self, later: Report) {
  @trays += later.trays
  @failures += later.failures
  @first_failure = @first_failure else later.first_failure
}

pub fn Report.verdict(self) -> Text {
  if @first_failure is some(heads) {
    return "FAILED on {@failures.with_noun("tray", "trays")}. The first was 0x{heads.hex(16)}."
  }

  "All is well: one coin passed each secret, and the masks agreed with going coin by coin."
}

pub fn run(trays: TrayCount, seed: u64) -> Report {
  run_on(
    trays,
    seed,
    group => side_by_side.read(group),
    (heads, spelled, secret) => trick.conjure_having_read(heads, spelled, secret),
  )
}

// The two roles are parameters, so that tests can see a faulty one caught.
fn run_on(
  trays: TrayCount,
  seed: u64,
  read: pure fn(Trays) -> Numbers,
  conjure: pure fn(Heads, Number, Number) -> Heads,
) -> Report {
  parallel.fold(
    (trays - 1) / batch_size + 1,
    parts,
    Report {},
    (edit report, batch) => {
      size = min(batch_size, trays - batch * batch_size)
      var rng = random.stream(seed, batch)
      report.add(try_batch(edit rng, size, read, conjure))
    },
    (edit report, take later) => report.add(later),
  )
}

simd fn try_batch(
  edit rng: random.Rng,
  size: Int,
  read: pure fn(Trays) -> Numbers,
  conjure: pure fn(Heads, Number, Number) -> Heads,
) -> Report {
  var report = Report {}, row = [u64(0); lanes]
  for first in 0..size by lanes {
    for k in 0..lanes { row[k] = rng.next() }
    faults = faults_of(row, read, conjure)

    // The last row may have more lanes than there are trays left.
    for k in 0..min(lanes, size - first) {
      report.trays += 1
      if faults[k] != 0 { report.add(Report { failures: 1, first_failure: row[k] }) }
    }
  }

  report
}

// Returns a word for each tray, which is 0 only if the tray broke no rule. It has no branches.
inline fn faults_of(
  row: Trays,
  read: pure fn(Trays) -> Numbers,
  conjure: pure fn(Heads, Number, Number) -> Heads,
) -> [u64; lanes] {
  spelled = read(row)
  var faults = [u64(0); lanes], misread = [u8(0); lanes], numbers = [u64(0); lanes]
  for k in 0..lanes { numbers[k] = u64(spelled[k]) }
  for k in 0..lanes {
    faults[k] = numbers[k] ^ u64(trick.read_coin_by_coin(row[k]))
  }

  for secret in 0..64 {
    var left = [u64(0); lanes]
    for k in 0..lanes { left[k] = conjure(row[k], Int(numbers[k] & 63), secret) }
    for k in 0..lanes { faults[k] |= unless_one_bit(left[k] ^ row[k]) }
    named = read(left)
    for k in 0..lanes { misread[k] |= named[k] ^ u8(secret) }
  }

  for k in 0..lanes { faults[k] |= u64(misread[k]) }

  faults
}

// Returns 0 only if exactly one bit is set. Few processors can count bits in vector lanes.
inline fn unless_one_bit(word: u64) -> u64 {
  claim (result == 0) == (word.count_ones() == 1) by bits

  (word & (word -% 1)) | u64(word == 0)
}
