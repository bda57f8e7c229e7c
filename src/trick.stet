// The trick itself, on one word. Bit n of the word is set if coin n shows heads.
must not panic

pub type Heads = u64

// A coin's position, a secret, or what a tray spells. The trick works because these are all the
// same six bits.
pub type Number = Int where 0 <= it < 64

// Mask m covers the coins whose position has bit m set, and decides bit m of what a tray spells.
pub type Mask = Int where 0 <= it < 6

const masks: [u64; 6] = [
  0xaaaa_aaaa_aaaa_aaaa,
  0xcccc_cccc_cccc_cccc,
  0xf0f0_f0f0_f0f0_f0f0,
  0xff00_ff00_ff00_ff00,
  0xffff_0000_ffff_0000,
  0xffff_ffff_0000_0000,
]

// What a mask adds to the number if it has an odd count of heads. Learners know it by this name.
pub fn weight(mask: Mask) -> Number {
  claim result == [1, 2, 4, 8, 16, 32][mask]

  1 << mask
}

pub fn has_weight(number: Number, mask: Mask) -> Bool {
  claim result == (number / weight(mask) % 2 == 1)

  (number >> mask) & 1 == 1
}

pub fn covers(mask: Mask, coin: Number) -> Bool {
  claim result == has_weight(coin, mask)

  (masks[mask] >> coin) & 1 == 1
}

// This is the count that a conjuror makes by eye.
pub fn heads_under(heads: Heads, mask: Mask) -> Int {
  claim result == count_coin_by_coin(heads, mask) by bits
  claim (result % 2 == 1) == has_weight(read(heads), mask) by bits

  (heads & masks[mask]).count_ones()
}

// The same count with no masks: the heads whose position has this binary digit.
pub spec fn count_coin_by_coin(heads: Heads, mask: Mask) -> Int {
  var count = 0
  for coin in 0..64 {
    count += Int(is_heads(heads, coin) and (coin >> mask) % 2 == 1)
  }

  count
}

// Returns the number that the parities under the six masks spell.
//
// Two coins that the same masks cover can be combined by exclusive or, without changing a parity.
// So once a mask's parity is known, the coins under it are folded onto the rest. The word gets
// narrower as it goes, which lets a vector hold more trays (side_by_side.stet).
pub inline fn read(heads: Heads) -> Number {
  claim result == read_coin_by_coin(heads) by bits

  rows = fold_in_half(heads).le_bytes()
  read_folded(rows[0], rows[1], rows[2], rows[3])
}

// Folds the four rows under mask 32 onto the other four. No mask covers coin 0, so its bit is free
// to carry the parity under mask 32.
pub inline fn fold_in_half(heads: Heads) -> u32 {
  covered = u32(heads >> 32)
  ((u32.wrap(heads) ^ covered) & ~1) | (u32(covered.count_ones()) & 1)
}

// Finishes reading a tray from the four rows that `fold_in_half` leaves.
pub inline fn read_folded(row0: u8, row1: u8, row2: u8, row3: u8) -> Number {
  under_8 = row1 ^ row3
  under_16 = row2 ^ row3
  columns = row0 ^ ((row1 ^ under_16) & ~1)

  by_rows = odd_adds_8[under_8.count_ones()] ^ odd_adds_16[under_16.count_ones()]
  Int(by_rows ^ left_columns[columns & 15] ^ right_columns[columns >> 4])
}

// Each table has 16 bytes, so that a vector of lookups is one instruction. Bit 0 of the left
// columns is the parity under mask 32.
const odd_adds_8: [u8; 16] = table_of(count => 8 * (count % 2))
const odd_adds_16: [u8; 16] = table_of(count => 16 * (count % 2))
const left_columns: [u8; 16] = table_of(coins => read_mask_by_mask(u64(coins)) | (32 * (coins % 2)))
const right_columns: [u8; 16] = table_of(coins => read_mask_by_mask(u64(coins) << 4))

type Nibble = Int where 0 <= it < 16

fn table_of(entry: fn(Nibble) -> Number) -> [u8; 16] {
  var entries = [u8(0); 16]
  for index in 0..16 { entries[index] = u8(entry(index)) }
  entries
}

fn read_mask_by_mask(heads: Heads) -> Number {
  var number: Number = 0
  for mask in 0..6 {
    if (heads & masks[mask]).count_ones() % 2 == 1 { number |= weight(mask) }
  }

  number
}

// The slow and obvious way, which `read` is checked against. It must not use the masks.
pub inline fn read_coin_by_coin(heads: Heads) -> Number {
  var number: Number = 0
  for coin in 0..64 {
    number ^= if is_heads(heads, coin) { coin } else { 0 }
  }

  number
}

pub inline fn is_heads(heads: Heads, coin: Number) -> Bool { (heads >> coin) & 1 == 1 }

pub inline fn turn(heads: Heads, coin: Number) -> Heads {
  claim every other in 0..64 {
    (is_heads(result, other) != is_heads(heads, other)) == (other == coin)
  } by bits

  heads ^ (u64(1) << coin)
}

// If the tray already spells the secret, this is coin 0, which no mask covers.
pub inline fn coin_to_turn(spelled: Number, secret: Number) -> Number { spelled ^ secret }

// This is why the trick works, and why no other coin would do.
pub proof fn a_turn_combines_its_position(heads: Heads, coin: Number) {
  claim read(turn(heads, coin)) == read(heads) ^ coin by bits
}

// Returns the tray as the first conjuror leaves it, having read it and found that it spells this
// number. The trainer and the self-check both call this, so that the check tries what's taught.
pub inline fn conjure(heads: Heads, spelled: Number, secret: Number) -> Heads {
  claim (result ^ heads).count_ones() == 1 by bits
  claim if spelled == read(heads) { read(result) == secret } by {
    a_turn_combines_its_position(heads, coin_to_turn(spelled, secret))
  }

  turn(heads, coin_to_turn(spelled, secret))
}
