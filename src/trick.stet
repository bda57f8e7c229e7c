// The trick itself, on one word. Bit n of the word is set if coin n shows heads.
must not panic

pub type Heads = u64

// A coin's position, a secret, or what a tray spells. The trick works because these are all the
// same six bits.
pub type Number = Int where 0 <= it < 64

// Mask m covers the coins whose position has bit m set, and decides bit m of what a tray spells.
pub type Mask = Int where 0 <= it < 6

const masks: [u64; 6] = [
  0xaaaa_aaaa_aaaa_aaaa,
  0xcccc_cccc_cccc_cccc,
  0xf0f0_f0f0_f0f0_f0f0,
  0xff00_ff00_ff00_ff00,
  0xffff_0000_ffff_0000,
  0xffff_ffff_0000_0000,
]

// What a mask adds to the number if it has an odd count of heads. Learners know it by this name.
pub fn weight(mask: Mask) -> Number { 1 << mask }

pub fn has_weight(number: Number, mask: Mask) -> Bool { (number >> mask) & 1 == 1 }

pub fn covers(mask: Mask, coin: Number) -> Bool {
  claim result == has_weight(coin, mask)

  (masks[mask] >> coin) & 1 == 1
}

// This is the count that a conjuror makes by eye.
pub fn heads_under(heads: Heads, mask: Mask) -> Int {
  claim (result % 2 == 1) == has_weight(read(heads), mask) by bits

  (heads & masks[mask]).count_ones()
}

// Returns the number that the parities under the six masks spell.
//
// Each step folds the coins under one mask onto their neighbors outside it. In the end, bit 2^m has
// collected exactly the coins under mask m. Unlike six counts of bits, this runs in vector lanes on
// any processor.
pub inline fn read(heads: Heads) -> Number {
  claim result == read_coin_by_coin(heads) by bits

  var word = heads
  word ^= (word & masks[0]) >> 1
  word ^= (word & masks[1]) >> 2
  word ^= (word & masks[2]) >> 4
  word ^= (word & masks[3]) >> 8
  word ^= (word & masks[4]) >> 16
  word ^= (word & masks[5]) >> 32

  // This moves bits 1, 2, 4, 8, 16 and 32 down to bits 0 to 5.
  low = ((word >> 1) & 3) | ((word >> 2) & 4)
  high = ((word >> 5) & 8) | ((word >> 12) & 16) | ((word >> 27) & 32)
  Int(low | high)
}

// The slow and obvious way, which `read` is checked against. It must not use the masks.
pub inline fn read_coin_by_coin(heads: Heads) -> Number {
  var number: Number = 0
  for coin in 0..64 {
    number ^= if is_heads(heads, coin) { coin } else { 0 }
  }

  number
}

pub inline fn is_heads(heads: Heads, coin: Number) -> Bool { (heads >> coin) & 1 == 1 }

pub inline fn turn(heads: Heads, coin: Number) -> Heads {
  claim every other in 0..64 {
    (is_heads(result, other) != is_heads(heads, other)) == (other == coin)
  } by bits

  heads ^ (u64(1) << coin)
}

// If the tray already spells the secret, this is coin 0, which no mask covers.
pub inline fn coin_to_turn(heads: Heads, secret: Number) -> Number { read(heads) ^ secret }

// This is why the trick works, and why no other coin would do.
pub proof fn a_turn_combines_its_position(heads: Heads, coin: Number) {
  claim read(turn(heads, coin)) == read(heads) ^ coin by bits
}

// Returns the tray as the first conjuror leaves it.
pub inline fn conjure(heads: Heads, secret: Number) -> Heads {
  claim (result ^ heads).count_ones() == 1 by bits
  claim read(result) == secret by bits

  turn(heads, coin_to_turn(heads, secret))
}
