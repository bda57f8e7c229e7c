// Reads many trays at once, one in each vector lane. Each step is a loop of its own, shaped to
// become a few whole-vector instructions, so look at `stet asm try_team` after any edit.
must not panic

import ./trick { Heads }

// A vector of 64 bytes holds this many numbers.
pub const lanes = 64

pub type Trays = [Heads; lanes]
pub type NumberByte = u8 where it < 64
pub type Numbers = [NumberByte; lanes]

// Takes the same two steps as `trick.read`. Between them it sorts the folded trays' bytes, so that
// each of their four rows has a vector to itself.
pub inline fn read(trays: Trays) -> Numbers {
  claim every k in 0..lanes { result[k] == trick.read(trays[k]) }

  // A quarter has row 0 of its 16 trays, then row 1 of them, and so on.
  var folded = [[u32(0); 16]; 4], quarters = [[u8(0); lanes]; 4]
  for quarter in 0..4 {
    for k in 0..16 {
      folded[quarter][k] = trick.fold_in_half(trays[16 * quarter + k])
    }

    for k in 0..lanes {
      quarters[quarter][k] = folded[quarter][k % 16].le_bytes()[k / 16]
    }
  }

  var rows = [[u8(0); lanes]; 4]
  for row in 0..4 {
    for k in 0..lanes { rows[row][k] = quarters[k / 16][16 * row + k % 16] }
  }

  var numbers = [NumberByte(0); lanes]
  for k in 0..lanes {
    numbers[k] = u8(trick.read_folded(rows[0][k], rows[1][k], rows[2][k], rows[3][k]))
  }

  numbers
}

// Goes coin by coin, as `trick.read_coin_by_coin` does. It must not use the masks, or share code
// with `read`, which is checked against it.
pub inline fn read_coin_by_coin(trays: Trays) -> Numbers {
  claim every k in 0..lanes { result[k] == trick.read_coin_by_coin(trays[k]) }

  // An eighth has row 0 of its 8 trays, then row 1 of them, and so on.
  var eighths = [[u8(0); lanes]; 8]
  for eighth in 0..8 {
    for k in 0..lanes {
      eighths[eighth][k] = trays[8 * eighth + k % 8].le_bytes()[k / 8]
    }
  }

  var rows = [[u8(0); lanes]; 8]
  for row in 0..8 {
    for k in 0..lanes { rows[row][k] = eighths[k / 8][8 * row + k % 8] }
  }

  var numbers = [NumberByte(0); lanes]
  for row in 0..8 {
    for column in 0..8 {
      coin = u8(8 * row + column)
      for k in 0..lanes {
        numbers[k] ^= if rows[row][k] & (1 << column) != 0 { coin } else { 0 }
      }
    }
  }

  numbers
}
