// Runs eight of a seed's generators side by side, one in each vector lane.
must not panic

import random

pub const count = 8

type Words = [u64; count]

// The four words of xoshiro256**, which is the generator that `random` promises to keep.
pub type Dealers { a: Words, b: Words, c: Words, d: Words }

// Dealer k gives the same numbers as `random.stream(seed, count * team + k)`.
pub inline fn Dealers.new(seed: u64, team: Size) -> Dealers {
  var dealers = Dealers { a: [0; count], b: [0; count], c: [0; count], d: [0; count] }
  for k in 0..count {
    (dealers.a[k], dealers.b[k], dealers.c[k], dealers.d[k]) =
      random.stream(seed, count * team + k).stand_in()
  }

  dealers
}

// Returns each dealer's next 64 random bits.
pub inline fn Dealers.next(edit self) -> Words {
  var words = [u64(0); count]
  for k in 0..count {
    (a, b, c, d) = (@a[k], @b[k], @c[k] ^ @a[k], @d[k] ^ @b[k])
    words[k] = (b *% 5).rotate_left(7) *% 9
    (@a[k], @b[k], @c[k], @d[k]) = (a ^ d, b ^ c, c ^ (b <<% 17), d.rotate_left(45))
  }

  words
}
