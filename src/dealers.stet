// Runs eight of a seed's generators side by side, one in each vector lane.
must not panic

import random

pub const count = 8

type Dealer = Int where 0 <= it < count
type Words = [u64; count]
type State = (u64, u64, u64, u64)

// The four words of xoshiro256**, which is the generator that `random` promises to keep.
pub type Dealers { a: Words, b: Words, c: Words, d: Words }

spec fn Dealers.state(self, k: Dealer) -> State { (@a[k], @b[k], @c[k], @d[k]) }

// One of the seed's generators, once it has given `dealt` words.
spec fn generator(seed: u64, stream: Int, dealt: Int) -> random.Rng {
  require 0 <= stream <= Int.max_value()
  decreases dealt

  if dealt <= 0 { return random.stream(seed, stream) }
  var rng = generator(seed, stream, dealt - 1)
  _ = rng.next()
  rng
}

// The word that it gives next.
pub spec fn word(seed: u64, stream: Int, dealt: Int) -> u64 {
  require 0 <= stream <= Int.max_value()

  var rng = generator(seed, stream, dealt)
  rng.next()
}

// Dealer k has got this far along `random.stream(seed, count * team + k)`.
pub spec fn Dealers.have_dealt(self, seed: u64, team: Size, dealt: Int) -> Bool {
  every k in 0..count {
    @state(k) == generator(seed, count * team + k, dealt).stand_in()
  }
}

pub inline fn Dealers.new(seed: u64, team: Size) -> Dealers {
  claim result.have_dealt(seed, team, 0)

  var dealers = Dealers { a: [0; count], b: [0; count], c: [0; count], d: [0; count] }
  for k in 0..count {
    (dealers.a[k], dealers.b[k], dealers.c[k], dealers.d[k]) =
      random.stream(seed, count * team + k).stand_in()
  }

  dealers
}

// Returns each dealer's next 64 random bits.
pub inline fn Dealers.next(edit self) -> Words {
  claim every seed: u64, team: Size, dealt: Size {
    if (old self).have_dealt(seed, team, dealt) {
      @have_dealt(seed, team, dealt + 1)
        and every k in 0..count { result[k] == word(seed, count * team + k, dealt) }
    }
  }

  spec before = self
  var words = [u64(0); count]
  for k in 0..count {
    invariant every j in 0..k { (words[j], @state(j)) == step(before.state(j)) }

    (dealt, state) = step((@a[k], @b[k], @c[k], @d[k]))
    words[k] = dealt
    (@a[k], @b[k], @c[k], @d[k]) = state
  }

  prove every seed: u64, team: Size, n: Size, k: Dealer {
    if before.state(k) == generator(seed, count * team + k, n).stand_in() {
      @state(k) == generator(seed, count * team + k, n + 1).stand_in()
        and words[k] == word(seed, count * team + k, n)
    }
  } by {
    a_step_follows_the_generator(seed, count * team + k, n)
  }

  words
}

// Returns a generator's next word, and its state after that.
inline fn step(state: State) -> (u64, State) {
  (a, b, c, d) = (state.0, state.1, state.2 ^ state.0, state.3 ^ state.1)
  ((b *% 5).rotate_left(7) *% 9, (a ^ d, b ^ c, c ^ (b <<% 17), d.rotate_left(45)))
}

proof fn a_step_follows_the_generator(seed: u64, stream: Int, dealt: Size) {
  require 0 <= stream <= Int.max_value()
  claim step(generator(seed, stream, dealt).stand_in())
    == (word(seed, stream, dealt), generator(seed, stream, dealt + 1).stand_in())
}
