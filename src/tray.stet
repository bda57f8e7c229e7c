// A tray of 2 to 64 coins. A small tray is the same word as a full one, with tails in every place
// that it doesn't have, so the same trick works on it.
import ./trick { Heads, Mask, Number }

pub type CoinCount = Int where it is 2 | 4 | 8 | 16 | 32 | 64, "has to be 2, 4, 8, 16, 32 or 64"

pub type Tray { pub readonly coins: CoinCount, pub readonly heads: Heads }
  claim (@heads & ~places(@coins)) == 0

// Returns a word with a bit set for each coin of such a tray.
fn places(coins: CoinCount) -> Heads {
  claim every coin in 0..64 { trick.is_heads(result, coin) == (coin < coins) }

  u64.max_value() >> (64 - coins)
}

// Lays out as many of the word's low bits as there are coins.
pub fn Tray.new(coins: CoinCount, word: u64) -> Tray {
  claim result.coins == coins
  claim every coin in 0..64 {
    trick.is_heads(result.heads, coin) == (coin < coins and trick.is_heads(word, coin))
  }

  Tray { coins, heads: word & places(coins) }
}

// Returns the masks that cover any of its coins, lightest first.
pub fn Tray.masks(self) -> List<Mask> {
  claim every mask: Mask { result.has(mask) == (trick.weight(mask) < @coins) }

  List.filled_by(@coins.trailing_zeros(), mask => mask)
}

pub fn Tray.spells(self) -> Number {
  claim result == trick.read_coin_by_coin(@heads)
  claim result < @coins

  trick.read(@heads)
}

pub fn Tray.coin_to_turn(self, secret: Number) -> Number {
  require secret < @coins
  claim result < @coins
  claim trick.read(trick.turn(@heads, result)) == secret

  trick.coin_to_turn(@spells(), secret)
}

// Returns the tray as the first conjuror leaves it.
pub fn Tray.conjured(self, secret: Number) -> Tray {
  require secret < @coins
  claim (result.heads ^ @heads).count_ones() == 1
  claim trick.read_coin_by_coin(result.heads) == secret

  // The coin that's turned is the one that the learner is told to turn.
  claim result == @turned(@coin_to_turn(secret))

  Tray { coins: @coins, heads: trick.conjure(@heads, @spells(), secret) }
}

pub fn Tray.turned(self, coin: Number) -> Tray {
  require coin < @coins
  claim result.coins == @coins and result.heads == trick.turn(@heads, coin)

  Tray { coins: @coins, heads: trick.turn(@heads, coin) }
}

pub Tray is Shown {
  fn text(self) -> Text {
    var letters = ""
    for coin in 0..@coins {
      if coin > 0 and coin % 8 == 0 { letters.push('/') }
      letters.push(if trick.is_heads(@heads, coin) { 'H' } else { 'T' })
    }

    letters
  }
}

pub type Refusal = not_a_tray | uneven_rows(lengths: List<Int>) | not_16_digits(count: Int)

pub fn parse(text: Str) -> Tray {
  // A word is read just if it gives all 64 coins, at four to a digit.
  claim if text.starts_with("0x") or text.starts_with("0X") {
    typed = text.bytes[2..]
    succeeds == (4 * typed.size == 64 and typed.all(digit => digit.to_digit(16) is not none))
  }

  if text.lower_ascii().strip_prefix("0x") is some(digits) { return parse_word(digits) }

  parse_letters(text)
}

// Coin 0 comes first.
fn parse_letters(text: Str) -> Tray {
  rows = split_rows(text)
  letters = rows.join("")
  if not letters.all(letter => letter is 'H' | 'h' | 'T' | 't') { fail Refusal.not_a_tray }

  // This comes before the total, since the lengths show which row is short.
  lengths = rows.map(row => row.size)
  if lengths.min() != lengths.max() { fail Refusal.uneven_rows(lengths) }

  coins = CoinCount.of(letters.size) else fail Refusal.not_a_tray
  var heads: Heads = 0
  for coin, letter in letters {
    if letter is 'H' | 'h' { heads = trick.turn(heads, coin) }
  }

  Tray(coins, heads)
}

const separators = ascii_set_where(byte => byte == '/' or byte.is_space())
const row_ends = ascii_set("/\n\r")

// Rows end at slashes and line ends if there's one between the letters, and otherwise at white
// space. Returns the rows that aren't empty, without their white space.
fn split_rows(text: Str) -> List<List<u8>> {
  inner = text.trim_chars(separators)
  ends = if inner.find_in(row_ends) is none { separators } else { row_ends }
  inner.split_in(ends)
    .map(row => row.bytes.filter(byte => not byte.is_space()))
    .filter(row => not row.is_empty())
}

// A word in hexadecimal is always a full tray. It needs its leading zeros, or else one with a digit
// left out would be read as another tray.
fn parse_word(digits: Str) -> Tray {
  if digits.is_empty() { fail Refusal.not_a_tray }

  var values = List<u64>()
  for digit in digits.bytes {
    values.push(u64(digit.to_digit(16) else fail Refusal.not_a_tray))
  }

  if values.size != 16 { fail Refusal.not_16_digits(values.size) }

  var heads: Heads = 0
  for value in values { heads = 16 * heads + value }
  Tray(64, heads)
}
