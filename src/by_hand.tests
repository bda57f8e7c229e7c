// The trick as the tests work it out, going coin by coin. This calls none of the program's code, so
// that a slip there can't be in the expected answer too.

// The six masks, by the names that learners know.
pub const weights: [Int; 6] = [1, 2, 4, 8, 16, 32]

// Returns the weights that add up to a number, lightest first.
pub fn weights_in(number: Int) -> List<Int> { weights.filter(weight => (number & weight) != 0) }

// Returns the positions of the heads, on a tray of this many coins.
pub fn heads_in(coins: Int, word: u64) -> List<Int> {
  List.filled_by(coins, coin => coin).filter(coin => (word >> coin) & 1 == 1)
}

pub fn spelled_by(heads: [Int]) -> Int {
  var spelled = 0
  for coin in heads { spelled ^= coin }
  spelled
}

pub fn count_under(weight: Int, heads: [Int]) -> Int { heads.count(coin => (coin & weight) != 0) }

// Returns a tray as it's typed.
pub fn letters(coins: Int, word: u64) -> Text {
  List.filled_by(coins, coin => if (word >> coin) & 1 == 1 { "H" } else { "T" }).join("")
}

pub fn name_of(secret: Int) -> Text {
  colors = "black red orange yellow green blue purple white".words().list()
  animals = "ant bear cat dog eel fox goat hare".words().list()
  "{colors[secret / 8]} {animals[secret % 8]}"
}

// Returns a wrong answer that's still on the tray. The slip chooses which.
pub fn other_than(right: Int, slip: u8, coins: Int) -> Int {
  (right + 1 + Int(slip) % (coins - 1)) % coins
}
