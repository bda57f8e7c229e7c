test "letters start with coin 0, in either case" {
  expect parse("HT") == Tray(2, 0b01)
  expect parse("tthh thtt") == Tray(8, 0b0010_1100)
  expect parse("TTTTTTTT/".repeat(7) + "TTTTTTTH") == Tray(64, 1 << 63)
}

test "a word is a full tray" {
  expect parse("0x000000000000002c") == Tray(64, 44)
  expect parse("0XFFFFffffFFFFffff") == Tray(64, u64.max_value())
}

test "anything else is refused" {
  expect parse(each("", "H", "HTH", "HX", "Hé", "10", "0x", "0xg", "0x-1")) fails :not_a_tray
  expect parse("0x10000000000000000") fails :not_16_digits(17)
  expect parse("H".repeat(each(63, 65, 128))) fails :not_a_tray
}

test "a word with another character isn't a tray, whatever its length" {
  digits = "f".repeat(each(1, 14, 15, 16, 17))
  other = each("g", " ", "_", "/", "\n", "é")
  expect parse("0x{digits}{other}") fails :not_a_tray
  expect parse("0x{other}{digits}") fails :not_a_tray
}

test "a slash or a line end only takes over from white space if it's between letters" {
  expect parse("H TT H{each("/", "\n", "\r\n", "\r")}HTT H") == Tray(8, 0b1001_1001)
  expect parse("H TT H{each(" ", "\t", "\u{c}")}HTT H") fails :uneven_rows([1, 2, 1, 3, 1])
  expect parse(each("H TTH/", "/H TTH", "H TTH\n", "\r\nH TTH / ")) fails :uneven_rows([1, 3])
  expect parse("HT/H T\nTTT H") fails :uneven_rows([2, 2, 4])
}

test "rows are only called uneven if they're all letters, and differ" {
  expect parse(each("HTX/H", "HT H,", "Hé/HT", "0x2 c", "H/0x2c")) fails :not_a_tray
  expect parse(each("HTH/HTH", "H T H", "/", " / \n")) fails :not_a_tray
  expect parse("ht/h") fails :uneven_rows([2, 1])
}

test "a tray reads back from its text" (word: u64) {
  tray = Tray(each(2, 4, 8, 16, 32, 64), word)
  expect parse("{tray}") == tray
}

test "every tray of up to 8 coins can pass each of its secrets" {
  coins = each(2, 4, 8)
  for word in 0..1 << coins {
    tray = Tray(coins, u64(word))
    for secret in 0..coins {
      expect tray.turned(tray.coin_to_turn(secret)).spells() == secret
      expect tray.conjured(secret).spells() == secret
    }
  }
}
