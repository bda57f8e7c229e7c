test "letters start with coin 0, in either case" {
  expect Tray.read("HT") == Tray(2, 0b01)
  expect Tray.read("tthh thtt") == Tray(8, 0b0010_1100)
  expect Tray.read("TTTTTTTT/".repeat(7) + "TTTTTTTH") == Tray(64, 1 << 63)
}

test "a word is a full tray" {
  expect Tray.read("0x2c") == Tray(64, 44)
  expect Tray.read("0XFFFFffffFFFFffff") == Tray(64, u64.max_value())
}

test "anything else is refused" {
  expect Tray.read(each("", "H", "HTH", "HX", "Hé", "10", "0x", "0xg", "0x-1")) is none
  expect Tray.read("0x10000000000000000") is none
  expect Tray.read("H".repeat(each(63, 65, 128))) is none
}

test "a tray reads back from its text" (word: u64) {
  tray = Tray(each(2, 4, 8, 16, 32, 64), word)
  expect Tray.read("{tray}") == tray
}

test "every tray of up to 8 coins can pass each of its secrets" {
  coins = each(2, 4, 8)
  for word in 0..1 << coins {
    tray = Tray(coins, u64(word))
    for secret in 0..coins {
      expect tray.turned(tray.coin_to_turn(secret)).spells() == secret
      expect tray.conjured(secret).spells() == secret
    }
  }
}
