test "a tray is drawn in labeled rows of eight" {
  expect whole(Tray(2, 0b10)) == "      0 1\n   0  ○ ●"
  expect whole(Tray(16, 0x802c)).lines()
    == ["      0 1 2 3 4 5 6 7", "   0  ○ ○ ● ● ○ ● ○ ○", "   8  ○ ○ ○ ○ ○ ○ ○ ●"]
}

test "each mask shows only its own coins, three masks abreast" {
  tray = Tray(16, 0x802c)
  expect under_masks(tray, tray.masks()).lines() == [
    "      mask 1              mask 2              mask 4",
    "      0 1 2 3 4 5 6 7     0 1 2 3 4 5 6 7     0 1 2 3 4 5 6 7",
    "   0  · ○ · ● · ● · ○     · · ● ● · · ○ ○     · · · · ○ ● ○ ○",
    "   8  · ○ · ○ · ○ · ●     · · ○ ○ · · ○ ●     · · · · ○ ○ ○ ●",
    "      3 heads: odd        3 heads: odd        2 heads: even",
    "",
    "      mask 8",
    "      0 1 2 3 4 5 6 7",
    "   0  · · · · · · · ·",
    "   8  ○ ○ ○ ○ ○ ○ ○ ●",
    "      1 head: odd",
  ]
}

test "the heads that are drawn are the heads that are counted" (word: u64, mask: Mask) {
  tray = Tray(64, word)
  expect whole(tray).count(head) == word.count_ones()
  expect under_masks(tray, [mask]).count(head) == trick.heads_under(word, mask)
}
