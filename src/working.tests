test "the whole working for a turn" {
  expect of_turning(Tray(4, 0b0110), 1) == """
          0 1 2 3
       0  ○ ● ● ○

          mask 1              mask 2
          0 1 2 3             0 1 2 3
       0  · ● · ○             · · ● ○
          1 head: odd         1 head: odd

    Add up the odd masks: the tray spells 1 + 2 = 3.

    To pass black bear, which is secret 1, put a 1 wherever the two differ:

                  2  1
          tray    1  1  = 3
          secret  0  1  = 1
          coin    1  0  = 2

    Turn coin 2, which leaves:
    THTT
    """
}

test "a sum of fewer than two masks is put in words" {
  expect sum_of_odd_masks(Tray(8, 1)) == "No mask is odd, so the tray spells 0."
  expect sum_of_odd_masks(Tray(8, 1 << 4)) == "Only mask 4 is odd, so the tray spells 4."
}

test "the reader names the secret that was passed" (word: u64, secret: Number) {
  left = Tray(64, trick.conjure(word, trick.read(word), secret))
  expect of_turning(Tray(64, word), secret).ends_with("which leaves:\n{left}")
  expect of_reading(left).ends_with("Secret {secret} is {secrets.name(secret)}.")
}
