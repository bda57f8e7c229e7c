test "the commonest slip comes first, and ties go by mask, then coin, then name" {
  expect Slips { masks: [1, 0, 0, 1, 0, 1], coin: 1, name: 1 }.commonest_first().join(", ")
    == "mask 1 (1), mask 8 (1), mask 32 (1), coin (1), name (1)"
  expect Slips { masks: [0, 2, 9, 0, 2, 0], coin: 9, name: 10 }.commonest_first().join(", ")
    == "name (10), mask 4 (9), coin (9), mask 2 (2), mask 16 (2)"
  expect Slips {}.commonest_first().is_empty()
}
