import ./by_hand { count_under, heads_in, weights }

test "a single head spells its own position" {
  coin = each(0..64)
  expect read(u64(1) << coin) == coin
}

test "trays worked by hand" {
  expect read(0) == 0
  expect read(u64.max_value()) == 0
  expect read(0b0010_1100) == 4             // 2 xor 3 xor 5
  expect read(0x8000_0000_0000_0402) == 52  // 1 xor 10 xor 63
}

test "the masks agree with going coin by coin" (heads: Heads) {
  expect read(heads) == read_coin_by_coin(heads)
}

test "one turn passes any secret" (heads: Heads, secret: Number) {
  left = conjure(heads, read(heads), secret)
  expect (left ^ heads).count_ones() == 1
  expect read_coin_by_coin(left) == secret
}

test "coin 0 is turned if the tray already spells the secret" (heads: Heads) {
  expect conjure(heads, read(heads), read(heads)) == heads ^ 1
}

test "a mask counts the heads whose position includes its weight" (heads: Heads, mask: Mask) {
  expect heads_under(heads, mask) == count_under(weights[mask], heads_in(64, heads))
}
