test "each lane reads its own tray" (trays: Trays) {
  var numbers = [NumberByte(0); lanes]
  for lane, heads in trays { numbers[lane] = u8(trick.read_coin_by_coin(heads)) }
  expect read(trays) == numbers
  expect read_coin_by_coin(trays) == numbers
}

test "a single head is read in its own lane, and in no other" {
  lane = each(0..lanes)
  for coin in 0..64 {
    var trays = [u64(0); lanes], numbers = [NumberByte(0); lanes]
    trays[lane] = u64(1) << coin
    numbers[lane] = u8(coin)
    expect read(trays) == numbers
    expect read_coin_by_coin(trays) == numbers
  }
}
