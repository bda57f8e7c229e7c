test "each dealer follows its own stream of the seed" (seed: u64, team: Size) {
  var dealers = Dealers(seed, team)
  var streams = List.filled_by(count, k => random.stream(seed, count * team + k))
  for _ in 0..20 {
    words = dealers.next()
    for k, edit stream in streams { expect words[k] == stream.next() }
  }
}
