// `onecoin turn`. The ways to type its tray are in read.tests, and its secret in names.tests.
import server/scenarios
import /src/by_hand { heads_in, letters, spelled_by }
import /src/main { expect_refused, output_of, with_tool }
import ./transcripts { transcript }

test "turn takes a secret by name or by number" with scenarios {
  with_tool(() => {
    expect output_of("turn TTHHTHTT black-goat").ends_with("Turn coin 2, which leaves:\nTTTHTHTT\n")
    expect output_of("turn TTHHTHTT 4").ends_with("Turn coin 0, which leaves:\nHTHHTHTT\n")
  })
}

test "turn names the one coin that it turns, and read then gets the secret" (
  word: u64,
  whispered: u8,
) with scenarios {
  coins = each(2, 4, 8, 16, 32, 64)
  secret = Int(whispered) % coins
  coin = spelled_by(heads_in(coins, word)) ^ secret
  left = letters(coins, word ^ (u64(1) << coin))
  with_tool(() => {
    screen = output_of("turn {letters(coins, word)} {secret}").replace("/", "")
    expect screen.ends_with("Turn coin {coin}, which leaves:\n{left}\n")
    expect output_of("read {left}").contains("\nSecret {secret} is ")
  })
}

test "a full tray that already spells the secret has coin 0 turned" with scenarios {
  with_tool(() => {
    screen = output_of("turn 0x9e3779b97f4a7c15 3")
    expect screen.contains("\nTurn coin 0, which leaves:\n")
    expect screen == transcript("turn_coin_0")
  })
}

test "turn takes a short name, and prints it in full" with scenarios {
  with_tool(() => {
    screen = output_of("turn TTHHTHTT/HTTTTTHT rd")
    expect screen.contains("\nTo pass red dog, which is secret 11,")
    expect screen == transcript("turn_short_name")
  })
}

test "turn refuses what isn't a secret, and one that's too large for the tray" with scenarios {
  with_tool(() => {
    expect_refused("turn {each("HT", "TTHHTHTT")} pink-cat", "SECRET has to be a name")
    expect_refused("turn HTHT 4", "4 coins can only pass secrets 0 to 3")
  })
}

test "turn refuses a short name that's too large for the tray, or that isn't one" with scenarios {
  with_tool(() => {
    expect_refused("turn TTHHTHTT r-a", "8 coins can only pass secrets 0 to 7")
    expect_refused("turn 0x000000000000002c gx", "SECRET has to be a name")
  })
}
