import random
import ./by_hand { weights, weights_in }

// Heads at 2, 3 and 5, which spell 4.
fn turning(secret: Number) -> Round { Round(:turn, Tray(8, 0b0010_1100), secret) }

test "a wrong number shows the masks that were misjudged" {
  expect correction(turning(6), :number, 1, is_guided: false) == """
    No, 1 goes wrong at masks 1 and 4.

          mask 1              mask 4
          0 1 2 3 4 5 6 7     0 1 2 3 4 5 6 7
       0  · ○ · ● · ● · ○     · · · · ○ ● ○ ○
          2 heads: even       1 head: odd

    Mask 1 is even, but you added its 1.
    Mask 4 is odd, but you left out its 4.
    Only mask 4 is odd, so the tray spells 4.
    """
}

test "miscounting any masks gets just those masks drawn" (word: u64, miscounted: Number) {
  if miscounted == 0 { return }
  round = Round(:turn, Tray(64, word), 0)
  text = correction(round, :number, trick.read_coin_by_coin(word) ^ miscounted, is_guided: false)
  titles = text.lines().filter(line => line.starts_with("      mask")).join(" ") + " "
  for weight in weights {
    is_miscounted = weights_in(miscounted).has(weight)
    expect titles.contains("mask {weight} ") == is_miscounted
    expect text.contains("Mask {weight} is") == is_miscounted
  }
}

test "each mask that went wrong is called odd or even as it really is" (word: u64, slips: Number) {
  tray = Tray(each(2, 8, 64), word)
  right = trick.read_coin_by_coin(tray.heads)
  answer = right ^ (slips % tray.coins)
  if answer == right { return }

  expected = weights_in(answer ^ right).map(weight => {
    if weights_in(right).has(weight) {
      return "Mask {weight} is odd, but you left out its {weight}."
    }

    "Mask {weight} is even, but you added its {weight}."
  })

  text = correction(Round(:turn, tray, 0), :number, answer, is_guided: false)
  expect text.lines().filter(line => line.starts_with("Mask ")).join("\n") == expected.join("\n")
}

test "any set of masks is named and drawn by its weights" {
  chosen = each(1..64)
  tray = Tray(64, 0x9e37_79b9_7f4a_7c15)
  masks = tray.masks().filter(mask => (chosen >> mask) % 2 == 1)
  expect numbers_in(listed("column", masks)) == weights_in(chosen)

  titles = drawing.under_masks(tray, masks).lines().filter(line => line.contains("mask"))
  expect numbers_in(titles.join(" ")) == weights_in(chosen)
}

fn numbers_in(text: Str) -> List<Int> {
  text.replace(",", "").words().filter_map(word => word.to_int())
}

test "a number that the tray can't spell gets the sum or the whole working, and blames no mask" {
  answer = each(8, 12, 64, Int.max_value())
  expect correction(turning(6), :number, answer, is_guided: true)
    == "No, 8 coins can only spell 0 to 7.\nOnly mask 4 is odd, so the tray spells 4."
  expect correction(turning(6), :number, answer, is_guided: false)
    == "No, 8 coins can only spell 0 to 7.\n\n{solution(turning(6), :number)}"
}

test "a wrong coin shows what the partner would read, and the columns" {
  expect correction(turning(6), :coin, 7, is_guided: each(true, false)) == """
    No, your partner would read black dog, which is secret 3.
    Your 7 goes wrong in columns 1 and 4.

                  4  2  1
          tray    1  0  0  = 4
          secret  1  1  0  = 6
          coin    0  1  0  = 2

    Put a 1 wherever the tray and the secret differ, and turn coin 2.
    """
}

test "a learner who's shown the coin is shown the right one" (word: u64, whispered: Number) {
  tray = Tray(each(2, 4, 8, 16, 32, 64), word)
  round = Round(:turn, tray, whispered % tray.coins)
  coin = trick.read_coin_by_coin(tray.heads) ^ round.secret
  digits = coin.to_radix(2, tray.coins.trailing_zeros())
  for text in [
    solution(round, :coin),
    no_coin_turned(round),
    correction(round, :coin, coin ^ 1, is_guided: each(true, false)),
  ] {
    expect text.ends_with("turn coin {coin}.")
    expect text.replace(" ", "").contains("\ncoin{digits}={coin}\n")
  }
}

test "the usual slips are named" {
  is_guided = each(true, false)
  expect correction(turning(6), :coin, 6, is_guided).contains("the secret's own number")
  expect correction(turning(6), :coin, 4, is_guided).contains("the tray's own number")
  expect correction(turning(6), :coin, 10, is_guided).contains("numbered 0 to 7.\nDid you add?")
  expect correction(turning(3), :coin, 1, is_guided).contains("Did you subtract?")
  expect likely_slip(6, 3, 7) == "Did you keep a column with two 1s? They cancel."
}

test "a wrong count says whether it would have mattered" {
  is_guided = each(true, false)
  expect correction(turning(6), :count(0), 3, is_guided)
    .starts_with("No, it's 2 and not 3. That would put")
  expect correction(turning(6), :count(0), 0, is_guided)
    .starts_with("No, it's 2 and not 0. Both are even")
}

test "a wrong name is traced to its color and animal" {
  expect correction(Round(:read, Tray(64, 0), 34), :name, 26, is_guided: each(true, false))
    == "No, that is secret 26. Secret 34 is green cat: green is 32, and cat adds 2."
}

test "any wrong answer gets a correction that fits in 80 columns" (word: u64, answer: Size) {
  var rng = random.new(word)
  round = quiz.deal(edit rng, each(quiz.Role.all), each(2, 8, 64))
  is_guided = each(true, false)
  for question in round.questions(true) {
    for wrong in [answer % 64, answer % 1000] {
      if round.is_right(question, wrong) { continue }
      text = correction(round, question, wrong, is_guided)
      expect text.starts_with("No, ") and text.lines().all(line => line.char_count() <= 80)
    }
  }

  _ = correction(round, :coin, Int.max_value(), is_guided)
}
