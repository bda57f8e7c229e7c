// Two conjurors for the tests, who slip as they're told to and keep their own score. Like the
// pupil, they see only the screen and call none of the program's code.
import server/scenarios { HostProcess, start_command }
import ./by_hand { name_of, other_than, spelled_by, weights_in }
import ./pupil { heads_drawn }

// What each does in one round. The last two are only used if that conjuror slipped.
pub data Plan { coin: Coin, naming: Naming, turner_makes: Making, reader_makes: Making }

pub type Coin = right | off_by(u8)
pub type Naming = spelled | whispered | secret(u8)
pub type Making = right | off_by(u8) | too_large(u8) | shown

data Conjuror {
  name: Str,
  turns: List<Bool> = [],
  readings: List<Bool> = [],
  slips: List<Text> = [],
}

// Rehearses a round for each plan, and checks each verdict, each tracing and the score.
pub fn rehearse(coins: Int, seed: u64, plans: [Plan]) {
  process = start_command("rehearse Ann Bob --coins {coins} --rounds {plans.size} --seed {seed}")
  var pair = [Conjuror { name: "Ann" }, Conjuror { name: "Bob" }], passed = 0
  for index, plan in plans {
    pair.edit_two(index % 2, 1 - index % 2, (turner, reader) => {
      passed += Int(play(process, coins, plan, edit turner, edit reader))
    })
  }

  expect process.wait_for_exit(1s) == 0
  secrets = if plans.size == 1 { "1 secret" } else { "{plans.size} secrets" }
  expect process.stdout()
    .ends_with("\n\nYou passed {passed} of {secrets}.\n{line_of(pair[0])}\n{line_of(pair[1])}\n")
}

// Returns true if the secret was passed.
fn play(
  process: HostProcess,
  coins: Int,
  plan: Plan,
  edit turner: Conjuror,
  edit reader: Conjuror,
) -> Bool {
  scene = reply(process, "{turner.name}, press Enter when {reader.name} has looked away.", "")
  secret = List.filled_by(coins, name_of).find_where(name => scene.contains("\"{name}\", and"))
    else panic("no secret was whispered")
  laid_out = heads_drawn(scene.lines()[3..])
  right_coin = spelled_by(laid_out) ^ secret
  coin = if plan.coin is :off_by(slip) { other_than(right_coin, slip, coins) } else { right_coin }
  _ = reply(process, "Which coin do you turn?", "{coin}")

  left = heads_drawn(reply(process, "{reader.name}, press Enter to walk in.", "").lines()[3..])
  for at in 0..coins { expect (left.has(at) != laid_out.has(at)) == (at == coin) }
  spelled = spelled_by(left)
  named = match plan.naming {
    :spelled => spelled
    :whispered => secret
    :secret(number) => Int(number) % 64
  }

  verdict = reply(process, "What is the secret called?", name_of(named)).lines()[3]
  turner.turns.push(spelled == secret)
  reader.readings.push(named == spelled)
  expect verdict == expected_verdict(turner.name, reader.name, secret, spelled, named)

  var for_turner = "", for_reader = ""
  if spelled != secret {
    for_turner =
      own_up(process, coins, spelled_by(laid_out), plan.turner_makes, "coin", edit turner)
  }

  if named != spelled {
    for_reader = own_up(process, coins, spelled, plan.reader_makes, "name", edit reader)
  }

  // If both slipped, the turner's working waits for the reader's reply.
  if spelled != secret and named != spelled {
    expect for_turner == "\n{reader.name}, what number did you make the tray? "
    (first, second) = for_reader.cut_text("\n{reader.name}'s working:\n")
    for_turner =
      first.strip_prefix("\n{turner.name}'s working:\n") else panic("the turner has no working")
    for_reader = second else panic("the reader has no working")
  }

  if spelled != secret {
    expect_traced(for_turner, plan.turner_makes, spelled_by(laid_out))
    expect for_turner.contains("differ, and turn coin {right_coin}.\n")
  }

  if named != spelled {
    expect_traced(for_reader, plan.reader_makes, spelled)
    expect for_reader.contains("Secret {spelled} is {name_of(spelled)}: ")
  }

  spelled == secret and named == spelled
}

fn expected_verdict(turner: Str, reader: Str, secret: Int, spelled: Int, named: Int) -> Text {
  if spelled == secret {
    if named == secret { return "The secret was passed." }
    return "The secret was lost: {turner} turned the right coin, and {reader} slipped."
  }

  if named == spelled {
    return "The secret was lost: {turner} slipped, and {reader} read the tray right."
  }

  if named != secret {
    return "The secret was lost: {turner} and {reader} both slipped."
  }

  "{turner} and {reader} both slipped. The slips cancelled, so it doesn't count as passed."
}

// Says what number the conjuror made a tray, and returns what they're then shown.
fn own_up(
  process: HostProcess,
  coins: Int,
  spelled: Int,
  making: Making,
  last_step: Str,
  edit conjuror: Conjuror,
) -> Text {
  line = match making {
    :right => {
      conjuror.slips.push(last_step)
      "{spelled}"
    }
    :off_by(slip) => {
      made = other_than(spelled, slip, coins)
      for weight in weights_in(made ^ spelled) { conjuror.slips.push("mask {weight}") }
      "{made}"
    }
    :too_large(excess) => "{coins + excess}"
    :shown => "?"
  }

  reply(process, "{conjuror.name}, what number did you make the tray?", line)
}

// Just one step is blamed, or none for a conjuror who asks to be shown.
fn expect_traced(shown: Str, making: Making, spelled: Int) {
  expect shown.starts_with("Right.\n\nNo, ") == (making == :right)
  expect shown.count("No, ") == Int(making != :shown)
  expect making == :right or shown.contains(" {spelled}.\n\n")
}

fn line_of(conjuror: Conjuror) -> Text {
  var listed = List<Text>()
  for count in reverse 1..=conjuror.slips.size {
    for step in ["mask 1", "mask 2", "mask 4", "mask 8", "mask 16", "mask 32", "coin", "name"] {
      if conjuror.slips.count(slip => slip == step) == count { listed.push("{step} ({count})") }
    }
  }

  slips = if listed.is_empty() { "" } else { " Slips: {listed.join(", ")}." }
  turned = "{how_many(conjuror.turns)} turned right"
  "{conjuror.name}: {turned}, {how_many(conjuror.readings)} read right.{slips}"
}

fn how_many(marks: [Bool]) -> Text { "{marks.count(is_right => is_right)} of {marks.size}" }

// Waits to be asked the question, types a line, and returns what's printed in response.
fn reply(process: HostProcess, question: Str, line: Str) -> Text {
  expect process.wait_for_exit(1s) is none
  before = process.stdout()
  expect before.ends_with("\n{question} ")
  process.type_text("{line}\n")
  _ = process.wait_for_exit(1s)
  process.stdout().trim_prefix(before)
}
