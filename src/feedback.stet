// Shows a learner where a step went wrong. Each step is put right before the next is asked, so a
// wrong answer can only come from a slip in that step.
import ./drawing
import ./quiz { Question, Round }
import ./secrets
import ./tray { Tray }
import ./trick { Mask, Number }
import ./working

// Works through one step, for a learner who asks to be shown.
pub fn solution(round: Round, question: Question) -> Text {
  tray = round.tray
  match question {
    :count(mask) => drawing.under_masks(tray, [mask])
    :number => "{drawing.under_masks(tray, tray.masks())}\n\n{working.sum_of_odd_masks(tray)}"
    :name => "Secret {round.secret} is {name_and_sum(round.secret)}."
    :coin => """
      {working.exclusive_or(tray, round.secret)}

      Put a 1 wherever the tray and the secret differ, and turn coin {tray.coin_to_turn(round.secret)}.
      """
  }
}

// These are the masks that the answer has wrong, and none that it has right.
spec fn are_the_wrong_masks(masks: [Mask], answer: Number, right: Number) -> Bool {
  every mask: Mask {
    masks.has(mask) == (trick.has_weight(answer, mask) != trick.has_weight(right, mask))
  }
}

pub fn correction(round: Round, question: Question, answer: Int, is_guided: Bool) -> Text {
  require answer >= 0
  proved require not round.is_right(question, answer)

  // A wrong answer is shown the working that ? shows. The exceptions are a number whose masks have
  // just been counted, and one that can be traced to the masks that it has wrong.
  claim if question is not :number or (not is_guided and answer >= round.tray.coins) {
    any solution(worked, step) returned shown {
      worked == round and step == question and result.ends_with(shown)
    }
  }

  // Only the learner's own tray is drawn, under just the masks that went wrong. A number that's too
  // large has no wrong masks, so it's shown them all.
  claim before drawing.under_masks(drawn, masks) {
    drawn == round.tray and match question {
      :count(mask) => masks == [mask]
      :number if is_guided => false
      :number if answer >= drawn.coins => masks == drawn.masks()
      :number => are_the_wrong_masks(masks, answer, trick.read_coin_by_coin(drawn.heads))
      else => false
    }
  }

  claim if question is :count(_) or (question is :number and not is_guided) {
    any drawing.under_masks(_, _) returned panels { result.contains(panels) }
  }

  // The masks are named too. For a coin, they're those that the partner would then misread.
  claim before listed(_, masks) {
    answer < round.tray.coins and match question {
      :number => not is_guided
        and are_the_wrong_masks(masks, answer, trick.read_coin_by_coin(round.tray.heads))
      :coin => are_the_wrong_masks(
        masks,
        trick.read_coin_by_coin(trick.turn(round.tray.heads, answer)),
        round.secret,
      )
      else => false
    }
  }

  claim if (question is :coin or (question is :number and not is_guided))
      and answer < round.tray.coins {
    any listed(_, _) returned names { result.contains(names) }
  }

  diagnosis = match question {
    :count(mask) => wrong_count(round.tray, mask, answer)
    :number if is_guided => return wrong_sum(round.tray, answer)
    :number if answer < round.tray.coins => return wrong_number(round.tray, answer)
    :number => too_large(round.tray)
    :name => return "No, that is secret {answer}. {solution(round, question)}"
    :coin => wrong_coin(round, answer)
  }

  "{diagnosis}\n\n{solution(round, question)}"
}

pub fn no_coin_turned(round: Round) -> Text {
  """
    No, you always turn one coin. If the tray already spells the secret, turn
    coin 0, which is under no mask.

    {solution(round, :coin)}
    """
}

// Returns the masks whose weight is in one of the numbers and not in the other.
pub fn masks_gone_wrong(tray: Tray, answer: Number, right: Number) -> List<Mask> {
  require answer < tray.coins, right < tray.coins
  claim are_the_wrong_masks(result, answer, right)

  tray.masks().filter(mask => trick.has_weight(answer ^ right, mask))
}

fn wrong_count(tray: Tray, mask: Mask, answer: Int) -> Text {
  count = trick.heads_under(tray.heads, mask)
  effect = if answer % 2 == count % 2 {
    "Both are {drawing.odd_or_even(count)}, but only by luck."
  } else {
    "That would put the tray's number out by {trick.weight(mask)}."
  }

  "No, it's {count} and not {answer}. {effect}"
}

fn too_large(tray: Tray) -> Text {
  "No, {tray.coins} coins can only spell 0 to {tray.coins - 1}."
}

// In a guided round, every count has been put right by now, so no mask is to blame.
fn wrong_sum(tray: Tray, answer: Int) -> Text {
  heading = if answer >= tray.coins {
    too_large(tray)
  } else {
    "No, the counting is done, so the slip is in the sum."
  }

  "{heading}\n{working.sum_of_odd_masks(tray)}"
}

fn wrong_number(tray: Tray, answer: Number) -> Text {
  require answer < tray.coins
  claim any drawing.under_masks(_, _) returned panels { result.contains(panels) }
  claim any listed(_, _) returned names { result.contains(names) }

  masks = masks_gone_wrong(tray, answer, tray.spells())
  slips = masks.map(mask => {
    weight = trick.weight(mask)
    if trick.has_weight(answer, mask) {
      "Mask {weight} is even, but you added its {weight}."
    } else {
      "Mask {weight} is odd, but you left out its {weight}."
    }
  })

  heading = "No, {answer} goes wrong at {listed("mask", masks)}."
  panels = drawing.under_masks(tray, masks)
  sum = working.sum_of_odd_masks(tray)
  text = "{heading}\n\n{panels}\n\n{slips.join("\n")}\n{sum}"

  // This shows the prover where the panels are: after the heading and the blank line below it.
  prove appears_at(text, panels, heading.size + "\n\n".size)
  text
}

fn wrong_coin(round: Round, answer: Int) -> Text {
  require answer >= 0
  claim if answer < round.tray.coins {
    any listed(_, _) returned names { result.contains(names) }
  }

  tray = round.tray
  outcome = if answer >= tray.coins {
    "No, the coins are numbered 0 to {tray.coins - 1}."
  } else {
    misread = tray.turned(answer).spells()
    columns = masks_gone_wrong(tray, answer, tray.coin_to_turn(round.secret))
    prove misread == tray.spells() ^ answer by {
      trick.a_turn_combines_its_position(tray.heads, answer)
    }

    // The columns that the coin has wrong are the masks that the partner would misread.
    prove are_the_wrong_masks(columns, misread, round.secret) by {
      prove answer ^ tray.coin_to_turn(round.secret) == misread ^ round.secret
      prove every mask: Mask {
        columns.has(mask) == trick.has_weight(misread ^ round.secret, mask)
      }
    }

    """
      No, your partner would read {secrets.name(misread)}, which is secret {misread}.
      Your {answer} goes wrong in {listed("column", columns)}.
      """
  }

  if likely_slip(tray.spells(), round.secret, answer) is some(slip) {
    "{outcome}\n{slip}"
  } else {
    outcome
  }
}

// Recognizes the usual ways of getting a wrong coin from the two right numbers.
fn likely_slip(spelled: Number, secret: Number, answer: Int) -> Str? {
  if answer == secret {
    return "That's the secret's own number. Combine it with the tray's."
  }

  if answer == spelled {
    return "That's the tray's own number. Combine it with the secret's."
  }

  if answer == spelled + secret {
    return "Did you add? Two 1s in a column make 0, with no carry."
  }

  if answer == (spelled | secret) { return "Did you keep a column with two 1s? They cancel." }
  if answer == (spelled - secret).abs() { return "Did you subtract? No column borrows." }
  none
}

// Returns "mask 4", or "masks 1, 4 and 8".
fn listed(noun: Str, masks: [Mask]) -> Text {
  var weights = masks.map(mask => "{trick.weight(mask)}")
  last = weights.pop() else panic("a wrong answer differs from the right one somewhere")
  if weights.is_empty() { "{noun} {last}" } else { "{noun}s {weights.join(", ")} and {last}" }
}

fn name_and_sum(secret: Number) -> Text {
  color = "{secrets.color(secret)} is {secret - secret % 8}"
  "{secrets.name(secret)}: {color}, and {secrets.animal(secret)} adds {secret % 8}"
}
