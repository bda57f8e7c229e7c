// The score of a rehearsal.
import ./act { Conjuror, Names, Part, Performance }
import ./feedback
import ./replies { Reply }
import ./tray { Tray }
import ./trick { Mask }

// How one conjuror has done in one role.
data Tally { right: Size = 0, played: Size = 0 }

// How many of one conjuror's slips have been traced to each step, over both roles.
data Slips { masks: [Size; 6] = [0; 6], coin: Size = 0, name: Size = 0 }

data Card { turns: Tally = Tally {}, readings: Tally = Tally {}, slips: Slips = Slips {} }

pub type Score { secrets: Tally, cards: [Card; 2] }

pub fn Score.new() -> Score { Score { secrets: Tally {}, cards: [Card {}, Card {}] } }

pub fn Score.add(edit self, performance: Performance) {
  // Each conjuror gets just their own mark, and the secret only passes if both were right.
  claim is_marked(
    @secrets,
    old @secrets,
    performance.was_turned_right() and performance.was_read_right(),
  )
  claim every conjuror: Conjuror {
    now = @cards[conjuror]
    was = (old @cards)[conjuror]
    now.slips == was.slips
      and if conjuror == performance.turn.conjuror {
        is_marked(now.turns, was.turns, performance.was_turned_right())
          and now.readings == was.readings
      } else {
        is_marked(now.readings, was.readings, performance.was_read_right())
          and now.turns == was.turns
      }
  }

  turn = performance.turn
  reading = performance.reading
  @secrets.add(performance.verdict() == :passed)
  @cards[turn.conjuror].turns.add(turn.is_right())
  @cards[reading.conjuror].readings.add(reading.is_right())
}

spec fn is_marked(now: Tally, was: Tally, is_right: Bool) -> Bool {
  now.played == was.played + 1 and now.right == was.right + Int(is_right)
}

fn Tally.add(edit self, is_right: Bool) {
  @played += 1
  if is_right { @right += 1 }
}

// Takes a part that went wrong, and its conjuror's reply for the number that they made the tray.
pub fn Score.add_slips(edit self, part: Part, number: Reply) {
  // Tracing changes no mark, and nothing of the partner's.
  claim @secrets == old @secrets and @cards[1 - part.conjuror] == (old @cards)[1 - part.conjuror]
  spec was = (old @cards)[part.conjuror]
  claim @cards[part.conjuror] == Card { ..was, slips: @cards[part.conjuror].slips }

  // A right number counts against the last step, and a wrong one against the masks that it has
  // wrong.
  claim @cards[part.conjuror].slips.coin
    == was.slips.coin + Int(is_right_number(number, part.round.tray) and part.round.role == :turn)
  claim @cards[part.conjuror].slips.name
    == was.slips.name + Int(is_right_number(number, part.round.tray) and part.round.role == :read)
  claim every mask: Mask {
    @cards[part.conjuror].slips.masks[mask]
      == was.slips.masks[mask] + Int(has_wrong(number, part.round.tray, mask))
  }

  tray = part.round.tray
  edit slips = @cards[part.conjuror].slips
  :answer(answer) = number else return
  if part.round.is_right(:number, answer) {
    match part.round.role {
      :turn => slips.coin += 1
      :read => slips.name += 1
    }
  } else if answer < tray.coins {
    wrong = feedback.masks_gone_wrong(tray, answer, tray.spells())
    for mask in 0..6 { slips.masks[mask] += Int(wrong.has(mask)) }
  }
}

spec fn is_right_number(number: Reply, tray: Tray) -> Bool {
  number == :answer(trick.read_coin_by_coin(tray.heads))
}

// The number is one that the tray could spell, and it has this mask wrong.
spec fn has_wrong(number: Reply, tray: Tray, mask: Mask) -> Bool {
  number is :answer(answer)
    and 0 <= answer < tray.coins
    and trick.has_weight(answer, mask)
      != trick.has_weight(trick.read_coin_by_coin(tray.heads), mask)
}

pub fn Score.report(self, names: Names) -> Text {
  """
    You passed {@secrets.right} of {@secrets.played.with_noun("secret", "secrets")}.
    {names[0]}: {@cards[0].summary()}
    {names[1]}: {@cards[1].summary()}
    """
}

fn Card.summary(self) -> Text {
  turned = "{@turns.right} of {@turns.played} turned right"
  marks = "{turned}, {@readings.right} of {@readings.played} read right."
  slips = @slips.commonest_first()
  if slips.is_empty() { marks } else { "{marks} Slips: {slips.join(", ")}." }
}

fn Slips.commonest_first(self) -> List<Text> {
  // The sort is stable, so ties stay in this order.
  var counts = List.filled_by(@masks.size, mask => ("mask {trick.weight(mask)}", @masks[mask]))
  counts.push(("coin", @coin))
  counts.push(("name", @name))
  counts
    .filter(((_, count)) => count > 0)
    .sorted_by(((_, count)) => -count)
    .map(((step, count)) => "{step} ({count})")
}
