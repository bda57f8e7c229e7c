// The score of a rehearsal.
import ./act { Names, Part, Performance }
import ./feedback
import ./session { Marking }
import ./trick

// How one conjuror has done in one role.
data Tally { right: Size = 0, played: Size = 0 }

// How many of one conjuror's slips have been traced to each step, over both roles.
data Slips { masks: [Size; 6] = [0; 6], coin: Size = 0, name: Size = 0 }

data Card { turns: Tally = Tally {}, readings: Tally = Tally {}, slips: Slips = Slips {} }

pub type Score { secrets: Tally, cards: [Card; 2] }

pub fn Score.new() -> Score { Score { secrets: Tally {}, cards: [Card {}, Card {}] } }

pub fn Score.add(edit self, performance: Performance) {
  turn = performance.turn
  reading = performance.reading
  @secrets.add(performance.verdict() == :passed)
  @cards[turn.conjuror].turns.add(turn.is_right())
  @cards[reading.conjuror].readings.add(reading.is_right())
}

fn Tally.add(edit self, is_right: Bool) {
  @played += 1
  if is_right { @right += 1 }
}

// Takes a part that went wrong, and the marking of the number that its conjuror made the tray.
pub fn Score.add_slips(edit self, part: Part, number: Marking) {
  tray = part.round.tray
  edit slips = @cards[part.conjuror].slips
  match number {
    :right if part.round.role == :turn => slips.coin += 1
    :right => slips.name += 1
    :missed(some(answer)) if answer < tray.coins => {
      for mask in feedback.masks_gone_wrong(tray, answer, tray.spells()) { slips.masks[mask] += 1 }
    }
    :missed(_) | :stopped => {}
  }
}

pub fn Score.report(self, names: Names) -> Text {
  """
    You passed {@secrets.right} of {@secrets.played.with_noun("secret", "secrets")}.
    {names[0]}: {@cards[0].summary()}
    {names[1]}: {@cards[1].summary()}
    """
}

fn Card.summary(self) -> Text {
  turned = "{@turns.right} of {@turns.played} turned right"
  marks = "{turned}, {@readings.right} of {@readings.played} read right."
  slips = @slips.commonest_first()
  if slips.is_empty() { marks } else { "{marks} Slips: {slips.join(", ")}." }
}

fn Slips.commonest_first(self) -> List<Text> {
  // The sort is stable, so ties stay in this order.
  var counts = List.filled_by(@masks.size, mask => ("mask {trick.weight(mask)}", @masks[mask]))
  counts.push(("coin", @coin))
  counts.push(("name", @name))
  counts
    .filter(((_, count)) => count > 0)
    .sorted_by(((_, count)) => -count)
    .map(((step, count)) => "{step} ({count})")
}
