// The score of a rehearsal.
import ./act { Names, Performance }

// How one conjuror has done in one role.
data Tally { right: Size = 0, played: Size = 0 }

// How one conjuror has done.
data Card { turns: Tally = Tally {}, readings: Tally = Tally {} }

pub type Score { secrets: Tally, cards: [Card; 2] }

pub fn Score.new() -> Score { Score { secrets: Tally {}, cards: [Card {}, Card {}] } }

pub fn Score.add(edit self, performance: Performance) {
  turn = performance.turn
  reading = performance.reading
  @secrets.add(performance.verdict() == :passed)
  @cards[turn.conjuror].turns.add(turn.is_right())
  @cards[reading.conjuror].readings.add(reading.is_right())
}

fn Tally.add(edit self, is_right: Bool) {
  @played += 1
  if is_right { @right += 1 }
}

pub fn Score.report(self, names: Names) -> Text {
  """
    You passed {@secrets.right} of {@secrets.played.with_noun("secret", "secrets")}.
    {names[0]}: {@cards[0].summary()}
    {names[1]}: {@cards[1].summary()}
    """
}

fn Card.summary(self) -> Text {
  turned = "{@turns.right} of {@turns.played} turned right"
  "{turned}, {@readings.right} of {@readings.played} read right."
}
