// One performance of the act: what each conjuror saw and answered, and who slipped.
import ./quiz { Round }
import ./secrets
import ./trick { Number }

// The conjurors are numbered in the order that they were named.
pub type Conjuror = Int where 0 <= it < 2
pub type Names = [Text; 2]

// One conjuror's half of the act. The round has the tray that they saw, and the answer is the
// turner's coin or the secret that the reader named.
pub data Part { conjuror: Conjuror, round: Round, answer: Number, took: Duration }

pub fn Part.is_right(self) -> Bool { @round.is_right(@round.last_step(), @answer) }

pub type Performance { pub readonly turn: Part, pub readonly reading: Part }
  claim is_one_act(@turn, @reading)

// One conjuror turned a coin on the tray, and the other read the tray as it was left.
pub spec fn is_one_act(turn: Part, reading: Part) -> Bool {
  turn.round.role == :turn
    and reading.round.role == :read
    and turn.conjuror != reading.conjuror
    and turn.answer < turn.round.tray.coins
    and reading.round.tray == turn.round.tray.turned(turn.answer)
}

pub fn Performance.new(turn: Part, reading: Part) -> Performance {
  proved require is_one_act(turn, reading)

  Performance { turn, reading }
}

// What the tray that was left spells, going coin by coin.
pub spec fn Performance.spelled(self) -> Int { trick.read_coin_by_coin(@reading.round.tray.heads) }

// Neither of these depends on what the other conjuror should have answered.
pub spec fn Performance.was_turned_right(self) -> Bool { @spelled() == @turn.round.secret }
pub spec fn Performance.was_read_right(self) -> Bool { @reading.answer == @spelled() }

pub type Verdict = passed | turner_slipped | reader_slipped | both_slipped | slips_cancelled

pub fn Performance.verdict(self) -> Verdict {
  claim (result is :passed | :reader_slipped) == @was_turned_right()
  claim (result is :passed | :turner_slipped) == @was_read_right()

  // The whispered name is only ever said by a pass, or by two slips that cancel.
  claim (result is :passed | :slips_cancelled) == (@reading.answer == @turn.round.secret)

  match (@turn.is_right(), @reading.is_right()) {
    (true, true) => :passed
    (false, true) => :turner_slipped
    (true, false) => :reader_slipped
    (false, false) if @reading.answer == @turn.round.secret => :slips_cancelled
    (false, false) => :both_slipped
  }
}

pub fn Performance.report(self, names: Names) -> Text {
  turner = names[@turn.conjuror]
  reader = names[@reading.conjuror]
  turned = "{turner} turned coin {@turn.answer} in {@turn.took.seconds()} s"
  said = "{reader} said \"{secrets.name(@reading.answer)}\" in {@reading.took.seconds()} s"
  verdict = match @verdict() {
    :passed => "The secret was passed."
    :turner_slipped => "The secret was lost: {turner} slipped, and {reader} read the tray right."
    :reader_slipped => "The secret was lost: {turner} turned the right coin, and {reader} slipped."
    :both_slipped => "The secret was lost: {turner} and {reader} both slipped."
    :slips_cancelled =>
      "{turner} and {reader} both slipped. The slips cancelled, so it doesn't count as passed."
  }

  """
    The audience whispered "{secrets.name(@turn.round.secret)}".
    {turned}, and {said}.
    {verdict}
    """
}
