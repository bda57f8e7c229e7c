// Traces each slip in a performance to the step that failed. A coin or a name alone can't show
// which that was, so whoever slipped is asked what number they made the tray.
import ./act { Names, Part, Performance }
import ./coach
import ./conversation { Conversation, Stopped }
import ./feedback
import ./replies { Reply }
import ./score { Score }

pub fn run(
  edit conversation: Conversation,
  edit score: Score,
  names: Names,
  performance: Performance,
) {
  // Only a conjuror who slipped is asked about it, and by their own name.
  claim before ask_number(_, named, part) { named == names and is_slip_in(performance, part) }
  claim if succeeds {
    (performance.was_turned_right() or trace_slip(part: performance.turn) called)
      and (performance.was_read_right() or trace_slip(part: performance.reading) called)
  }

  // Each is traced on their own reply, even if their partner then stops.
  claim before trace_slip(_, part, reply) { ask_number(_, _, part) returned reply }
  claim if succeeds or fails Stopped(_) {
    after ask_number(_, _, part) returned reply { trace_slip(_, part, reply) called }
  }

  // One conjuror's working can give away the other's number. So while a number is still owed and
  // nobody has stopped, the screen gets just the questions and fixed words.
  claim before Console.print(line) {
    if is_number_owed(names, performance) and not (Conversation.prompt failed Stopped(_)) {
      line == "Type a number, ? to be shown, or q to stop." or line == ""
    }
  }

  claim before Stdout.write(bytes) { is_question(bytes, names) }
  claim never uses Log
  claim never uses Stdout except [Stdout.write, Console.print]
  claim never uses Score.add_slips except [trace_slip]

  match performance.verdict() {
    :passed => {}
    :turner_slipped => trace_one(edit conversation, edit score, names, performance.turn)
    :reader_slipped => trace_one(edit conversation, edit score, names, performance.reading)
    :both_slipped | :slips_cancelled =>
      trace_both(edit conversation, edit score, names, performance.turn, performance.reading)
  }
}

fn trace_one(edit conversation: Conversation, edit score: Score, names: Names, part: Part) {
  proved require not part.is_right()

  trace_slip(edit score, part, ask_number(edit conversation, names, part))
}

// Both are asked before either is shown any working.
fn trace_both(
  edit conversation: Conversation,
  edit score: Score,
  names: Names,
  turn: Part,
  reading: Part,
) {
  proved require not turn.is_right() and not reading.is_right()

  turners_reply = ask_number(edit conversation, names, turn)
  readers_reply = ask_number(edit conversation, names, reading) catch Stopped(stopped) {
    trace_under_name(edit score, names, turn, turners_reply)
    fail stopped
  }

  trace_under_name(edit score, names, turn, turners_reply)
  trace_under_name(edit score, names, reading, readers_reply)
}

fn ask_number(edit conversation: Conversation, names: Names, part: Part) -> Reply {
  // The reply is the one that was given under this conjuror's name.
  claim if succeeds {
    last Conversation.take_reply(_, :number, wording) returned reply
      and wording.starts_with(names[part.conjuror])
      and reply == result
  }

  conversation.take_reply(:number, "{names[part.conjuror]}, what number did you make the tray?")
}

fn trace_under_name(edit score: Score, names: Names, part: Part, reply: Reply) {
  proved require not part.is_right()

  Console.print("\n{names[part.conjuror]}'s working:")
  trace_slip(edit score, part, reply)
}

// Shows the working for a reply to `ask_number`, and counts the slips that it points to.
fn trace_slip(edit score: Score, part: Part, reply: Reply) {
  proved require not part.is_right()

  // The reply is marked as in an unguided round, on the tray that this conjuror saw.
  claim coach.mark called
  claim before coach.mark(marked, question, given, is_guided) {
    marked == part.round and question == :number and given == reply and not is_guided
  }

  // The coin or the name is only blamed after a right number.
  claim before feedback.correction(_, question, _, _) {
    question == :number or last coach.mark(_, _, _, _) returned :right
  }

  // Slips are counted against this conjuror, by the reply that was marked.
  claim before Score.add_slips(_, counted, number) { counted == part and number == reply }

  round = part.round
  working = match coach.mark(round, :number, reply, is_guided: false) {
    :right => feedback.correction(round, round.last_step(), part.answer, is_guided: false)
    :missed => feedback.solution(round, round.last_step())
  }

  Console.print("\n{working}")
  score.add_slips(part, reply)
}

spec fn is_slip_in(performance: Performance, part: Part) -> Bool {
  (part == performance.turn and not performance.was_turned_right())
    or (part == performance.reading and not performance.was_read_right())
}

// Someone who slipped has yet to answer for their number.
spec fn is_number_owed(names: Names, performance: Performance) -> Bool {
  not ((performance.was_turned_right() or has_given_number(names[performance.turn.conjuror]))
    and (performance.was_read_right() or has_given_number(names[performance.reading.conjuror])))
}

spec fn has_given_number(name: Str) -> Bool {
  Conversation.take_reply(_, :number, "{name}, what number did you make the tray?") returned _
}

spec fn is_question(bytes: [u8], names: Names) -> Bool {
  any name in names {
    bytes == "\n{name}, what number did you make the tray? ".bytes
  }
}
