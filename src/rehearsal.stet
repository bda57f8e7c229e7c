// Two conjurors run the act at one terminal, as on stage.
import random
import ./act { Conjuror, Names, Part, Performance }
import ./coach
import ./conversation { Conversation, Stopped }
import ./drawing
import ./feedback
import ./practice { Deals }
import ./quiz { Round }
import ./replies { Reply }
import ./score { Score }
import ./tray { Tray }

// Moves the cursor to the top, clears the screen, and clears the scrollback.
const wipe = "\u{1b}[H\u{1b}[2J\u{1b}[3J"

pub fn run(names: Names, deals: Deals, seed: u64) {
  var conversation = Conversation(), rng = random.new(seed)
  Console.print("{drawing.legend}\nNothing is marked until you have both answered. Type q to stop.")
  var score = Score()
  for index in 0..deals.rounds {
    turner = index % 2
    roles = "{names[turner]} turns, and {names[1 - turner]} reads"
    Console.print("\nRound {index + 1} of {deals.rounds}: {roles}.")
    dealt = quiz.deal(edit rng, :turn, deals.coins)
    {
      performance = perform(edit conversation, names, turner, dealt)
      review(edit conversation, edit score, names, performance)
    } catch Stopped(_) {
      break
    }
  }

  Console.print("\n{score.report(names)}")
}

// Runs the act up to the reader's answer.
fn perform(
  edit conversation: Conversation,
  names: Names,
  turner: Conjuror,
  dealt: Round,
) -> Performance {
  proved require dealt.role == :turn

  // The performance has what each conjuror was shown, and what they answered.
  claim if succeeds {
    result.turn.conjuror == turner
      and result.turn.round == dealt
      and take_part(_, turner, dealt) returned result.turn
      and last take_part(_, _, _) returned result.reading
  }

  // Once a coin is given, the screen is wiped. It then gets just fixed words, the reader's name and
  // the tray that was left.
  claim before Stdout.write(bytes) {
    if last take_part(_, _, _) returned _ {
      if Stdout.write(wipe) called {
        bytes == "\n{names[1 - turner]}, press Enter to walk in. ".bytes
          or bytes == "\nWhat is the secret called? ".bytes
      } else {
        bytes == wipe.bytes
      }
    }
  }

  claim before Console.print(line) {
    if last take_part(_, _, _) returned turn {
      Stdout.write(wipe) called and is_for_reader(line, dealt.tray.turned(turn.answer))
    }
  }

  claim never uses Log
  claim never uses Stdout except [Stdout.write, Console.print]

  reader = 1 - turner
  conversation.pause("{names[turner]}, press Enter when {names[reader]} has looked away.")
  turn = take_part(edit conversation, turner, dealt)
  Stdout.write(wipe)
  conversation.pause("{names[reader]}, press Enter to walk in.")

  left = dealt.tray.turned(turn.answer)
  reading = take_part(edit conversation, reader, quiz.reading_of(left))
  Performance(turn, reading)
}

spec fn is_for_reader(line: Str, left: Tray) -> Bool {
  line == ""
    or line == "Type a color and an animal, or q to stop."
    or line == "Black and blue need three letters: type bla or blu."
    or line == "Your partner has turned a coin. You walk in and see:\n\n{drawing.whole(left)}"
}

// Shows a conjuror their tray, and takes their answer with no comment.
fn take_part(edit conversation: Conversation, conjuror: Conjuror, round: Round) -> Part {
  claim if succeeds {
    result.conjuror == conjuror
      and result.round == round
      and last replies.parse_on_stage(_, _) returned result.answer
  }

  claim if succeeds and round.role == :turn { result.answer < round.tray.coins }

  Console.print(round.scene(gives_number: false))
  shown = Clock.monotonic()
  answer = conversation.ask_until_understood(
    round.last_step().prompt(),
    can_be_shown: false,
    line => replies.parse_on_stage(round, line),
  )

  Part { conjuror, round, answer, took: Clock.monotonic() - shown }
}

// Scores a performance, gives the verdict, and traces each slip.
fn review(
  edit conversation: Conversation,
  edit score: Score,
  names: Names,
  performance: Performance,
) {
  // The performance is scored once, even if they stop while it's traced.
  claim Score.add.calls.size <= 1 and Score.add(_, performance) called

  // Only a conjuror who slipped is asked about it, and by their own name.
  claim before ask_number(_, named, part) {
    named == names
      and ((part == performance.turn and not performance.was_turned_right())
        or (part == performance.reading and not performance.was_read_right()))
  }

  claim if succeeds {
    (performance.was_turned_right() or trace_slip(part: performance.turn) called)
      and (performance.was_read_right() or trace_slip(part: performance.reading) called)
  }

  // Each is traced on their own reply, even if their partner then stops.
  claim before trace_slip(part, reply) { ask_number(_, _, part) returned reply }
  claim if succeeds or fails Stopped(_) {
    after ask_number(_, _, part) returned reply { trace_slip(part, reply) called }
  }

  // Slips are counted against whoever was just traced, by the reply that was marked.
  claim before Score.add_slips(_, part, number) {
    last trace_slip(traced, reply) returned _ and traced == part and reply == number
  }

  // One conjuror's working can give away the other's number. So while a number is still owed and
  // nobody has stopped, the screen gets just the verdict, the questions and fixed words.
  claim before Console.print(line) {
    if is_number_owed(names, performance) and not (Conversation.prompt failed Stopped(_)) {
      line == "\n{performance.report(names)}"
        or line == "Type a number, ? to be shown, or q to stop."
        or line == ""
    }
  }

  claim before Stdout.write(bytes) {
    any name in names {
      bytes == "\n{name}, what number did you make the tray? ".bytes
    }
  }

  claim never uses Log
  claim never uses Stdout except [Stdout.write, Console.print]

  score.add(performance)
  Console.print("\n{performance.report(names)}")
  slipped = [performance.turn, performance.reading].filter(part => not part.is_right())
  var numbers = List<Reply>()
  for part in slipped {
    numbers.push(ask_number(edit conversation, names, part) catch Stopped(_) { break })
  }

  for at, reply in numbers {
    part = slipped[at]
    if slipped.size == 2 { Console.print("\n{names[part.conjuror]}'s working:") }
    trace_slip(part, reply)
    score.add_slips(part, reply)
  }

  if numbers.size < slipped.size { fail Stopped {} }
}

// Someone who slipped has yet to answer for their number.
spec fn is_number_owed(names: Names, performance: Performance) -> Bool {
  not ((performance.was_turned_right() or has_given_number(names[performance.turn.conjuror]))
    and (performance.was_read_right() or has_given_number(names[performance.reading.conjuror])))
}

spec fn has_given_number(name: Str) -> Bool {
  Conversation.take_reply(_, :number, "{name}, what number did you make the tray?") returned _
}

// A coin or a name alone can't show which step failed, so this asks for the number before it.
fn ask_number(edit conversation: Conversation, names: Names, part: Part) -> Reply {
  // The reply is the one that was given under this conjuror's name.
  claim if succeeds {
    last Conversation.take_reply(_, :number, wording) returned reply
      and wording.starts_with(names[part.conjuror])
      and reply == result
  }

  conversation.take_reply(:number, "{names[part.conjuror]}, what number did you make the tray?")
}

// Shows the working for a reply to `ask_number`.
fn trace_slip(part: Part, reply: Reply) {
  proved require not part.is_right()

  // The reply is marked as in an unguided round, on the tray that this conjuror saw.
  claim before coach.mark(marked, question, given, is_guided) {
    marked == part.round and question == :number and given == reply and not is_guided
  }

  claim coach.mark called

  // The coin or the name is only blamed after a right number.
  claim before feedback.correction(_, question, _, _) {
    question == :number or last coach.mark(_, _, _, _) returned :right
  }

  round = part.round
  number = coach.mark(round, :number, reply, is_guided: false)
  working = if number == :right {
    feedback.correction(round, round.last_step(), part.answer, is_guided: false)
  } else {
    feedback.solution(round, round.last_step())
  }

  Console.print("\n{working}")
}
