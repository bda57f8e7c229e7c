// Two conjurors run the act at one terminal, as on stage.
import io
import random
import ./act { Conjuror, Names, Part, Performance }
import ./conversation { Conversation, Stopped }
import ./drawing
import ./practice { Deals }
import ./quiz { Round }
import ./replies
import ./score { Score }
import ./tracing
import ./tray { Tray }

// Moves the cursor to the top, clears the screen, and clears the scrollback.
const wipe = "\u{1b}[H\u{1b}[2J\u{1b}[3J"

pub fn run(names: Names, deals: Deals, seed: u64) {
  var conversation = Conversation(), rng = random.new(seed)
  Console.print("{drawing.legend}\nNothing is marked until you have both answered. Type q to stop.")
  var score = Score()
  for index in 0..deals.rounds {
    turner = index % 2
    roles = "{names[turner]} turns, and {names[1 - turner]} reads"
    Console.print("\nRound {index + 1} of {deals.rounds}: {roles}.")
    dealt = quiz.deal(edit rng, :turn, deals.coins)
    {
      performance = perform(edit conversation, names, turner, dealt)
      review(edit conversation, edit score, names, performance)
    } catch Stopped(_) {
      break
    }
  }

  Console.print("\n{score.report(names)}")
}

// Runs the act up to the reader's answer.
fn perform(
  edit conversation: Conversation,
  names: Names,
  turner: Conjuror,
  dealt: Round,
) -> Performance {
  proved require dealt.role == :turn

  // The performance has what each conjuror was shown, and what they answered.
  claim if succeeds {
    result.turn.conjuror == turner
      and result.turn.round == dealt
      and take_part(_, turner, dealt) returned result.turn
      and last take_part(_, _, _) returned result.reading
  }

  // Once a coin is given, the screen is wiped. It then gets just fixed words, the reader's name and
  // the tray that was left.
  claim before Stdout.write(bytes) {
    if last take_part(_, _, _) returned _ {
      if Stdout.write(wipe) called {
        bytes == "\n{names[1 - turner]}, press Enter to walk in. ".bytes
          or bytes == "\nWhat is the secret called? ".bytes
      } else {
        bytes == wipe.bytes
      }
    }
  }

  claim before Console.print(line) {
    if last take_part(_, _, _) returned turn {
      Stdout.write(wipe) called and is_for_reader(line, dealt.tray.turned(turn.answer))
    }
  }

  claim never uses Log
  claim never uses Stdout except [Stdout.write, Console.print]

  reader = 1 - turner
  conversation.pause("{names[turner]}, press Enter when {names[reader]} has looked away.")
  turn = take_part(edit conversation, turner, dealt)
  Stdout.write(wipe)
  conversation.pause("{names[reader]}, press Enter to walk in.")

  left = dealt.tray.turned(turn.answer)
  reading = take_part(edit conversation, reader, quiz.reading_of(left))
  Performance(turn, reading)
}

spec fn is_for_reader(line: Str, left: Tray) -> Bool {
  line == ""
    or line == "Type a color and an animal, or q to stop."
    or line == "Black and blue need three letters: type bla or blu."
    or line == "Your partner has turned a coin. You walk in and see:\n\n{drawing.whole(left)}"
}

// Shows a conjuror their tray, and takes their answer with no comment.
fn take_part(edit conversation: Conversation, conjuror: Conjuror, round: Round) -> Part {
  claim if succeeds {
    result.conjuror == conjuror
      and result.round == round
      and last replies.parse_on_stage(_, _) returned result.answer
  }

  claim if succeeds and round.role == :turn { result.answer < round.tray.coins }

  Console.print(round.scene(gives_number: false))
  shown = Clock.monotonic()
  answer = conversation.ask_until_understood(
    round.last_step().prompt(),
    can_be_shown: false,
    line => replies.parse_on_stage(round, line),
  )

  Part { conjuror, round, answer, took: Clock.monotonic() - shown }
}

// Does all that follows the reader's answer.
fn review(
  edit conversation: Conversation,
  edit score: Score,
  names: Names,
  performance: Performance,
) {
  // The performance is scored once, even if they stop while it's traced.
  claim Score.add.calls.size <= 1 and Score.add(_, performance) called

  // It's this performance that's judged and traced, and nothing else prints or counts a slip.
  claim before give_verdict(named, judged) { named == names and judged == performance }
  claim before tracing.run(_, _, named, traced) { named == names and traced == performance }
  claim tracing.run.calls.size == 1 and succeeds == (tracing.run returned _)
  claim never uses Stdout except [give_verdict, tracing.run]
  claim never uses Score.add_slips except [tracing.run]
  claim never uses Log

  score.add(performance)
  give_verdict(names, performance)
  tracing.run(edit conversation, edit score, names, performance)
}

fn give_verdict(names: Names, performance: Performance) {
  claim io.printed() == "\n{performance.report(names)}\n".bytes

  Console.print("\n{performance.report(names)}")
}
