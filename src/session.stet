// The conversation with a learner, a line at a time.
import io
import random
import ./drawing
import ./feedback
import ./quiz { Question, Reply, Role, Round }
import ./secrets
import ./tray { CoinCount }
import ./working

pub const legend = "{drawing.head} is heads and {drawing.tail} is tails. A coin's number is its row's plus its column's."
pub const instructions = "{legend}\nType ? to be shown a step, or q to stop."
pub const reader_scene = "Your partner has turned a coin. You walk in and see:"

pub type Session { input: io.Reader, rng: random.Rng }

pub fn Session.new(seed: u64) -> Session { Session { input: io.stdin(), rng: random.new(seed) } }

// How a round ended. It's right only if all of its steps were.
pub type Outcome = right | missed | stopped

// How one step ended. A miss has the wrong answer, if one was given.
pub type Marking = right | missed(answer: Int?) | stopped

pub fn Session.deal(edit self, role: Role, coins: CoinCount) -> Round {
  quiz.deal(edit @rng, role, coins)
}

pub fn Session.deal_again(edit self, missed: Round) -> Round { quiz.deal_again(edit @rng, missed) }

pub fn Session.play(edit self, round: Round, is_guided: Bool) -> Outcome {
  // A round is right just if each of its questions was asked once, and answered right.
  claim before Session.ask(_, played, question, guided) {
    played == round
      and guided == is_guided
      and round.questions(is_guided).get(Session.ask.calls.size) == question
  }

  claim if succeeds {
    (result == :right) == every Session.ask(_, _, _, _) returned marking { marking == :right }
  }

  claim if succeeds and result == :right {
    Session.ask.calls.size == round.questions(is_guided).size
  }

  // A guided round has seen each count, so it only draws a mask that has just been miscounted,
  // unless the learner asks to be shown.
  claim before drawing.under_masks(_, masks) {
    not is_guided
      or (last Question.parse_reply(asked, _) returned some(reply) and match reply {
        :show_me => true
        :answer(answer) =>
          asked is :count(mask) and masks == [mask] and not round.is_right(asked, answer)
        else => false
      })
  }

  Console.print("{scene(round)}\n\n{drawing.whole(round.tray)}")
  var outcome = Outcome.right, previous = Marking.right
  for question in round.questions(is_guided) {
    // The working for a missed count can push a large tray, or the other counts, off the screen.
    if round.tray.coins >= 16 {
      if question is :count(_) and previous is :missed(_) {
        Console.print("\n{drawing.whole(round.tray)}")
      } else if question is :number and outcome == :missed {
        Console.print("\n{working.counts(round.tray)}")
      }
    }

    previous = @ask(round, question, is_guided)
    match previous {
      :right => {}
      :missed(_) => outcome = :missed
      :stopped => return :stopped
    }
  }

  outcome
}

fn scene(round: Round) -> Text {
  match round.role {
    :read => reader_scene
    :turn =>
      "The audience whispers \"{secrets.name(round.secret)}\" ({round.secret}), and lays out:"
  }
}

fn Session.ask(edit self, round: Round, question: Question, is_guided: Bool) -> Marking {
  // The learner's reply to this question is marked, unless they stop.
  claim before mark(marked, step, reply, guided) {
    marked == round
      and step == question
      and guided == is_guided
      and last Session.take_reply(_, question, _) returned some(given)
      and given == reply
  }

  claim if succeeds { (result == :stopped) == (Session.prompt(_, _) returned none) }
  claim if succeeds and result != :stopped {
    last mark(_, _, _, _) returned marking and marking == result
  }

  // Nothing else on the screen says "Right."
  claim before Console.print(line) { (line == "Right.") == was_answered_right(round, question) }

  reply = @take_reply(question, question.prompt()) else return :stopped
  mark(round, question, reply, is_guided)
}

// The learner's latest reply was the right answer.
spec fn was_answered_right(round: Round, question: Question) -> Bool {
  last Question.parse_reply(_, _) returned some(:answer(answer))
    and round.is_right(question, answer)
}

// Asks until a reply is understood, and makes no comment on it. Returns none if the learner
// stopped.
pub fn Session.take_reply(edit self, question: Question, wording: Str) -> Reply? {
  // Only a reply that's understood, or the learner stopping, ends a step.
  claim if succeeds { (result is none) == (Session.prompt(_, _) returned none) }
  claim if succeeds and result is not none {
    last Question.parse_reply(_, _) returned reply and reply == result
  }

  // The reply is what was typed.
  claim before Question.parse_reply(asked, line) {
    asked == question and last Session.prompt(_, _) returned some(typed) and typed == line
  }

  loop {
    line = try @prompt(wording)
    if question.parse_reply(line) is some(reply) { return reply }

    if question is :name and secrets.needs_three_letters(line) {
      Console.print(secrets.three_letters_hint)
    } else {
      wanted = if question is :name { "a color and an animal" } else { "a number" }
      Console.print("Type {wanted}, ? to be shown, or q to stop.")
    }
  }
}

// Tells the learner that a reply is right, or else shows them the working.
pub fn mark(round: Round, question: Question, reply: Reply, is_guided: Bool) -> Marking {
  // The learner is told "Right." just for a right answer, and is corrected for a wrong one.
  spec is_right = reply is :answer(answer) and round.is_right(question, answer)
  claim (result == :right) == is_right
  claim before Console.print(line) { (line == "Right.") == is_right }
  claim if is_right { Console.print("Right.") called }
  claim before feedback.correction(corrected, asked, answer, guided) {
    corrected == round and guided == is_guided and asked == question and reply == :answer(answer)
  }

  claim if reply is :answer(_) and not is_right { feedback.correction called }
  claim after feedback.correction(_, _, _, _) returned text { Console.print(text) called }

  // A miss has the answer that was given, if there was one.
  claim if not is_right {
    result == if reply is :answer(answer) { :missed(answer) } else { :missed(none) }
  }

  match reply {
    :answer(answer) if round.is_right(question, answer) => {
      Console.print("Right.")
      :right
    }
    :answer(answer) => miss(feedback.correction(round, question, answer, is_guided), answer)
    :no_coin => miss(feedback.no_coin_turned(round))
    :show_me => miss("\n{feedback.solution(round, question)}")
  }
}

// Waits for any line, and returns false if the learner stopped.
pub fn Session.carries_on(edit self, invitation: Str) -> Bool { @prompt(invitation) is not none }

// Returns none if the learner typed q, or the input has ended.
pub fn Session.prompt(edit self, text: Str) -> Text? {
  Stdout.write("\n{text} ")
  bytes = @input.read_line() else {
    Console.print("")
    return none
  }

  line = bytes.utf8_lossy()
  if quiz.is_quit(line) { none } else { line }
}

fn miss(explanation: Str, answer: Int? = none) -> Marking {
  Console.print(explanation)
  :missed(answer)
}
