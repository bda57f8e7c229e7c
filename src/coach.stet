// Takes a learner through a round. Each step is asked, marked and put right before the next.
import ./conversation { Conversation, Stopped }
import ./drawing
import ./feedback
import ./quiz { Question, Round }
import ./replies { Reply }
import ./tray { Tray }
import ./working

pub const instructions = "{drawing.legend}\nType ? to be shown a step, or q to stop."

// How a step or a round was marked. Asking to be shown is a miss, and a round is right only if all
// of its steps were.
pub type Outcome = right | missed

pub fn play(edit conversation: Conversation, round: Round, is_guided: Bool) -> Outcome {
  // A round is right just if each of its questions was asked once, and answered right.
  claim before ask(_, played, question, guided) {
    played == round
      and guided == is_guided
      and round.questions(is_guided).get(ask.calls.size) == question
  }

  claim if succeeds {
    ask never failed
      and (result == :right) == every ask(_, _, _, _) returned outcome { outcome == :right }
  }

  claim if succeeds and result == :right { ask.calls.size == round.questions(is_guided).size }

  // A guided round has seen each count, so it only draws a mask that has just been miscounted,
  // unless the learner asks to be shown.
  claim before drawing.under_masks(_, masks) {
    not is_guided
      or (last replies.parse(asked, _) returned reply and match reply {
        :show_me => true
        :answer(answer) =>
          asked is :count(mask) and masks == [mask] and not round.is_right(asked, answer)
        else => false
      })
  }

  Console.print(round.scene(gives_number: true))
  var last_missed: Question? = none
  for question in round.questions(is_guided) {
    if reminder(round.tray, question, last_missed) is some(text) { Console.print("\n{text}") }
    if ask(edit conversation, round, question, is_guided) == :missed { last_missed = question }
  }

  if last_missed is none { :right } else { :missed }
}

// On a tray of at least this many coins, the working for a missed count can push the tray, or the
// other counts, off a screen of 24 lines.
const large_tray_coins = 16

// Returns what has to be shown again before a question: the tray if the count before it was missed,
// or all the counts if they're about to be added up and any was missed.
fn reminder(tray: Tray, question: Question, last_missed: Question?) -> Text? {
  if tray.coins < large_tray_coins { return none }
  some(:count(missed)) = last_missed else return none
  match question {
    :count(mask) if mask == missed + 1 => drawing.whole(tray)
    :number => working.counts(tray)
    else => none
  }
}

fn ask(
  edit conversation: Conversation,
  round: Round,
  question: Question,
  is_guided: Bool,
) -> Outcome {
  // The learner's reply to this question is marked, unless they stop.
  claim before mark(marked, step, reply, guided) {
    marked == round
      and step == question
      and guided == is_guided
      and last Conversation.take_reply(_, question, _) returned given
      and given == reply
  }

  claim (fails Stopped(_)) == (Conversation.prompt failed Stopped(_))
  claim if succeeds { last mark(_, _, _, _) returned outcome and outcome == result }

  // Nothing else on the screen says "Right."
  claim before Console.print(line) { (line == "Right.") == was_answered_right(round, question) }

  reply = conversation.take_reply(question, question.prompt())
  mark(round, question, reply, is_guided)
}

// The learner's latest reply was the right answer.
spec fn was_answered_right(round: Round, question: Question) -> Bool {
  last replies.parse(_, _) returned :answer(answer) and round.is_right(question, answer)
}

// Tells the learner that a reply is right, or else shows them the working.
pub fn mark(round: Round, question: Question, reply: Reply, is_guided: Bool) -> Outcome {
  // The learner is told "Right." just for a right answer, and is corrected for a wrong one.
  spec is_right = reply is :answer(answer) and round.is_right(question, answer)
  claim (result == :right) == is_right
  claim before Console.print(line) { (line == "Right.") == is_right }
  claim if is_right { Console.print("Right.") called }
  claim before feedback.correction(corrected, asked, answer, guided) {
    corrected == round and guided == is_guided and asked == question and reply == :answer(answer)
  }

  claim if reply is :answer(_) and not is_right { feedback.correction called }
  claim after feedback.correction(_, _, _, _) returned text { Console.print(text) called }

  response = match reply {
    :answer(answer) if round.is_right(question, answer) => {
      Console.print("Right.")
      return :right
    }
    :answer(answer) => feedback.correction(round, question, answer, is_guided)
    :no_coin => feedback.no_coin_turned(round)
    :show_me => "\n{feedback.solution(round, question)}"
  }

  Console.print(response)
  :missed
}
