// The conversation with whoever is at the terminal, a line at a time. That's one learner, or both
// conjurors in a rehearsal.
import io
import ./quiz { Question, Reply }
import ./secrets

pub type Conversation { input: io.Reader }

// The failure of anything that asks, once q has been typed or the input has ended. Each command
// catches it, to say how far they got.
pub data Stopped {}

pub fn Conversation.new() -> Conversation { Conversation { input: io.stdin() } }

// Asks until a reply is understood, and makes no comment on it.
pub fn Conversation.take_reply(edit self, question: Question, wording: Str) -> Reply {
  // Only a reply that's understood, or stopping, ends a step.
  claim (fails Stopped(_)) == (Conversation.prompt failed Stopped(_))
  claim if succeeds {
    last Question.parse_reply(_, _) returned reply and reply == result
  }

  // The reply is what was typed.
  claim before Question.parse_reply(asked, line) {
    asked == question and last Conversation.prompt(_, _) returned typed and typed == line
  }

  loop {
    line = @prompt(wording)
    if question.parse_reply(line) is some(reply) { return reply }

    if question is :name and secrets.needs_three_letters(line) {
      Console.print(secrets.three_letters_hint)
    } else {
      wanted = if question is :name { "a color and an animal" } else { "a number" }
      Console.print("Type {wanted}, ? to be shown, or q to stop.")
    }
  }
}

// Waits for any line.
pub fn Conversation.pause(edit self, invitation: Str) { _ = @prompt(invitation) }

pub fn Conversation.prompt(edit self, text: Str) -> Text {
  Stdout.write("\n{text} ")
  bytes = @input.read_line() else {
    Console.print("")
    fail Stopped {}
  }

  line = bytes.utf8_lossy()
  if quiz.is_quit(line) { fail Stopped {} }
  line
}
