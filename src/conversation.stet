// The conversation with whoever is at the terminal, a line at a time. That's one learner, or both
// conjurors in a rehearsal.
import io
import ./quiz { Question, Reply }
import ./secrets

pub type Conversation { input: io.Reader }

pub fn Conversation.new() -> Conversation { Conversation { input: io.stdin() } }

// Asks until a reply is understood, and makes no comment on it. Returns none if the user
// stopped.
pub fn Conversation.take_reply(edit self, question: Question, wording: Str) -> Reply? {
  // Only a reply that's understood, or the user stopping, ends a step.
  claim if succeeds {
    (result is none) == (Conversation.prompt(_, _) returned none)
  }

  claim if succeeds and result is not none {
    last Question.parse_reply(_, _) returned reply and reply == result
  }

  // The reply is what was typed.
  claim before Question.parse_reply(asked, line) {
    asked == question and last Conversation.prompt(_, _) returned some(typed) and typed == line
  }

  loop {
    line = try @prompt(wording)
    if question.parse_reply(line) is some(reply) { return reply }

    if question is :name and secrets.needs_three_letters(line) {
      Console.print(secrets.three_letters_hint)
    } else {
      wanted = if question is :name { "a color and an animal" } else { "a number" }
      Console.print("Type {wanted}, ? to be shown, or q to stop.")
    }
  }
}

// Waits for any line, and returns false if the user stopped.
pub fn Conversation.carries_on(edit self, invitation: Str) -> Bool {
  @prompt(invitation) is not none
}

// Returns none if the user typed q, or the input has ended.
pub fn Conversation.prompt(edit self, text: Str) -> Text? {
  Stdout.write("\n{text} ")
  bytes = @input.read_line() else {
    Console.print("")
    return none
  }

  line = bytes.utf8_lossy()
  if quiz.is_quit(line) { none } else { line }
}
