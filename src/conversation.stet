// The conversation with whoever is at the terminal, a line at a time. That's one learner, or both
// conjurors in a rehearsal.
import io
import ./quiz { Question }
import ./replies { Reply, Unclear }

pub type Conversation { input: io.Reader }

// The failure of anything that asks, once q has been typed or the input has ended. Each command
// catches it, to say how far they got.
pub data Stopped {}

pub fn Conversation.new() -> Conversation { Conversation { input: io.stdin() } }

// Takes the reply to one step of the working, and makes no comment on it.
pub fn Conversation.take_reply(edit self, question: Question, wording: Str) -> Reply {
  // Only a reply that's understood, or stopping, ends a step.
  claim (fails Stopped(_)) == (Conversation.prompt failed Stopped(_))
  claim if succeeds { last replies.parse(_, _) returned reply and reply == result }

  // The reply is what was typed.
  claim before replies.parse(asked, line) {
    asked == question and last Conversation.prompt(_, _) returned typed and typed == line
  }

  @ask_until_understood(wording, can_be_shown: true, line => replies.parse(question, line))
}

// Asks again, with a hint, for as long as `parse` fails.
pub fn Conversation.ask_until_understood<T: Owned>(
  edit self,
  wording: Str,
  can_be_shown: Bool,
  parse: fn(Str) -> T fails Unclear,
) -> T {
  loop {
    line = @prompt(wording)
    return parse(line) catch unclear {
      Console.print(unclear.hint(can_be_shown))
      continue
    }
  }
}

// Waits for any line.
pub fn Conversation.pause(edit self, invitation: Str) { _ = @prompt(invitation) }

fn Conversation.prompt(edit self, text: Str) -> Text {
  Stdout.write("\n{text} ")
  bytes = @input.read_line() else {
    Console.print("")
    fail Stopped {}
  }

  line = bytes.utf8_lossy()
  if replies.is_quit(line) { fail Stopped {} }
  line
}
