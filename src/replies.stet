// What can be typed at a question, and what's said if a line isn't understood.
import ./quiz { Question, Round }
import ./secrets
import ./tray { CoinCount }
import ./trick { Number }

pub type Reply = answer(Int) | no_coin | show_me

// Why a line isn't understood.
pub type Unclear = not_a_number | not_a_coin(coins: CoinCount) | not_a_name | black_or_blue

pub fn Unclear.hint(self, can_be_shown: Bool) -> Text {
  wanted = match self {
    :not_a_number => "a number"
    :not_a_coin(coins) => "a coin from 0 to {coins - 1}"
    :not_a_name => "a color and an animal"
    :black_or_blue => return secrets.three_letters_hint
  }

  if can_be_shown {
    "Type {wanted}, ? to be shown, or q to stop."
  } else {
    "Type {wanted}, or q to stop."
  }
}

pub fn is_quit(line: Str) -> Bool { line.trim().lower_ascii() is "q" | "quit" }

// A number that's too large for the tray is still an answer, since it shows a slip in the working.
pub fn parse(question: Question, line: Str) -> Reply {
  text = line.trim().lower_ascii()
  if text == "?" { return :show_me }
  if text == "none" and question is :coin { return :no_coin }
  if question is :name { return :answer(parse_name(text)) }

  :answer(text.parse_digits(10) else fail Unclear.not_a_number)
}

// Reads a conjuror's answer in the act, where nothing is shown. Only a coin that's on the tray can
// be turned, but any secret can be named.
pub fn parse_on_stage(round: Round, line: Str) -> Number {
  text = line.trim()
  match round.role {
    :read => parse_name(text)
    :turn if text.parse_digits(10) is some(coin) and coin < round.tray.coins => coin
    :turn => fail Unclear.not_a_coin(round.tray.coins)
  }
}

fn parse_name(text: Str) -> Number {
  secrets.from_name(text) catch refusal {
    match refusal {
      :not_a_secret => fail Unclear.not_a_name
      :black_or_blue => fail Unclear.black_or_blue
    }
  }
}
