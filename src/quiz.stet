// Deals a round, lists its steps, and says which answers are right. coach.stet does the asking.
import random
import ./drawing
import ./secrets
import ./tray { CoinCount, Tray }
import ./trick { Mask, Number }

pub type Role = read | turn

// The tray is as the learner finds it, so in a reader's round the coin has already been turned.
pub type Round { pub readonly role: Role, pub readonly tray: Tray, pub readonly secret: Number }
  claim @secret < @tray.coins
  claim @role == :turn or trick.read(@tray.heads) == @secret

pub fn Round.new(role: Role, laid_out: Tray, secret: Number) -> Round {
  require secret < laid_out.coins
  claim result.role == role and result.secret == secret
  claim result.tray == if role == :turn { laid_out } else { laid_out.conjured(secret) }

  tray = match role {
    :read => laid_out.conjured(secret)
    :turn => laid_out
  }

  Round { role, tray, secret }
}

// The round of a reader who walks in on this tray. Its secret is whatever the tray spells, which
// isn't the whispered one if the wrong coin was turned.
pub fn reading_of(left: Tray) -> Round { Round { role: :read, tray: left, secret: left.spells() } }

pub fn deal(edit rng: random.Rng, role: Role, coins: CoinCount) -> Round {
  laid_out = Tray(coins, rng.next())
  Round(role, laid_out, rng.below(coins))
}

// Deals a round like the missed one, on any other tray. Two coins make only four trays, so a plain
// deal would often bring the same one back.
pub fn deal_again(edit rng: random.Rng, missed: Round) -> Round {
  claim result.tray != missed.tray

  loop {
    round = deal(edit rng, missed.role, missed.tray.coins)
    if round.tray != missed.tray { return round }
  }
}

// Returns what a conjuror hears and sees. A learner who's turning is given the secret's number as
// well as its name, but on stage there's only the name.
pub fn Round.scene(self, gives_number: Bool) -> Text {
  opening = match @role {
    :read => "Your partner has turned a coin. You walk in and see:"
    :turn => {
      number = if gives_number { " ({@secret})" } else { "" }
      "The audience whispers \"{secrets.name(@secret)}\"{number}, and lays out:"
    }
  }

  "{opening}\n\n{drawing.whole(@tray)}"
}

pub type Question =
  | count(Mask)  // the heads under one mask
  | number       // what the tray spells
  | name         // the reader's last step
  | coin         // the turner's last step

// A guided round starts with the count under each mask.
pub fn Round.questions(self, is_guided: Bool) -> List<Question> {
  // A turner is never asked for the name, which `is_right` only vouches for in a reader's round.
  claim result.has(:number)
  claim result.has(:name) == (@role == :read) and result.has(:coin) == (@role == :turn)
  claim every mask: Mask {
    result.has(:count(mask)) == (is_guided and trick.weight(mask) < @tray.coins)
  }

  var questions = List<Question>()
  if is_guided {
    for mask in @tray.masks() { questions.push(:count(mask)) }
  }

  questions.push(:number)
  questions.push(@last_step())
  questions
}

pub fn Round.last_step(self) -> Question {
  match @role {
    :read => :name
    :turn => :coin
  }
}

pub fn Round.is_right(self, question: Question, answer: Int) -> Bool {
  // A coin is right if it's on the tray and the partner would read the secret, and only then.
  claim if question is :coin {
    result == (0 <= answer < @tray.coins and trick.read(trick.turn(@tray.heads, answer)) == @secret)
  }

  claim if question is :count(mask) {
    result == (answer == trick.count_coin_by_coin(@tray.heads, mask))
  }

  claim if question is :number { result == (answer == trick.read_coin_by_coin(@tray.heads)) }
  claim if question is :name and @role == :read {
    result == (answer == trick.read_coin_by_coin(@tray.heads))
  }

  prove if 0 <= answer < 64 {
    trick.read(trick.turn(@tray.heads, answer)) == trick.read(@tray.heads) ^ answer
  } by {
    trick.a_turn_combines_its_position(@tray.heads, answer)
  }

  answer == @right_answer(question)
}

pub fn Round.right_answer(self, question: Question) -> Int {
  match question {
    :count(mask) => trick.heads_under(@tray.heads, mask)
    :number => @tray.spells()
    :name => @secret
    :coin => @tray.coin_to_turn(@secret)
  }
}

pub fn Question.prompt(self) -> Text {
  match self {
    :count(mask) => "How many heads are under mask {trick.weight(mask)}?"
    :number => "What number does the tray spell?"
    :name => "What is the secret called?"
    :coin => "Which coin do you turn?"
  }
}
