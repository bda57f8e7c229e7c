// A run of practice rounds, with a score at the end.
import cli
import random
import ./coach
import ./conversation { Conversation, Stopped }
import ./quiz { Role }
import ./tray { CoinCount }

type RoundCount = Int where it >= 1

// The options that a rehearsal takes too. The seed isn't among them, since the help lists it last.
pub data Deals {
  coins: CoinCount = 64,   // the size of the tray: 2, 4, 8, 16, 32 or 64
  rounds: RoundCount = 6,  // how many trays to deal
}

pub Deals is cli.Cli

pub data Options {
  role: Role?,  // practice just one role, and not both in turn
  deals: Deals,
  guided: Bool,  // also ask for the count under each mask
  seed: u64?,    // deal the same trays again
}

pub Options is cli.Cli { role as "--role" }

pub fn run(options: Options, seed: u64) {
  var conversation = Conversation(), rng = random.new(seed)
  Console.print(coach.instructions)
  var finished = 0, right = 0
  while finished < options.deals.rounds {
    role: Role = options.role else (if finished % 2 == 0 { :read } else { :turn })
    Console.print("\nRound {finished + 1} of {options.deals.rounds}")
    round = quiz.deal(edit rng, role, options.deals.coins)
    outcome = coach.play(edit conversation, round, options.guided) catch Stopped(_) { break }
    if outcome == :right { right += 1 }
    finished += 1
  }

  Console.print("\nYou got {right} of {finished.with_noun("round", "rounds")} right.")
}
