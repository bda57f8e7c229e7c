import cli
import io
import system
import ./act
import ./lessons
import ./practice
import ./rehearsal
import ./secrets
import ./self_check
import ./tray { Tray }
import ./trick { Number }
import ./working

// Teaches two conjurors to pass a secret by turning over one coin.
type Command =
  | learn(Learn)  // take the lessons, from 2 coins up to 64
  | practice(practice.Options)  // be dealt trays, and have your answers checked
  // The labels have to differ, and the help drops a last underscore, so this shows as NAME NAME.
  | rehearse(name: Text, name_: Text, Rehearse)  // do the act together, as on stage
  | read(tray: Text)  // show how to read a tray, such as TTHHTHTT
  | turn(tray: Text, secret: Text)  // show how to pass a secret, such as black-fox or 5
  | secrets  // list the secrets and their numbers
  | check(Check)  // try random trays against every secret

data Learn {
  lesson: lessons.Lesson = 1,  // the lesson to start from
  seed: u64?,                  // deal the same trays again
}

data Rehearse {
  deals: practice.Deals,
  seed: u64?,  // deal the same trays again
}

data Check {
  trays: self_check.TrayCount = 10_000_000,  // how many trays to try
  seed: u64?,                                // try the same trays again
}

Command is cli.Cli

fn seed_or_random(seed: u64?) -> u64 { seed else Random.bytes(8).load_le64(0) }

fn parse_tray(typed: Str) -> Tray {
  tray.parse(typed) catch refusal {
    fail cli.invalid("onecoin", match refusal {
      :not_a_tray => "TRAY has to be 2, 4, 8, 16, 32 or 64 letters, each H or T, or a word such as 0x9e3779b97f4a7c15"
      :not_16_digits(count) => "a word needs 16 digits, and this has {count}"
      :uneven_rows(lengths) => {
        listed = lengths.map(length => "{length}").join(", ")
        "the rows are uneven: {system.unquoted_line(listed)}"
      }
    })
  }
}

fn parse_names(first: Str, second: Str) -> act.Names {
  if first.is_blank() or second.is_blank() or first == second {
    fail cli.invalid("onecoin", "the two names have to differ, and can't be blank")
  }

  [first, second]
}

fn parse_secret(typed: Str) -> Number {
  secrets.from_name_or_number(typed) catch refusal {
    fail cli.invalid("onecoin", match refusal {
      :not_a_secret => "SECRET has to be a name such as green-cat, or 0 to 63"
      :black_or_blue => system.unquoted_line(secrets.three_letters_hint)
    })
  }
}

fn show_turning(tray: Tray, secret: Number) {
  if secret >= tray.coins {
    fail cli.invalid("onecoin", "{tray.coins} coins can only pass secrets 0 to {tray.coins - 1}")
  }

  Console.print(working.of_turning(tray, secret))
}

fn check(options: Check) -> u8 {
  // It ends with the verdict and the exit code of a check of all the trays that were asked for.
  claim any self_check.run(trays, _) returned report {
    trays == options.trays
      and last conclude(concluded) returned code
      and concluded == report
      and code == result
  }

  // The seed that it prints, and any that it's given, is the one that deals the trays.
  claim before self_check.run(_, dealt_from) {
    Console.print("Trying random trays against all 64 secrets, with seed {dealt_from}.") called
      and if options.seed is some(given) { dealt_from == given }
  }

  seed = seed_or_random(options.seed)
  Console.print("Trying random trays against all 64 secrets, with seed {seed}.")
  _ = Stdout.flush()

  start = Clock.monotonic()
  report = self_check.run(options.trays, seed)
  seconds = (Clock.monotonic() - start).float_seconds()
  Console.print("Tried {report.trays.with_noun("tray", "trays")} in {seconds.to_fixed(2)} s.")
  conclude(report)
}

// Prints the verdict, and returns the exit code.
fn conclude(report: self_check.Report) -> u8 {
  claim io.printed() == "{report.verdict()}\n".bytes
  claim result == if report.verdict().starts_with("All is well") { 0 } else { 1 }

  Console.print(report.verdict())
  if report.failures == 0 { 0 } else { 1 }
}

// Returns the exit code.
fn run(command: Command) -> u8 {
  match command {
    :learn(options) => lessons.run(options.lesson, seed_or_random(options.seed))
    :practice(options) => practice.run(options, seed_or_random(options.seed))
    :rehearse(first, second, options) =>
      rehearsal.run(parse_names(first, second), options.deals, seed_or_random(options.seed))
    :read(typed) => Console.print(working.of_reading(parse_tray(typed)))
    :turn(typed, whispered) => show_turning(parse_tray(typed), parse_secret(whispered))
    :secrets => Console.print(secrets.chart(64))
    :check(options) => return check(options)
  }

  0
}

fn main() -> u8 {
  run(cli.read<Command>("onecoin")) catch e {
    match e {
      cli.Error(usage) => cli.report(usage)
      io.Error(failure) => io.report(2, "onecoin: {failure}")
    }
  }
}
