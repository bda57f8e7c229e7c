import cli
import ./secrets
import ./tray { Tray }
import ./working

// Teaches two conjurors to pass a secret by turning over one coin.
type Command =
  | read(tray: Tray)                // show how to read a tray, such as TTHHTHTT
  | turn(tray: Tray, secret: Text)  // show how to pass a secret, such as black-fox or 5
  | secrets                         // list the secrets and their numbers

Command is cli.Cli

fn show_turning(tray: Tray, whispered: Str) {
  secret = secrets.from_name_or_number(whispered)
    else fail cli.invalid("onecoin", "SECRET has to be a name such as green-cat, or 0 to 63")
  if secret >= tray.coins {
    fail cli.invalid("onecoin", "{tray.coins} coins can only pass secrets 0 to {tray.coins - 1}")
  }

  Console.print(working.of_turning(tray, secret))
}

fn run() {
  match cli.read<Command>("onecoin") {
    :read(tray) => Console.print(working.of_reading(tray))
    :turn(tray, whispered) => show_turning(tray, whispered)
    :secrets => Console.print(secrets.chart(64))
  }
}

fn main() -> u8 {
  run() catch e { return cli.report(e) }
  0
}
