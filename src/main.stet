import cli
import ./trick

// Teaches two conjurors to pass a secret by turning over one coin.
type Command =
  | read(tray: u64)  // print the number that a tray spells

Command is cli.Cli

fn main() -> u8 {
  command = cli.read<Command>("onecoin") catch e { return cli.report(e) }
  match command {
    :read(heads) => Console.print("The tray spells {trick.read(heads)}.")
  }

  0
}
