// The Parity Patching Game.
import cli

// Tie parity checks across a row of tiles, then restore the tiles that an opponent erases.
data Options {}

Options is cli.Cli

fn main() -> u8 {
  _ = cli.read<Options>("parity") catch e { return cli.report(e) }
  Console.print("The Parity Patching Game")
  0
}
