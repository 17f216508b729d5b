// The Parity Patching Game. This file has all of its input and output.
import cli
import io
import ./design { Round }
import ./game { Game }
import ./levels { custom_level, levels }

type LevelNumber = Int where 1 <= it <= levels.size

// Tie parity checks across a row of tiles, then restore the tiles that an opponent erases.
data Options {
  level: LevelNumber?,  // the level to start at, from 1 to 8 (not for a custom round)
  seed: u64?,           // light the tiles the same way each time
  command: Command?,
} where level is none or command is none, "a custom round has no --level"

type Command =
  | custom(Round)  // play one round on your own terms

Options is cli.Cli { command as "COMMAND" }

fn new_game(options: Options) -> Game {
  seed = options.seed else u64(Random.below(Int.max_value()))
  match options.command {
    some(:custom(round)) => Game([custom_level(round)], 0, seed)
    none => Game(levels, (options.level else 1) - 1, seed)
  }
}

fn play(take game: Game) {
  var input = io.stdin()
  io.write_stdout(game.opening())
  while not game.is_over {
    io.write_stdout(game.prompt())
    line = input.read_line() else return io.write_stdout("\n")

    // A terminal has already shown the end of the line.
    if not Terminal.is_terminal(:input) { io.write_stdout("\n") }
    io.write_stdout(game.respond(line.utf8_lossy()))
  }
}

fn run() -> u8 {
  // The help is written here, since cli can't fail if its output is lost.
  options = cli.read<Options>("parity", prints_help: false) catch e {
    if e.reason is not :help { return cli.report(e) }
    io.write_stdout(e.help.map(line => "{line.unquoted()}\n").join(""))
    return 0
  }

  play(new_game(options))
  0
}

fn main() -> u8 {
  run() catch e { io.report(1, "parity: {e}") }
}
