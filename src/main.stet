// The Parity Patching Game. This file has all of its input and output.
import cli
import io
import ./game { Game }
import ./levels { levels }

type LevelNumber = Int where 1 <= it <= levels.size

// Tie parity checks across a row of tiles, then restore the tiles that an opponent erases.
data Options {
  level: LevelNumber = 1,  // the level to start at
  seed: u64?,              // light the tiles the same way each time
}

Options is cli.Cli

fn play(take game: Game) {
  var input = io.stdin()
  io.write_stdout(game.opening())
  while not game.is_over {
    io.write_stdout(game.prompt())
    line = input.read_line() else return io.write_stdout("\n")

    // A terminal has already shown the end of the line.
    if not Terminal.is_terminal(:input) { io.write_stdout("\n") }
    io.write_stdout(game.respond(line.utf8_lossy()))
  }
}

fn main() -> u8 {
  options = cli.read<Options>("parity") catch e { return cli.report(e) }
  seed = options.seed else u64(Random.below(Int.max_value()))
  play(Game(levels, options.level - 1, seed)) catch e { return io.report(1, "parity: {e}") }
  0
}
