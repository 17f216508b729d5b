// The whole game as a value, which answers each line that the player types with text to print. This
// file hands each command to one of the parts in game/, and moves from level to level.
import random
import ./command { Command, General, Repairing, Tying }
import ./design { Design }
import ./levels { Level }
import ./picture
import ./postmortem
import ./repair { Repair, Rival }
import ./stakes { Stakes, can_win_round, is_fair }
import ./tiles { Tiles, are_lettered, is_within, members }
import ./turn { is_played }
import ./weakness { is_allowed }
import ./words { say }

part game/tying, game/tips, game/puzzles, game/repairing

pub type Game {
  levels: List<Level>,
  level: Size,
  design: Design,
  repair: Repair? = none,       // There's none while the player is tying.
  last_puzzle: Puzzle? = none,  // that of this level's latest repair
  has_had_tip: Bool = false,    // on this level
  lights: random.Rng,
  pub readonly is_over: Bool = false,
}
  claim @level < @levels.size and @design.round == @levels[@level].round

  // Threads can't be retied during a repair.
  claim if @repair is some(repair) { is_fair(@design, repair) }

  // The puzzle that's kept is one that the round allows, and is that of any repair that's going on.
  claim if @last_puzzle is some(puzzle) {
    is_within(puzzle.board, @design.round.row())
      and is_allowed(@design.round.row(), @design.round.erasures, puzzle.erased)
  }

  claim if @repair is some(repair) { @last_puzzle is some(puzzle) and is_of(repair, puzzle) }

spec fn has_moved_on(before: Game, after: Game) -> Bool {
  after.level != before.level or after.is_over != before.is_over
}

// Except by skip or quit, the player only gets past a round by a repair that can win it.
spec fn moves_on_fairly(before: Game, typed: Command, after: Game) -> Bool {
  if has_moved_on(before, after) and typed is not :general(:skip | :quit) {
    before.repair is some(repair) and can_win_round(before.design, repair)
  }
}

pub fn Game.new(levels: [Level], level: Size, seed: u64) -> Game {
  claim not result.has_had_tip and result.last_puzzle is none

  Game { levels: copy levels, level, design: Design(levels[level].round), lights: random.new(seed) }
}

pub fn Game.opening(self) -> Text { words.welcome + @introduction() }

pub fn Game.prompt(self) -> Str {
  if @repair is none { "weave> " } else { "repair> " }
}

pub fn Game.respond(edit self, line: Str) -> Text {
  // No line can hang or crash the game. The searches recurse, a level for each tile.
  claim never panics except ["deep recursion"]
  claim terminates

  // A line that can't be read changes nothing, and nor does asking for the odds.
  claim if command.parse(line) fails _ { identical(self, old self) }
  claim if command.parse(line) returns :tying(:odds) { identical(self, old self) }

  // Every command keeps these rules. The first is above, and each other is in the part it's about.
  claim if command.parse(line) returns typed { moves_on_fairly(old self, typed, self) }
  claim if command.parse(line) returns typed { keeps_track_of_tips(old self, typed, self) }
  claim if command.parse(line) returns typed { sets_the_right_puzzle(old self, typed, self) }
  claim if command.parse(line) returns typed { saves_lights_and_puzzle(old self, typed, self) }
  claim if command.parse(line) returns typed { keeps_progress(old self, typed, self) }

  // A tip is given just when it's asked for while tying.
  claim (Game.next_tip called) == (old @repair is none and command.parse(line) returns :tying(:tip))
  claim after Game.next_tip(_) returned tip { say(tip) called }

  // A repair's commands are played on it, as they were read, and it only ends by being finished.
  claim if old @repair is some(repair) and command.parse(line) returns :repairing(action) {
    Game.run_repairing(_, repair, action) called and (Game.finish called) == (@repair is none)
  }

  parsed = command.parse(line) catch mistake { return say(mistake.message) }
  match parsed {
    :general(action) => @run_general(action)
    :tying(action) => {
      if @repair is not none { return words.still_repairing }
      @run_tying(action)
    }
    :repairing(action) => {
      repair = @repair else return words.nothing_erased
      @run_repairing(repair, action)
    }
  }
}

fn Game.run_general(edit self, action: General) -> Text {
  match action {
    :show => @scene()
    :help => words.help
    :skip => @next_level()
    :quit => {
      @is_over = true
      if @level == 0 { "" } else { words.way_back(@level + 1) }
    }
  }
}

fn Game.next_level(edit self) -> Text {
  @repair = none
  if @level + 1 == @levels.size {
    @is_over = true
    return words.farewell
  }

  @level += 1
  @last_puzzle = none
  @has_had_tip = false
  @design = Design(@levels[@level].round)
  @introduction()
}

fn Game.introduction(self) -> Text {
  level = @levels[@level]
  heading = words.heading(level, @level + 1, @levels.size)
  "\n{heading}{words.terms(level.round)}\n{picture.of_design(@design)}\n{words.how_to_tie}"
}

fn Game.scene(self) -> Text {
  if @repair is some(repair) { return "\n{picture.of_evidence(repair.evidence)}\n" }
  "\n{picture.of_design(@design)}\n{words.supplies(@design)}"
}
