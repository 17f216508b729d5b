// The whole game as a value, which answers each line that the player types with text to print.
import random
import ./command { Command, General, Repairing, Tying }
import ./design { Design }
import ./levels { Level }
import ./picture
import ./postmortem
import ./repair { Repair, Rival }
import ./stakes { Stakes, can_win_round, is_fair }
import ./tiles { Tiles, are_lettered, is_within, members }
import ./turn { is_played }
import ./weakness { is_allowed }
import ./words { say }

part game/tying, game/tips, game/puzzles

pub type Game {
  levels: List<Level>,
  level: Size,
  design: Design,
  repair: Repair? = none,       // There's none while the player is tying.
  last_puzzle: Puzzle? = none,  // that of this level's latest repair
  has_had_tip: Bool = false,    // on this level
  lights: random.Rng,
  pub readonly is_over: Bool = false,
}
  claim @level < @levels.size and @design.round == @levels[@level].round

  // Threads can't be retied during a repair.
  claim if @repair is some(repair) { is_fair(@design, repair) }

  // The puzzle that's kept is one that the round allows, and is that of any repair that's going on.
  claim if @last_puzzle is some(puzzle) {
    is_within(puzzle.board, @design.round.row())
      and is_allowed(@design.round.row(), @design.round.erasures, puzzle.erased)
  }

  claim if @repair is some(repair) { @last_puzzle is some(puzzle) and is_of(repair, puzzle) }

spec fn has_moved_on(before: Game, after: Game) -> Bool {
  after.level != before.level or after.is_over != before.is_over
}

// Except by skip or quit, the player only gets past a round by a repair that can win it.
spec fn moves_on_fairly(before: Game, typed: Command, after: Game) -> Bool {
  if has_moved_on(before, after) and typed is not :general(:skip | :quit) {
    before.repair is some(repair) and can_win_round(before.design, repair)
  }
}

// A repair carries over from one of its commands to the next. Any other command leaves it alone,
// except for skip and quit.
spec fn keeps_progress(before: Game, typed: Command, after: Game) -> Bool {
  if before.repair is some(repair) {
    match typed {
      :repairing(action) => if after.repair is some(next) { is_played(repair, next, action) }
      :general(:skip | :quit) => true
      else => identical(after, before)
    }
  }
}

pub fn Game.new(levels: [Level], level: Size, seed: u64) -> Game {
  claim not result.has_had_tip and result.last_puzzle is none

  Game { levels: copy levels, level, design: Design(levels[level].round), lights: random.new(seed) }
}

pub fn Game.opening(self) -> Text { words.welcome + @introduction() }

pub fn Game.prompt(self) -> Str {
  if @repair is none { "weave> " } else { "repair> " }
}

pub fn Game.respond(edit self, line: Str) -> Text {
  // No line can hang or crash the game. The searches recurse, a level for each tile.
  claim never panics except ["deep recursion"]
  claim terminates

  // A line that can't be read changes nothing, and nor does asking for the odds.
  claim if command.parse(line) fails _ { identical(self, old self) }
  claim if command.parse(line) returns :tying(:odds) { identical(self, old self) }

  // Every command keeps the rules about rounds, tips, puzzles and repairs.
  claim if command.parse(line) returns typed { moves_on_fairly(old self, typed, self) }
  claim if command.parse(line) returns typed { keeps_track_of_tips(old self, typed, self) }
  claim if command.parse(line) returns typed { sets_the_right_puzzle(old self, typed, self) }
  claim if command.parse(line) returns typed { saves_lights_and_puzzle(old self, typed, self) }
  claim if command.parse(line) returns typed { keeps_progress(old self, typed, self) }

  // A tip is given just when it's asked for while tying.
  claim (Game.next_tip called) == (old @repair is none and command.parse(line) returns :tying(:tip))
  claim after Game.next_tip(_) returned tip { say(tip) called }

  // A repair's commands are played on it, as they were read, and it only ends by being finished.
  claim if old @repair is some(repair) and command.parse(line) returns :repairing(action) {
    Game.run_repairing(_, repair, action) called and (Game.finish called) == (@repair is none)
  }

  parsed = command.parse(line) catch mistake { return say(mistake.message) }
  match parsed {
    :general(action) => @run_general(action)
    :tying(action) => {
      if @repair is not none { return words.still_repairing }
      @run_tying(action)
    }
    :repairing(action) => {
      repair = @repair else return words.nothing_erased
      @run_repairing(repair, action)
    }
  }
}

fn Game.run_general(edit self, action: General) -> Text {
  match action {
    :show => @scene()
    :help => words.help
    :skip => @next_level()
    :quit => {
      @is_over = true
      if @level == 0 { "" } else { words.way_back(@level + 1) }
    }
  }
}

fn Game.run_repairing(edit self, take repair: Repair, action: Repairing) -> Text {
  proved require if action is :mark(named, _) { are_lettered(named) }
  proved require is_fair(@design, repair) and @last_puzzle is some(puzzle) and is_of(repair, puzzle)
  claim turn.play(_, _, action) called
  claim before turn.play(_, played) { identical(played, repair) }

  // The repair ends at `done` or with its last tile, and otherwise carries over to the next line.
  claim before Game.finish(_, ended) {
    is_played(repair, ended, action) and (action is :done or ended.evidence.hidden == 0)
  }

  claim (Game.finish called) == (@repair is none)
  claim if @repair is some(next) {
    is_played(repair, next, action) and action is not :done and next.evidence.hidden != 0
  }

  reply = turn.play(@design, edit repair, action)
  if action is :done or repair.evidence.hidden == 0 { return reply + @finish(repair) }
  @repair = repair
  reply
}

// Unless they win the round, the player keeps their threads for another try.
fn Game.finish(edit self, repair: Repair) -> Text {
  proved require is_fair(@design, repair)
  spec wins_round = repair.is_won() and can_win_round(old @design, repair)
  claim (Game.win called) == wins_round
  claim if wins_round {
    has_moved_on(old self, self) or old @is_over
  } else {
    not has_moved_on(old self, self) and @design == old @design
  }

  claim @repair is none

  // Every defeat gets a report, and it's of this repair.
  claim repair.is_won() or postmortem.of_defeat called
  claim before postmortem.of_defeat(reported) { identical(reported, repair) }
  claim wins_round or postmortem.postscript(old @design, repair) called

  // Threads with a weakness that loses tiles are never called strong enough.
  claim if postmortem.declare_strong called { (old @design).survives() }
  claim before postmortem.of_defeat(_, judged) { judged.are_right(old @design, repair) }

  @repair = none
  stakes = Stakes.of(@design, repair)
  if repair.is_won() and stakes is :round { return @win() }

  outcome = if repair.is_won() {
    words.won_only_repair(repair.rival)
  } else {
    words.defeat(repair.rival) + postmortem.of_defeat(repair, stakes)
  }

  outcome + postmortem.postscript(@design, repair, stakes) + "\n" + words.try_again + @scene()
}

fn Game.win(edit self) -> Text {
  proved require @design.survives()

  words.won_round(@levels[@level]) + @next_level()
}

fn Game.next_level(edit self) -> Text {
  @repair = none
  if @level + 1 == @levels.size {
    @is_over = true
    return words.farewell
  }

  @level += 1
  @last_puzzle = none
  @has_had_tip = false
  @design = Design(@levels[@level].round)
  @introduction()
}

fn Game.introduction(self) -> Text {
  level = @levels[@level]
  heading = words.heading(level, @level + 1, @levels.size)
  "\n{heading}{words.terms(level.round)}\n{picture.of_design(@design)}\n{words.how_to_tie}"
}

fn Game.scene(self) -> Text {
  if @repair is some(repair) { return "\n{picture.of_evidence(repair.evidence)}\n" }
  "\n{picture.of_design(@design)}\n{words.supplies(@design)}"
}
