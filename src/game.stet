// The whole game as a value, which answers each line that the player types with text to print.
import random
import ./command { General, Repairing, Tying }
import ./design { Design }
import ./evidence { Checks, Evidence }
import ./levels { Level }
import ./picture
import ./postmortem
import ./repair { Repair, Rival }
import ./tiles { Tile, Tiles, are_lettered, has, is_within, members }
import ./weakness { is_allowed }
import ./words { say }

// All that it takes to start a repair afresh. The board is the set of lit tiles, erased or not, so
// it's kept out of the Repair, where a hint could read it.
data Puzzle { rival: Rival, board: Tiles, erased: Tiles }

pub type Game {
  levels: List<Level>,
  level: Size,
  design: Design,
  repair: Repair? = none,       // There's none while the player is tying.
  last_puzzle: Puzzle? = none,  // that of this level's latest repair
  has_had_tip: Bool = false,    // on this level
  lights: random.Rng,
  pub readonly is_over: Bool = false,
}
  claim @level < @levels.size and @design.round == @levels[@level].round

  // Threads can't be retied during a repair.
  claim if @repair is some(repair) { is_fair(@design, repair) }

  // The puzzle that's kept is one that the round allows, and is that of any repair that's going on.
  claim if @last_puzzle is some(puzzle) {
    is_within(puzzle.board, @design.round.row())
      and is_allowed(@design.round.row(), @design.round.erasures, puzzle.erased)
  }

  claim if @repair is some(repair) { @last_puzzle is some(puzzle) and is_of(repair, puzzle) }

// The repair began with the puzzle's erasure, and its visible tiles and checks are the board's.
spec fn is_of(repair: Repair, puzzle: Puzzle) -> Bool {
  repair.rival == puzzle.rival
    and repair.erased == puzzle.erased
    and repair.start.fits(puzzle.board)
}

// A friend may make any erasure that the round allows. The opponent makes the worst, except in a
// replay, since the threads may have been retied.
spec fn is_fair(design: Design, repair: Repair) -> Bool {
  design.allows(repair.start)
    and if repair.rival is :opponent and not repair.is_replay { design.faces(repair.start) }
}

spec fn has_moved_on(before: Game, after: Game) -> Bool {
  after.level != before.level or after.is_over != before.is_over
}

// A repair has just begun, with the same threads.
spec fn has_started(before: Game, after: Game, rival: Rival) -> Bool {
  after.design == before.design
    and after.repair is some(repair)
    and repair.rival == rival
    and repair.evidence.hidden == repair.erased
    and repair.slips == 0
    and repair.hinted == 0
}

// The tile is restored unless it's unrecoverable, and it's a slip if the light is the wrong one.
spec fn is_answered(before: Repair, after: Repair, tile: Int, is_lit: Bool) -> Bool {
  0 <= tile < 32
    and has(after.evidence.hidden, tile) == before.start.disputes(tile)
    and has(after.slips, tile) == (has(before.slips, tile) or before.start.rules_out(tile, is_lit))
}

spec fn is_untouched(before: Repair, after: Repair, tile: Int) -> Bool {
  0 <= tile < 32
    and has(after.evidence.hidden, tile) == has(before.evidence.hidden, tile)
    and has(after.slips, tile) == has(before.slips, tile)
}

// `lit` and `dark` answer for just the tiles that they name, if those are all erased. Nothing else
// restores a tile or counts as a slip.
spec fn is_played(before: Repair, after: Repair, action: Repairing) -> Bool {
  identical(after.start, before.start)
    and after.rival == before.rival
    and after.is_replay == before.is_replay
    and every tile in 0..32 {
      if action is :mark(named, is_lit)
          and is_within(named, before.evidence.hidden)
          and has(named, tile) {
        is_answered(before, after, tile, is_lit)
      } else {
        is_untouched(before, after, tile)
      }
    }
}

pub fn Game.new(levels: [Level], level: Size, seed: u64) -> Game {
  claim not result.has_had_tip and result.last_puzzle is none

  Game { levels: copy levels, level, design: Design(levels[level].round), lights: random.new(seed) }
}

pub fn Game.opening(self) -> Text { words.welcome + @introduction() }

pub fn Game.prompt(self) -> Str {
  if @repair is none { "weave> " } else { "repair> " }
}

pub fn Game.respond(edit self, line: Str) -> Text {
  // Except by skip or quit, the player only gets past a round with checks that survive every
  // erasure that it allows.
  claim if has_moved_on(old self, self) {
    (old @design).survives() or command.parse(line) returns :general(:skip | :quit)
  }

  // A line that can't be read changes nothing.
  claim if command.parse(line) fails _ { identical(self, old self) }

  // A repair's commands are played on it, as they were read.
  claim every action: Repairing {
    if old @repair is some(repair) and command.parse(line) returns :repairing(action) {
      Game.run_repairing(_, repair, action) called
        and (Game.finish called) == (@repair is none)
        and if @repair is some(next) { is_played(repair, next, action) }
    }
  }

  // Any other line leaves it alone, except for skip and quit.
  claim if old @repair is not none {
    identical(self, old self) or command.parse(line) returns :repairing(_) | :general(:skip | :quit)
  }

  // Each level starts with its first tip, and only a tip that's given counts as asking.
  spec gets_tip = old @repair is none and command.parse(line) returns :tying(:tip)
  claim @has_had_tip == (@level == old @level and (old @has_had_tip or gets_tip))
  claim (Game.next_tip called) == gets_tip
  claim after Game.next_tip(_) returned tip { say(tip) called }

  // A tip costs nothing, and changes no threads or lights.
  claim if gets_tip { identical(self, Game { ..old self, has_had_tip: true }) }

  // A friend erases just the tiles named. If the round doesn't allow that, nothing changes.
  claim every named: Tiles {
    if old @repair is none and command.parse(line) returns :tying(:erase(named)) {
      if is_allowed(@design.round.row(), @design.round.erasures, named) {
        has_started(old self, self, :friend) and @repair?.erased == named
      } else {
        identical(self, old self)
      }
    }
  }

  claim if old @repair is none and command.parse(line) returns :tying(:go) {
    has_started(old self, self, :opponent) and @repair?.is_replay == false
  }

  // A replay starts the latest puzzle afresh, with the same threads. With none, nothing changes.
  claim if old @repair is none and command.parse(line) returns :tying(:again) {
    if old @last_puzzle is some(puzzle) {
      has_started(old self, self, puzzle.rival)
        and @repair is some(replay)
        and is_of(replay, puzzle)
    } else {
      identical(self, old self)
    }
  }

  // Each level starts with no puzzle. Only `go` and `erase` bring another, or use up any lights.
  spec asks_for_lights = command.parse(line) returns :tying(:go | :erase(_))
  claim asks_for_lights or identical(@lights, old @lights)
  claim asks_for_lights
    or @last_puzzle == if @level == old @level { old @last_puzzle } else { none }

  // Asking for the odds changes nothing.
  claim if command.parse(line) returns :tying(:odds) { identical(self, old self) }

  // Beating a friend never gets the player past a round, however strong their threads are.
  claim if has_moved_on(old self, self) {
    (old @repair)?.rival == :opponent or command.parse(line) returns :general(:skip | :quit)
  }

  // No line can hang or crash the game. The searches recurse, a level for each tile.
  claim never panics except ["deep recursion"]
  claim terminates

  parsed = command.parse(line) catch mistake { return say(mistake.message) }
  match parsed {
    :general(action) => @run_general(action)
    :tying(action) => {
      if @repair is not none { return words.still_repairing }
      @run_tying(action)
    }
    :repairing(action) => {
      repair = @repair else return words.nothing_erased
      @run_repairing(repair, action)
    }
  }
}

fn Game.run_general(edit self, action: General) -> Text {
  match action {
    :show => @scene()
    :help => words.help
    :skip => @next_level()
    :quit => {
      @is_over = true
      if @level == 0 { "" } else { words.way_back(@level + 1) }
    }
  }
}

fn Game.run_tying(edit self, action: Tying) -> Text {
  proved require @repair is none
  proved require if action is :tie(named) | :slide(named) | :erase(named) { are_lettered(named) }
  claim not has_moved_on(old self, self)
  claim @has_had_tip == (old @has_had_tip or action is :tip)

  // The puzzle keeps the very lights that were drawn, even those that no check remembers.
  claim every drawn: Tiles {
    if Game.draw_lights returned drawn { @last_puzzle?.board == drawn }
  }

  match action {
    :tie(thread) => @design.tie([thread]) catch reason { return words.refusal(@design, reason) }
    :slide(pattern) => @design.slide(pattern) catch reason { return words.refusal(@design, reason) }
    :cut(checks) => {
      @design.check_tied(checks) catch reason { return words.refusal(@design, reason) }
      for index in reverse members(checks) { @design.cut(index) }
    }
    :clear => @design = Design(@design.round)
    :tip => return say(@next_tip())
    :go => {
      board = @draw_lights()
      return @start_repair(board, Repair(:opponent, @design.attack(board)))
    }
    :erase(named) => {
      @design.round.check_erasure(named) catch reason { return words.refusal(@design, reason) }
      board = @draw_lights()
      return @start_repair(board, Repair(:friend, @design.erase(board, named)))
    }
    :odds => return @design.odds().map(odds => words.survival(odds)).join("")
    :again => {
      puzzle = @last_puzzle else return words.nothing_to_replay
      evidence = @design.erase(puzzle.board, puzzle.erased)
      return @start_repair(puzzle.board, Repair(puzzle.rival, evidence, is_replay: true))
    }
  }

  @scene()
}

fn Game.next_tip(edit self) -> Text {
  // Nobody is handed an answer before the tip that warns of it.
  claim if not old @has_had_tip { result == @levels[@level].tip }
  claim if old @has_had_tip {
    result == (@levels[@level].later_tip else @levels[@level].tip)
  }

  level = @levels[@level]
  tip = if @has_had_tip and level.later_tip is some(later) { later } else { level.tip }
  @has_had_tip = true
  tip
}

fn Game.draw_lights(edit self) -> Tiles { u32.wrap(@lights.next()) & @design.round.row() }

fn Game.start_repair(edit self, board: Tiles, repair: Repair) -> Text {
  proved require is_fair(@design, repair) and repair.start.fits(board)

  @last_puzzle = Puzzle { rival: repair.rival, board, erased: repair.erased }
  @repair = repair
  words.erasure(repair.rival, repair.evidence) + @scene() + words.how_to_repair
}

fn Game.run_repairing(edit self, take repair: Repair, action: Repairing) -> Text {
  proved require if action is :mark(named, _) { are_lettered(named) }
  proved require is_fair(@design, repair) and @last_puzzle is some(puzzle) and is_of(repair, puzzle)
  claim if has_moved_on(old self, self) { (old @design).survives() and repair.rival is :opponent }

  // The repair ends at `done` or with its last tile, and otherwise carries over to the next line.
  claim before Game.finish(_, ended) {
    is_played(repair, ended, action) and (action is :done or ended.evidence.hidden == 0)
  }

  claim (Game.finish called) == (@repair is none)
  claim if @repair is some(next) {
    is_played(repair, next, action) and action is not :done and next.evidence.hidden != 0
  }

  // Asking for a hint gets one, as long as some tile can be recovered.
  claim every tile in 0..32 {
    if action is :hint
        and has(repair.evidence.hidden, tile)
        and not repair.evidence.disputes(tile) {
      words.hint(repair.evidence) called
    }
  }

  reply = match action {
    :mark(tiles, is_lit) => mark(@design, edit repair, tiles, is_lit)
    :mix(checks) => mix(@design, repair, checks)
    :hint => hint(edit repair)
    :done => ""
  }

  if action is :done or repair.evidence.hidden == 0 { return reply + @finish(repair) }
  @repair = repair
  reply
}

fn mark(design: Design, edit repair: Repair, tiles: Tiles, is_lit: Bool) -> Text {
  proved require design.allows(repair.start) and are_lettered(tiles)
  claim is_played(old repair, repair, :mark(tiles, is_lit))

  design.round.check_on_row(tiles) catch reason { return words.refusal(design, reason) }

  before = repair.evidence.hidden
  if tiles & ~before != 0 { return words.already_visible(tiles & ~before) }

  var reply = ""
  named = members(tiles)
  for at, tile in named {
    invariant every later in named[at..] { has(repair.evidence.hidden, later) }
    invariant every other in 0..32 {
      if named[..at].has(other) {
        is_answered(old repair, repair, other, is_lit)
      } else {
        is_untouched(old repair, repair, other)
      }
    }

    // No tile is named twice, so answering this one leaves the later ones erased.
    prove every later in named[at + 1..] { tile < later < 32 }
    reply.add(mark_one(edit repair, tile, is_lit))
  }

  if repair.evidence.hidden != before { reply.add("\n{picture.of_evidence(repair.evidence)}\n") }
  reply
}

fn mark_one(edit repair: Repair, tile: Tile, is_lit: Bool) -> Text {
  proved require has(repair.evidence.hidden, tile)
  claim identical(repair.start, old repair.start)
  claim is_answered(old repair, repair, tile, is_lit)
  claim every other in 0..32 {
    if other != tile { is_untouched(old repair, repair, other) }
  }

  match repair.answer(tile, is_lit) {
    :right(_) => words.right_answer(tile, is_lit)
    :wrong(step) => words.slip(repair.evidence, step)
    :guess(twins) => words.guess + postmortem.of_twins(repair.evidence, [twins])
  }
}

fn mix(design: Design, repair: Repair, checks: Checks) -> Text {
  proved require design.allows(repair.start)

  design.check_tied(checks) catch reason { return words.refusal(design, reason) }
  "\n{picture.of_mix(repair.evidence, checks)}\n"
}

fn hint(edit repair: Repair) -> Text {
  given = repair.hint() else return words.no_hint
  words.hint(repair.evidence, given)
}

// Unless they win the round, the player keeps their threads for another try.
fn Game.finish(edit self, repair: Repair) -> Text {
  proved require is_fair(@design, repair)
  spec wins_round = repair.is_won() and repair.rival is :opponent and (old @design).survives()
  claim (Game.win called) == wins_round
  claim if not old @is_over { has_moved_on(old self, self) == wins_round }
  claim if has_moved_on(old self, self) { (old @design).survives() and repair.rival is :opponent }
  claim @repair is none and (wins_round or @design == old @design)

  // Every defeat gets a report, and it's of this repair.
  claim repair.is_won() or postmortem.of_defeat called
  claim before postmortem.of_defeat(reported) { identical(reported, repair) }
  claim wins_round or postmortem.postscript(old @design, repair) called

  // Threads with a weakness that loses tiles are never called strong enough.
  claim if postmortem.declare_strong called { (old @design).survives() }
  claim before postmortem.of_defeat(_, is_cleared) {
    is_cleared == (repair.rival is :opponent and (old @design).survives())
  }

  @repair = none
  is_held_off = postmortem.holds_off_opponent(@design, repair)
  if repair.is_won() and is_held_off { return @win() }

  outcome = if repair.is_won() {
    words.won_only_repair(repair.rival)
  } else {
    words.defeat(repair.rival) + postmortem.of_defeat(repair, is_held_off)
  }

  outcome + postmortem.postscript(@design, repair, is_held_off) + "\n" + words.try_again + @scene()
}

fn Game.win(edit self) -> Text {
  proved require @design.survives()

  words.won_round(@levels[@level]) + @next_level()
}

fn Game.next_level(edit self) -> Text {
  @repair = none
  if @level + 1 == @levels.size {
    @is_over = true
    return words.farewell
  }

  @level += 1
  @last_puzzle = none
  @has_had_tip = false
  @design = Design(@levels[@level].round)
  @introduction()
}

fn Game.introduction(self) -> Text {
  level = @levels[@level]
  heading = words.heading(level, @level + 1, @levels.size)
  "\n{heading}{words.terms(level.round)}\n{picture.of_design(@design)}\n{words.how_to_tie}"
}

fn Game.scene(self) -> Text {
  if @repair is some(repair) { return "\n{picture.of_evidence(repair.evidence)}\n" }
  "\n{picture.of_design(@design)}\n{words.supplies(@design)}"
}
