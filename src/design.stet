// The first half of a round, in which the player spends thread on checks.
import cli
import ./evidence {
  Checks, Evidence, Threads, are_among, decisive_unless_tiles_are_lost, disputed_tiles_are_lost,
  have_same_checks, observe,
}
import ./odds { Odds }
import ./opponent
import ./tiles { TileCount, Tiles, are_lettered, is_within, max_tiles, row_of }
import ./weakness { is_allowed, is_blind, is_worst, lost_tiles }

pub type CheckCount = Int where 1 <= it <= max_tiles

// What a round allows. Tying one tile into one check takes one knot of thread.
pub data Round {
  tiles: TileCount,     // the length of the row
  checks: CheckCount,   // the most checks that may be tied
  knots: Size,          // the thread to share among them
  erasures: TileCount,  // the most tiles that the opponent may erase
}

pub Round is cli.Cli  // The comments above are the help for a custom round.

pub fn Round.row(self) -> Tiles { row_of(@tiles) }

pub type Refusal =
  | off_the_row(Tiles)
  | no_such_check(number: Int)
  | too_many_checks
  | too_little_thread(needed: Int)
  | too_many_tiles

pub fn Round.check_on_row(self, named: Tiles) {
  claim succeeds == is_within(named, @row())
  claim if fails {
    fails Refusal.off_the_row(strays) and strays == named & ~@row()
  }

  strays = named & ~@row()
  if strays != 0 { fail Refusal.off_the_row(strays) }
}

// Refuses an erasure that a friend may not make.
pub fn Round.check_erasure(self, erased: Tiles) {
  claim succeeds == is_allowed(@row(), @erasures, erased)
  claim if not is_within(erased, @row()) { fails Refusal.off_the_row(_) }
  claim if fails Refusal.off_the_row(strays) { strays != 0 and strays == erased & ~@row() }

  @check_on_row(erased)
  if erased.count_ones() > @erasures { fail Refusal.too_many_tiles }
}

pub type Design { pub readonly round: Round, pub readonly threads: Threads = [] }
  claim @threads.size <= @round.checks
  claim @threads.sum(thread => thread.count_ones()) <= @round.knots
  claim every thread in @threads { is_within(thread, @round.row()) }

pub fn Design.new(round: Round) -> Design { Design { round } }

pub fn Design.knots_left(self) -> Int { @round.knots - knots(@threads) }

// Refuses checks that haven't been tied, by the highest of their numbers.
pub fn Design.check_tied(self, checks: Checks) {
  claim succeeds == are_among(checks, @threads.size)

  highest = checks.bit_width()
  if highest > @threads.size { fail Refusal.no_such_check(highest) }
}

// Ties all of these checks, or none of them.
pub fn Design.tie(edit self, threads: [Tiles]) {
  claim @round == old @round
  claim @threads == if succeeds { old @threads + threads } else { old @threads }

  claim if fails Refusal.off_the_row(strays) {
    strays != 0 and any thread in threads { strays == thread & ~@round.row() }
  }

  // Nothing is refused that the round allows.
  claim succeeds
    == (every thread in threads { is_within(thread, @round.row()) }
      and (old @threads + threads).size <= @round.checks
      and (old @threads + threads).sum(thread => thread.count_ones()) <= @round.knots)

  for thread in threads { @round.check_on_row(thread) }
  if @threads.size + threads.size > @round.checks { fail Refusal.too_many_checks }
  if knots(threads) > @knots_left() { fail Refusal.too_little_thread(knots(threads)) }
  @threads.extend(threads)
}

// Ties a pattern, and a copy of it at each step to the right for as long as it's on the row.
pub fn Design.slide(edit self, pattern: Tiles) {
  claim @round == old @round
  claim if fails { @threads == old @threads }
  claim if fails Refusal.off_the_row(strays) { strays != 0 and is_within(strays, pattern) }

  steps = max(@round.tiles - pattern.bit_width(), 0)
  prove every step in 1..=steps { is_within(pattern << step, @round.row()) } by {
    slides_stay_on_the_row(pattern, step, @round.tiles)
  }

  @tie(List.filled_by(steps + 1, step => pattern << step))
}

// The thread can be used again, and later checks move up.
pub fn Design.cut(edit self, index: Int) {
  require 0 <= index < @threads.size
  claim @round == old @round and @threads == (old @threads).without(index)

  @threads.remove(index)
}

// Whatever the lights, and whichever tiles the round lets the opponent erase, no other board has
// the same visible tiles and the same checks.
pub spec fn Design.survives(self) -> Bool {
  every erased: Tiles, a: Tiles, b: Tiles {
    if is_allowed(@round.row(), @round.erasures, erased)
        and is_within(a | b, @round.row())
        and is_within(a ^ b, erased)
        and have_same_checks(@threads, a, b) {
      a == b
    }
  }
}

// The evidence is of these threads, after an erasure that the round allows.
pub spec fn Design.allows(self, evidence: Evidence) -> Bool {
  evidence.row == @round.row()
    and evidence.threads() == @threads
    and is_allowed(@round.row(), @round.erasures, evidence.hidden)
}

// The evidence is of these threads, after the worst erasure that the round allows.
pub spec fn Design.faces(self, evidence: Evidence) -> Bool {
  evidence.row == @round.row()
    and evidence.threads() == @threads
    and is_worst(@round.row(), @threads, @round.erasures, evidence.hidden)
}

// What the player sees of this board after the opponent's erasure.
pub fn Design.attack(self, board: Tiles) -> Evidence {
  proved require is_within(board, @round.row())
  claim 1 <= result.hidden.count_ones() <= @round.erasures
  claim is_within(result.hidden, @round.row())
  claim result.fits(board) and @faces(result)

  @erase(board, opponent.choose_erasure(@round.row(), @threads, @round.erasures))
}

// What the player sees of this board once these tiles are erased.
pub fn Design.erase(self, board: Tiles, erased: Tiles) -> Evidence {
  proved require is_within(board, @round.row())
    and is_allowed(@round.row(), @round.erasures, erased)
  claim result.hidden == erased and result.fits(board) and @allows(result)

  observe(@round.row(), board, @threads, erased)
}

// Some allowed erasure takes this many tiles for good, and none takes more.
pub spec fn Design.loses_at_worst(self, count: Int) -> Bool {
  every erased: Tiles {
    if is_allowed(@round.row(), @round.erasures, erased) {
      lost_tiles(@threads, erased).count_ones() <= count
    }
  }
    and any erased: Tiles {
      is_allowed(@round.row(), @round.erasures, erased)
        and lost_tiles(@threads, erased).count_ones() == count
    }
}

pub fn Design.most_lost(self) -> Int {
  claim @loses_at_worst(result) and (result == 0) == @survives()

  proof surviving_is_losing_nothing(self)
  (opponent.largest_loss(@round.row(), @threads, @round.erasures) else 0).count_ones()
}

pub fn Design.odds(self) -> List<Odds> {
  claim result.size == min(@round.erasures, @round.tiles)
  claim every index, line in result {
    line.size == index + 1 and line.are_exact(@round.row(), @threads)
  }

  claim every line in result {
    if line.first_failure is some(erased) { are_lettered(erased) }
  }

  // The odds never give false hope or a false alarm, and nor does their last line alone.
  claim @survives() == every line in result { line.survived == line.total }
  claim if result.last() is some(last) { @survives() == (last.survived == last.total) }

  lines = odds.by_size(@round.row(), @threads, @round.erasures)
  proof surviving_is_losing_nothing(self)
  proof odds.last_line_tells_all(@round.row(), @threads, @round.erasures, lines[lines.size - 1])
  prove every line in lines {
    (line.survived == line.total) == (line.first_failure is none)
  } by {
    odds.shortfalls_have_a_failure(@round.row(), @threads, line)
  }

  lines
}

// The player can work out the whole board just when their checks survive every allowed erasure.
pub proof fn one_attack_tests_them_all(design: Design, evidence: Evidence) {
  require design.faces(evidence)
  claim evidence.is_decisive() == design.survives()

  prove every a: Tiles, b: Tiles {
    if design.survives() and evidence.fits(a) and evidence.fits(b) { a == b }
  } by {
    prove is_within(a | b, design.round.row()) and is_within(a ^ b, evidence.hidden)
    prove have_same_checks(design.threads, a, b)
  }

  if evidence.is_decisive() {
    lost = lost_tiles(design.threads, evidence.hidden)
    if lost != 0 { disputed_tiles_are_lost(evidence, lost.trailing_zeros()) }
    prove lost == 0
    prove every erased: Tiles, a: Tiles, b: Tiles {
      if is_allowed(design.round.row(), design.round.erasures, erased)
          and is_within(a ^ b, erased)
          and have_same_checks(design.threads, a, b) {
        a == b
      }
    } by {
      tiles.parities_add(a, b)
      prove is_blind(design.threads, a ^ b)
      prove lost_tiles(design.threads, erased) == 0
      weakness.losses_need_nothing_else(design.threads, erased)
    }
  }
}

proof fn surviving_is_losing_nothing(design: Design) {
  claim design.survives() == every erased: Tiles {
    if is_allowed(design.round.row(), design.round.erasures, erased) {
      lost_tiles(design.threads, erased) == 0
    }
  }

  evidence = design.attack(0)
  one_attack_tests_them_all(design, evidence)
  decisive_unless_tiles_are_lost(evidence)
  prove design.survives() == (lost_tiles(design.threads, evidence.hidden) == 0)
}

proof fn slides_stay_on_the_row(pattern: Tiles, step: Int, count: TileCount) {
  require 0 <= step, pattern.bit_width() + step <= count
  claim is_within(pattern << step, row_of(count)) by bits
}

fn knots(threads: [Tiles]) -> Int { threads.sum(thread => thread.count_ones()) }
