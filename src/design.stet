// The first half of a round, in which the player spends thread on checks.
import cli
import ./evidence { Evidence, Threads, observe }
import ./opponent
import ./tiles { TileCount, Tiles, is_within, max_tiles, row_of }

pub type CheckCount = Int where 1 <= it <= max_tiles

// What a round allows. Tying one tile into one check takes one knot of thread.
pub data Round {
  tiles: TileCount,     // the length of the row
  checks: CheckCount,   // the most checks that may be tied
  knots: Size,          // the thread to share among them
  erasures: TileCount,  // the most tiles that the opponent may erase
}

pub Round is cli.Cli  // The comments above are the help for a custom round.

pub fn Round.row(self) -> Tiles { row_of(@tiles) }

pub type Refusal = off_the_row(Tiles) | too_many_checks | too_little_thread(needed: Int)

pub type Design { pub readonly round: Round, pub readonly threads: Threads = [] }
  claim @threads.size <= @round.checks
  claim @threads.sum(thread => thread.count_ones()) <= @round.knots
  claim every thread in @threads { is_within(thread, @round.row()) }

pub fn Design.new(round: Round) -> Design { Design { round } }

pub fn Design.knots_left(self) -> Int { @round.knots - knots(@threads) }

// Ties all of these checks, or none of them.
pub fn Design.tie(edit self, threads: [Tiles]) {
  claim @round == old @round
  claim @threads == if succeeds { old @threads + threads } else { old @threads }

  // Nothing is refused that the round allows.
  claim succeeds
    == (every thread in threads { is_within(thread, @round.row()) }
      and (old @threads + threads).size <= @round.checks
      and (old @threads + threads).sum(thread => thread.count_ones()) <= @round.knots)

  for thread in threads {
    if thread & ~@round.row() != 0 { fail Refusal.off_the_row(thread & ~@round.row()) }
  }

  if @threads.size + threads.size > @round.checks { fail Refusal.too_many_checks }
  if knots(threads) > @knots_left() { fail Refusal.too_little_thread(knots(threads)) }
  @threads.extend(threads)
}

// Ties a pattern, and a copy of it at each step to the right for as long as it's on the row.
pub fn Design.slide(edit self, pattern: Tiles) {
  claim @round == old @round
  claim if fails { @threads == old @threads }

  steps = max(@round.tiles - pattern.bit_width(), 0)
  @tie(List.filled_by(steps + 1, step => pattern << step))
}

// The thread can be used again, and later checks move up.
pub fn Design.cut(edit self, index: Int) {
  require 0 <= index < @threads.size
  claim @round == old @round and @threads == (old @threads).without(index)

  @threads.remove(index)
}

// Lights the tiles, and lets the opponent erase some.
pub fn Design.attack(self, board: Tiles) -> Evidence {
  proved require is_within(board, @round.row())
  claim 1 <= result.hidden.count_ones() <= @round.erasures
  claim is_within(result.hidden, @round.row())
  claim result.fits(board)

  erased = opponent.choose_erasure(@round.row(), @threads, @round.erasures)
  observe(@round.row(), board, @threads, erased)
}

fn knots(threads: [Tiles]) -> Int { threads.sum(thread => thread.count_ones()) }
