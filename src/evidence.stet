// What the player can see after an erasure. The erased lights aren't kept here, so nothing that's
// worked out from Evidence can depend on them.
import ./tiles { Tile, Tiles, bit, has, is_odd, is_single, is_within, longest_row, max_tiles }
import ./weakness { is_blind, is_lost, is_stall, lost_tiles }

// The tiles that each check is tied to. More checks than tiles could tell nothing more.
pub type Threads = List<Tiles> where it.size <= max_tiles

// A set of checks, in which the first check is bit 0.
pub type Checks = u32

// A check remembers whether an odd number of its tiles were lit.
pub data Check { tiles: Tiles, is_odd: Bool }

pub type Evidence {
  pub readonly row: Tiles,
  pub readonly hidden: Tiles,
  pub readonly lit: Tiles,  // These are only the visible ones.
  pub readonly checks: List<Check>,
} where checks.size <= max_tiles
  claim is_within(@row, longest_row)
    and is_within(@hidden, @row)
    and is_within(@lit, @row & ~@hidden)
  claim every check in @checks { is_within(check.tiles, @row) }

  // The evidence never contradicts itself, so a claim about every board that fits isn't empty.
  claim any board: Tiles { is_fit(board, @row, @hidden, @lit, @checks) }

pub spec fn is_fit(board: Tiles, row: Tiles, hidden: Tiles, lit: Tiles, checks: [Check]) -> Bool {
  is_within(board, row) and board & ~hidden == lit and every check in checks {
    ((board & check.tiles).count_ones() % 2 == 1) == check.is_odd
  }
}

// Whether two boards give each of these threads the same parity.
pub spec fn have_same_checks(threads: [Tiles], a: Tiles, b: Tiles) -> Bool {
  every thread in threads { is_odd(a & thread) == is_odd(b & thread) }
}

// Whether all of the chosen checks are among the first `count`.
pub spec fn are_among(chosen: Checks, count: Int) -> Bool { chosen.bit_width() <= count }

// The tiles that are left when the chosen threads are added up.
pub spec fn mixed_tiles(threads: [Tiles], chosen: Checks) -> Tiles {
  last = threads.last() else return 0
  index = threads.size - 1
  mixed_tiles(threads[..index], chosen) ^ if index < 32 and has(chosen, index) { last } else { 0 }
}

pub proof fn no_checks_hold_nothing(threads: [Tiles]) { claim mixed_tiles(threads, 0) == 0 }

pub proof fn one_check(threads: [Tiles], index: Int) {
  require 0 <= index < 32
  claim mixed_tiles(threads, bit(index)) == if index < threads.size { threads[index] } else { 0 }
}

pub proof fn mixes_add(threads: [Tiles], a: Checks, b: Checks) {
  claim mixed_tiles(threads, a ^ b) == mixed_tiles(threads, a) ^ mixed_tiles(threads, b)
}

pub spec fn Evidence.threads(self) -> [Tiles] { @checks.map(check => check.tiles) }

// Has each check remember the board, which is the set of lit tiles, and then erases some of it.
pub fn observe(row: Tiles, board: Tiles, threads: Threads, erased: Tiles) -> Evidence {
  proved require is_within(row, longest_row) and is_within(board, row) and is_within(erased, row)
  proved require every thread in threads { is_within(thread, row) }
  claim result.row == row and result.hidden == erased and result.threads() == threads
  claim result.lit & erased == 0
  claim result.fits(board)

  // The boards that fit are just those that the player's threads can't tell from the real one.
  claim every other: Tiles {
    result.fits(other)
      == (is_within(other, row)
        and is_within(other ^ board, erased)
        and have_same_checks(threads, other, board))
  }

  checks = threads.map(tiles => Check { tiles, is_odd: is_odd(board & tiles) })
  Evidence { row, hidden: erased, lit: board & ~erased, checks }
}

// Whether a board agrees with every visible tile and every check.
pub fn Evidence.fits(self, board: Tiles) -> Bool {
  claim result == is_fit(board, @row, @hidden, @lit, @checks)

  board & ~@row == 0
    and board & ~@hidden == @lit
    and @checks.all(check => is_odd(board & check.tiles) == check.is_odd)
}

// Whether erasing just these tiles would leave no check with just one unknown.
pub fn Evidence.stalls_on(self, unknowns: Tiles) -> Bool {
  claim result == is_stall(@threads(), unknowns)

  unknowns != 0 and not @checks.any(check => is_single(check.tiles & unknowns))
}

// Two boards that fit all the visible evidence disagree about this tile.
pub spec fn Evidence.disputes(self, tile: Int) -> Bool {
  0 <= tile < 32
    and any a: Tiles, b: Tiles { @fits(a) and @fits(b) and has(a, tile) != has(b, tile) }
}

// No board that fits gives the tile this light.
pub spec fn Evidence.rules_out(self, tile: Int, is_lit: Bool) -> Bool {
  0 <= tile < 32 and every board: Tiles {
    if @fits(board) { has(board, tile) != is_lit }
  }
}

// Only one board fits, so every tile can be worked out.
pub spec fn Evidence.is_decisive(self) -> Bool {
  every a: Tiles, b: Tiles {
    if @fits(a) and @fits(b) { a == b }
  }
}

pub proof fn doubts_have_a_tile(evidence: Evidence) {
  claim evidence.is_decisive() or any tile in 0..32 { evidence.disputes(tile) }

  prove every a: Tiles, b: Tiles {
    if evidence.fits(a) and evidence.fits(b) and a != b {
      evidence.disputes((a ^ b).trailing_zeros())
    }
  }
}

// The boards that fit differ from any one of them by a blind spot.
pub proof fn fits_differ_blindly(evidence: Evidence, a: Tiles, b: Tiles) {
  require evidence.fits(a)
  claim evidence.fits(b)
    == (is_within(a ^ b, evidence.hidden) and is_blind(evidence.threads(), a ^ b))

  tiles.parities_add(a, b)
  prove every at, check in evidence.checks {
    is_odd(evidence.threads()[at] & (a ^ b)) == (is_odd(b & check.tiles) != check.is_odd)
  }
}

pub proof fn disputed_tiles_are_lost(evidence: Evidence, tile: Int) {
  claim evidence.disputes(tile) == is_lost(evidence.threads(), evidence.hidden, tile)

  prove every a: Tiles, b: Tiles {
    if 0 <= tile < 32 and evidence.fits(a) and evidence.fits(b) and has(a, tile) != has(b, tile) {
      is_lost(evidence.threads(), evidence.hidden, tile)
    }
  }

  prove every a: Tiles, flip: Tiles {
    if 0 <= tile < 32
        and evidence.fits(a)
        and is_blind(evidence.threads(), flip)
        and is_within(flip, evidence.hidden)
        and has(flip, tile) {
      evidence.disputes(tile)
    }
  } by {
    prove a ^ (a ^ flip) == flip
    fits_differ_blindly(evidence, a, a ^ flip)
  }
}

pub proof fn decisive_unless_tiles_are_lost(evidence: Evidence) {
  claim evidence.is_decisive() == (lost_tiles(evidence.threads(), evidence.hidden) == 0)

  lost = lost_tiles(evidence.threads(), evidence.hidden)
  doubts_have_a_tile(evidence)
  prove every tile in 0..32 { evidence.disputes(tile) == has(lost, tile) } by {
    disputed_tiles_are_lost(evidence, tile)
  }

  if lost != 0 { prove evidence.disputes(lost.trailing_zeros()) }
}

// Makes an erased tile visible again.
pub fn Evidence.restore(edit self, tile: Tile, is_lit: Bool) {
  require has(@hidden, tile)
  proved require any board: Tiles { @fits(board) and has(board, tile) == is_lit }
  claim @hidden == old @hidden & ~bit(tile)
  claim @lit & ~bit(tile) == old @lit
  claim @row == old @row and @checks == old @checks

  // It rules out the boards that have the other light there, and lets no new one in.
  claim every board: Tiles {
    @fits(board) == ((old self).fits(board) and has(board, tile) == is_lit)
  }

  spec before = self
  @hidden &= ~bit(tile)
  if is_lit { @lit |= bit(tile) }
  prove every board: Tiles {
    if before.fits(board) and has(board, tile) == is_lit {
      is_fit(board, @row, @hidden, @lit, @checks)
    }
  } by {
    prove board & ~@hidden == @lit
  }
}

// The sum of some checks holds the tiles that are in an odd number of them, and is odd if an odd
// number of them are.
pub spec fn Evidence.is_sum(self, chosen: Checks, sum: Check) -> Bool {
  all = range_list(0, @checks.size)
  sum.is_odd == (all.count(at => has(chosen, at) and @checks[at].is_odd) % 2 == 1)
    and every tile in 0..32 {
      has(sum.tiles, tile)
        == (all.count(at => has(chosen, at) and has(@checks[at].tiles, tile)) % 2 == 1)
    }
}

// Adds up some checks to make a new one. A tile that's in an even number of them cancels out.
pub fn Evidence.combine(self, chosen: Checks) -> Check {
  claim every board: Tiles {
    if @fits(board) { is_odd(board & result.tiles) == result.is_odd }
  }

  claim result.tiles == mixed_tiles(@threads(), chosen)
  claim @is_sum(chosen, result) and is_within(result.tiles, @row)

  var sum = Check { tiles: 0, is_odd: false }
  for index, check in @checks {
    // The sum so far is itself a true check, of every board that fits.
    invariant every board: Tiles {
      if @fits(board) { is_odd(board & sum.tiles) == sum.is_odd }
    }

    invariant sum.tiles == mixed_tiles(@threads()[..index], chosen)
    invariant every tile in 0..32 {
      has(sum.tiles, tile)
        == (range_list(0, index).count(at => has(chosen, at) and has(@checks[at].tiles, tile)) % 2
          == 1)
    }

    invariant sum.is_odd
      == (range_list(0, index).count(at => has(chosen, at) and @checks[at].is_odd) % 2 == 1)

    if has(chosen, index) {
      prove every board: Tiles {
        is_odd(board & (sum.tiles ^ check.tiles))
          == (is_odd(board & sum.tiles) != is_odd(board & check.tiles))
      }

      sum = Check { tiles: sum.tiles ^ check.tiles, is_odd: sum.is_odd != check.is_odd }
    }
  }

  sum
}
