// What the player can see after an erasure. The erased lights aren't kept, here or anywhere else,
// so nothing that's worked out from Evidence can depend on them.
import ./tiles { Tile, Tiles, bit, has, is_odd, max_tiles }

// The tiles that each check is tied to. More checks than tiles could tell nothing more.
pub type Threads = List<Tiles> where it.size <= max_tiles

// A set of checks, in which the first check is bit 0.
pub type Checks = u32

// A check remembers whether an odd number of its tiles were lit.
pub data Check { tiles: Tiles, is_odd: Bool }

pub data Evidence {
  row: Tiles,
  hidden: Tiles,
  lit: Tiles,  // These are only the visible ones.
  checks: List<Check>,
} where checks.size <= max_tiles

// Has each check remember the board, which is the set of lit tiles, and then erases some of it.
pub fn observe(row: Tiles, board: Tiles, threads: Threads, erased: Tiles) -> Evidence {
  claim result.hidden == erased
  claim result.lit & erased == 0
  claim if board & ~row == 0 { result.fits(board) }

  checks = threads.map(tiles => Check { tiles, is_odd: is_odd(board & tiles) })
  Evidence { row, hidden: erased, lit: board & ~erased, checks }
}

// Whether a board agrees with every visible tile and every check.
pub fn Evidence.fits(self, board: Tiles) -> Bool {
  claim result
    == (board & ~@row == 0 and board & ~@hidden == @lit and every check in @checks {
      ((board & check.tiles).count_ones() % 2 == 1) == check.is_odd
    })

  board & ~@row == 0
    and board & ~@hidden == @lit
    and @checks.all(check => is_odd(board & check.tiles) == check.is_odd)
}

// Makes an erased tile visible again.
pub fn Evidence.restore(edit self, tile: Tile, is_lit: Bool) {
  require has(@hidden, tile)
  claim @hidden == old @hidden & ~bit(tile)
  claim every board: Tiles {
    if (old self).fits(board) and has(board, tile) == is_lit { @fits(board) }
  }

  @hidden &= ~bit(tile)
  if is_lit { @lit |= bit(tile) }
}

// Adds up some checks to make a new one. A tile that's in an even number of them cancels out.
pub fn Evidence.combine(self, chosen: Checks) -> Check {
  claim every board: Tiles {
    if @fits(board) { is_odd(board & result.tiles) == result.is_odd }
  }

  var sum = Check { tiles: 0, is_odd: false }
  for index, check in @checks {
    // The sum so far is itself a true check, of every board that fits.
    invariant every board: Tiles {
      if @fits(board) { is_odd(board & sum.tiles) == sum.is_odd }
    }

    if has(chosen, index) {
      prove every board: Tiles {
        is_odd(board & (sum.tiles ^ check.tiles))
          == (is_odd(board & sum.tiles) != is_odd(board & check.tiles))
      }

      sum = Check { tiles: sum.tiles ^ check.tiles, is_odd: sum.is_odd != check.is_odd }
    }
  }

  sum
}
