// The second half of a round, in which the player restores tiles. Answers are judged by the
// evidence and not by the erased lights, so a reply gives nothing away, and a lucky guess can't
// restore an unrecoverable tile.
import ./evidence { Evidence }
import ./solver { Deduction, Twins, follows }
import ./tiles { Tile, Tiles, has }

pub type Repair {
  pub readonly evidence: Evidence,
  pub readonly erased: Tiles,
  pub readonly slips: Tiles = 0,  // the tiles that the player got wrong
  pub readonly hinted: Tiles = 0,
}

pub type Answer = right(Deduction) | wrong(Deduction) | guess(Twins)

// The first hint about a tile says where to look, and later ones work it out.
pub data Hint { step: Deduction, is_worked: Bool }

pub fn Repair.new(evidence: Evidence) -> Repair { Repair { evidence, erased: evidence.hidden } }

// A wrong answer counts as a slip, and the tile is put right so that it misleads no later step.
pub fn Repair.answer(edit self, tile: Tile, is_lit: Bool) -> Answer {
  require has(@evidence.hidden, tile)

  // The real board is never ruled out, so a tile is never restored to the wrong light.
  claim every board: Tiles {
    if (old @evidence).fits(board) { @evidence.fits(board) }
  }

  claim every board: Tiles {
    if (old @evidence).fits(board) {
      match result {
        :right(_) => has(board, tile) == is_lit
        :wrong(_) => has(board, tile) != is_lit
        :guess(_) => true
      }
    }
  }

  claim if result is :guess(twins) {
    identical(self, old self)
      and @evidence.fits(twins.first)
      and @evidence.fits(twins.second)
      and has(twins.first, tile) != has(twins.second, tile)
  }

  match solver.judge(@evidence, tile) {
    :unrecoverable(twins) => :guess(twins)
    :settled(step) => {
      @evidence.restore(tile, step.is_lit)
      if step.is_lit == is_lit { return :right(step) }
      @slips |= tiles.bit(tile)
      :wrong(step)
    }
  }
}

// Returns none if nothing more can be restored.
pub fn Repair.hint(edit self) -> Hint? {
  claim if result is some(hint) { follows(@evidence, hint.step) }
  claim identical(@evidence, old @evidence)

  step = try solver.next_step(@evidence, @evidence.hidden)
  is_worked = has(@hinted, step.tile)
  @hinted |= tiles.bit(step.tile)
  Hint { step, is_worked }
}

pub fn Repair.is_won(self) -> Bool { @evidence.hidden == 0 and @slips == 0 }
