// The second half of a round, in which the player restores tiles. Answers are judged by the
// evidence and not by the erased lights, so a reply gives nothing away, and a lucky guess can't
// restore an unrecoverable tile.
import ./evidence { Evidence, disputed_tiles_are_lost }
import ./solver { Deduction, Twins, follows, is_explained }
import ./tiles { Tile, Tiles, bit, has, is_single, is_within }
import ./weakness { is_stall_or_empty, lost_tiles }

// Whoever chose the erasure.
pub table Rival | title: Str {
  opponent      | "The opponent"
  friend        | "Your friend"
}

pub type Repair {
  pub readonly rival: Rival,
  pub readonly is_replay: Bool,  // If so, the erasure may have been chosen for other threads.
  pub readonly evidence: Evidence,
  pub readonly erased: Tiles,
  pub readonly slips: Tiles = 0,  // the tiles that the player got wrong
  pub readonly hinted: Tiles = 0,
  pub readonly start: ProofOnly<Evidence>,  // what the player saw just after the erasure
}
  claim @erased == @start.hidden and is_within(@evidence.hidden | @slips, @erased)
  claim @evidence.row == @start.row and @evidence.checks == @start.checks

  // Play reveals nothing: the boards that fit are always those that fitted at the start.
  claim every board: Tiles { @evidence.fits(board) == @start.fits(board) }
  claim every method {
    identical(@start, old @start) and @rival == old @rival and @is_replay == old @is_replay
  }

  // Only an answer can restore a tile, and nothing forgives a slip.
  claim every method except [answer] {
    identical(@evidence, old @evidence) and @slips == old @slips
  }

pub type Answer = right(Deduction) | wrong(Deduction) | guess(Twins)

// The first hint about a tile says where to look, and later ones work it out.
pub data Hint { step: Deduction, is_worked: Bool }

// The step is right, its working holds up, and it mixes checks only if none has just one unknown.
pub spec fn is_true_hint(evidence: Evidence, step: Deduction) -> Bool {
  follows(evidence, step)
    and is_explained(evidence, step)
    and (is_single(step.checks) or is_stall_or_empty(evidence.threads(), evidence.hidden))
}

pub fn Repair.new(rival: Rival, evidence: Evidence, is_replay: Bool = false) -> Repair {
  claim identical(result.start, evidence)
    and identical(result.evidence, evidence)
    and result.slips == 0
    and result.hinted == 0
    and result.rival == rival
    and result.is_replay == is_replay

  Repair { rival, is_replay, evidence, erased: evidence.hidden, start: proof_only(evidence) }
}

// Whether the opponent chose this erasure for these very threads, as it does at `go`.
pub fn Repair.is_fresh_attack(self) -> Bool { @rival is :opponent and not @is_replay }

// A wrong answer counts as a slip, and the tile is put right so that it misleads no later step.
pub fn Repair.answer(edit self, tile: Tile, is_lit: Bool) -> Answer {
  require has(@evidence.hidden, tile)

  // The real board is never ruled out, so a tile is never restored to the wrong light.
  claim every board: Tiles {
    if (old @evidence).fits(board) { @evidence.fits(board) }
  }

  claim every board: Tiles {
    if (old @evidence).fits(board) {
      match result {
        :right(_) => has(board, tile) == is_lit
        :wrong(_) => has(board, tile) != is_lit
        :guess(_) => true
      }
    }
  }

  claim if result is :right(step) | :wrong(step) {
    step.tile == tile and is_explained(@evidence, step)
  }

  claim (result is :guess(_)) == (old @evidence).disputes(tile)
  claim if result is not :guess(_) { @evidence.hidden == old @evidence.hidden & ~bit(tile) }
  claim @slips == if result is :wrong(_) { old @slips | bit(tile) } else { old @slips }
  claim if result is :guess(twins) {
    identical(self, old self)
      and @evidence.fits(twins.first)
      and @evidence.fits(twins.second)
      and has(twins.first, tile) != has(twins.second, tile)
  }

  match solver.judge(@evidence, tile) {
    :unrecoverable(twins) => :guess(twins)
    :settled(step) => {
      spec others = step.sum.tiles & ~bit(tile)
      spec lit_before = @evidence.lit
      @evidence.restore(tile, step.is_lit)
      prove @evidence.lit & others == lit_before & others by bits
      if step.is_lit == is_lit { return :right(step) }
      @slips |= bit(tile)
      :wrong(step)
    }
  }
}

// Returns none if nothing more can be restored.
pub fn Repair.hint(edit self) -> Hint? {
  claim if result is some(hint) { is_true_hint(@evidence, hint.step) }
  claim (result is none) == every tile in 0..32 {
    if has(@evidence.hidden, tile) { @evidence.disputes(tile) }
  }

  claim identical(@evidence, old @evidence)

  step = try solver.next_step(@evidence, @evidence.hidden)
  is_worked = has(@hinted, step.tile)
  @hinted |= bit(step.tile)
  Hint { step, is_worked }
}

// The erased tiles that are unrecoverable.
pub fn Repair.taken_for_good(self) -> Tiles {
  claim result == lost_tiles(@start.threads(), @erased)

  taken = solver.disputed(solver.all_twins(@evidence))
  spec lost = lost_tiles(@start.threads(), @erased)
  prove every tile in 0..32 { has(taken, tile) == has(lost, tile) } by {
    prove has(taken, tile) == @evidence.disputes(tile)
    prove @evidence.disputes(tile) == @start.disputes(tile)
    disputed_tiles_are_lost(@start, tile)
  }

  taken
}

pub fn Repair.is_won(self) -> Bool {
  claim result == every tile in 0..32 {
    if has(@erased, tile) { not has(@evidence.hidden, tile) and not has(@slips, tile) }
  }

  // Guessing never wins: only one board fitted what the player saw at the start.
  claim if result { @start.is_decisive() }

  @evidence.hidden == 0 and @slips == 0
}
