// Works out what the evidence says about an erased tile: either some checks settle it, or two
// boards that fit disagree about it.
import ./echelon { Echelon, sums_notice_all }
import ./evidence {
  Check, Checks, Evidence, are_among, disputed_tiles_are_lost, doubts_have_a_tile,
  fits_differ_blindly, mixed_tiles, no_checks_hold_nothing, one_check,
}
import ./tiles { Tile, Tiles, bit, has, is_odd, is_single, is_within, max_tiles }
import ./weakness

part proofs/solver

// Adding up `checks` gives `sum`, whose only unknown is `tile`.
pub data Deduction { tile: Tile, is_lit: Bool, checks: Checks, sum: Check }

// Two boards that the evidence can't tell apart.
pub data Twins { first: Tiles, second: Tiles }

pub type Verdict = settled(Deduction) | unrecoverable(Twins)

pub spec fn follows(evidence: Evidence, deduction: Deduction) -> Bool {
  has(evidence.hidden, deduction.tile) and every board: Tiles {
    if evidence.fits(board) { has(board, deduction.tile) == deduction.is_lit }
  }
}

// The working that a player is shown holds up. Its checks exist and add up to its sum, every other
// tile in that is visible, and those leave the tile just this light.
pub spec fn is_explained(evidence: Evidence, step: Deduction) -> Bool {
  others = step.sum.tiles & ~bit(step.tile)
  step.checks != 0
    and are_among(step.checks, evidence.checks.size)
    and evidence.is_sum(step.checks, step.sum)
    and has(step.sum.tiles, step.tile)
    and is_within(others, evidence.row & ~evidence.hidden)
    and step.is_lit == (step.sum.is_odd != is_odd(evidence.lit & others))
}

// The erased tiles that are left when these checks are added up.
pub spec fn unknowns_in(evidence: Evidence, checks: Checks) -> Tiles {
  mixed_tiles(evidence.threads(), checks) & evidence.hidden
}

// The tiles that the two boards disagree about.
pub fn Twins.disputed(self) -> Tiles { @first ^ @second }

// The tiles that any of these pairs disagree about.
pub fn disputed(twins: [Twins]) -> Tiles {
  claim every tile in 0..32 {
    has(result, tile) == any pair in twins { has(pair.first, tile) != has(pair.second, tile) }
  }

  var tiles: Tiles = 0
  for pair in twins { tiles |= pair.disputed() }

  tiles
}

// What the chosen checks settle when they're added up, if that leaves just one unknown.
pub fn deduce(evidence: Evidence, checks: Checks) -> Deduction? {
  claim if result is some(deduction) { follows(evidence, deduction) }
  claim (result is not none) == is_single(unknowns_in(evidence, checks))
  claim if result is some(deduction) { unknowns_in(evidence, checks) == bit(deduction.tile) }
  claim if result is some(deduction) {
    deduction.checks == checks
      and if are_among(checks, evidence.checks.size) { is_explained(evidence, deduction) }
  }

  claim never panics

  proof no_checks_hold_nothing(evidence.threads())
  sum = evidence.combine(checks)
  unknowns = sum.tiles & evidence.hidden
  if not is_single(unknowns) { return none }

  tile = unknowns.trailing_zeros()
  prove every board: Tiles {
    is_odd(board & sum.tiles) == (has(board, tile) != is_odd(board & ~evidence.hidden & sum.tiles))
  } by {
    one_unknown(board, sum.tiles, evidence.hidden)
  }

  proof the_others_are_visible(sum.tiles, evidence.row, evidence.hidden, evidence.lit)
  Deduction { tile, is_lit: sum.is_odd != is_odd(evidence.lit & sum.tiles), checks, sum }
}

// A step that settles one of the wanted tiles, or none if they're all unrecoverable. It uses as few
// checks as it can, if three are enough.
pub fn next_step(evidence: Evidence, wanted: Tiles) -> Deduction? {
  claim if result is some(deduction) {
    follows(evidence, deduction)
      and is_explained(evidence, deduction)
      and has(wanted, deduction.tile)
  }

  // It mixes checks only if none will do alone.
  claim if result is some(deduction) and not is_single(deduction.checks) {
    every check in evidence.checks {
      not (is_single(check.tiles & evidence.hidden)
        and is_within(check.tiles & evidence.hidden, wanted))
    }
  }

  // Every tile that can be recovered has a step.
  claim if result is none {
    every tile in 0..max_tiles {
      if has(wanted & evidence.hidden, tile) { evidence.disputes(tile) }
    }
  }

  claim never panics

  sets = proposals(evidence)
  for at, checks in sets {
    if deduce(evidence, checks) is some(deduction) and has(wanted, deduction.tile) {
      prove is_single(checks) or checks.count_ones() > 1
      proof single_checks_came_first(evidence, sets, at, wanted)
      return deduction
    }
  }

  none
}

pub fn judge(evidence: Evidence, tile: Tile) -> Verdict {
  require has(evidence.hidden, tile)
  claim if result is :settled(deduction) { deduction.tile == tile and follows(evidence, deduction) }
  claim if result is :settled(deduction) { is_explained(evidence, deduction) }
  claim if result is :unrecoverable(twins) {
    evidence.fits(twins.first)
      and evidence.fits(twins.second)
      and has(twins.first, tile) != has(twins.second, tile)
  }

  claim never panics

  if next_step(evidence, bit(tile)) is some(deduction) { return :settled(deduction) }

  twins = all_twins(evidence).first_where(pair => has(pair.disputed(), tile))
    else panic("a tile that no checks isolate lies in a blind spot")
  :unrecoverable(twins)
}

// Pairs of boards that between them dispute every unrecoverable tile, those that differ least
// first. They all have the same first board.
pub fn all_twins(evidence: Evidence) -> List<Twins> {
  claim every twins in result { evidence.fits(twins.first) and evidence.fits(twins.second) }
  claim every twins in result {
    twins.first == result[0].first and twins.first != twins.second
  }

  claim every tile in 0..32 {
    if evidence.disputes(tile) {
      any twins in result { has(twins.disputed(), tile) }
    }
  }

  claim result.is_empty() == evidence.is_decisive()
  claim never panics

  proof doubts_have_a_tile(evidence)
  echelon = eliminate(evidence)
  first = some_board(evidence, echelon)
  var found = List<Twins>()
  masks = echelon.blind_spots()
  prove every tile in 0..32 {
    if evidence.disputes(tile) {
      any spot in masks { has(spot, tile) }
    }
  } by {
    disputed_tiles_are_in_spots(evidence, masks, tile)
  }

  spots = masks.sorted_by(spot => spot.count_ones())
  for at, spot in spots {
    invariant found.size == at
    invariant every done, twins in found {
      twins.first == first and twins.disputed() == spots[done] and evidence.fits(twins.second)
    }

    second = first ^ spot
    prove first ^ second == spot
    proof fits_differ_blindly(evidence, first, second)
    if not (evidence.fits(first) and evidence.fits(second)) { panic("a twin doesn't fit") }
    found.push(Twins { first, second })
  }

  found
}

// A board that fits, with the free tiles dark.
fn some_board(evidence: Evidence, echelon: Echelon) -> Tiles {
  proved require is_for(echelon, evidence)
  claim evidence.fits(result)

  var board = evidence.lit
  for pivot in 0..max_tiles {
    invariant is_within(board ^ evidence.lit, echelon.pivots & (bit(pivot) - 1))
    invariant every done in 0..pivot {
      if has(echelon.pivots, done) { has(board, done) == has_to_be_lit(evidence, echelon, done) }
    }

    if has(echelon.pivots, pivot) and has_to_be_lit(evidence, echelon, pivot) {
      board |= bit(pivot)
    }
  }

  prove every real: Tiles {
    if evidence.fits(real) { evidence.fits(board) }
  } by {
    pivots_make_it_fit(evidence, echelon, board, real)
  }

  board
}

// Whether a pivot is lit when the free tiles are dark.
fn has_to_be_lit(evidence: Evidence, echelon: Echelon, pivot: Tile) -> Bool {
  sum = evidence.combine(echelon.sources(pivot))
  sum.is_odd != is_odd(evidence.lit & sum.tiles)
}

// Sets of checks that might leave one unknown, smallest first. Elimination misses no tile, but its
// sums can be longer than a person would choose, so the short ones are all tried too.
fn proposals(evidence: Evidence) -> List<Checks> {
  claim every tile in 0..max_tiles {
    if has(evidence.hidden, tile) and not evidence.disputes(tile) {
      any checks in result { unknowns_in(evidence, checks) == bit(tile) }
    }
  }

  claim every checks in result { are_among(checks, evidence.checks.size) }
  claim every index in 0..evidence.checks.size { result.has(bit(index)) }
  claim is_smallest_first(result)

  sets = isolating_sets(evidence) + short_sets(evidence.checks.size)
  sets.sorted_by(checks => (checks.count_ones(), checks))
}

fn isolating_sets(evidence: Evidence) -> List<Checks> {
  claim every checks in result { are_among(checks, evidence.checks.size) }
  claim every tile in 0..max_tiles {
    if has(evidence.hidden, tile) and not evidence.disputes(tile) {
      any checks in result { unknowns_in(evidence, checks) == bit(tile) }
    }
  }

  echelon = eliminate(evidence)
  var sets = List<Checks>()
  for tile in 0..max_tiles {
    invariant every done in 0..tile {
      if has(evidence.hidden, done) and not evidence.disputes(done) {
        any checks in sets { unknowns_in(evidence, checks) == bit(done) }
      }
    }

    proof disputed_tiles_are_lost(evidence, tile)
    if echelon.isolate(tile) is some(checks) { sets.push(checks) }
  }

  sets
}

// Every set of one, two or three checks.
fn short_sets(count: Int) -> List<Checks> {
  require 0 <= count <= max_tiles
  claim every checks in result { are_among(checks, count) }
  claim every index in 0..count { result.has(bit(index)) }

  var sets = List<Checks>()
  for a in 0..count {
    sets.push(bit(a))
    for b in a + 1..count {
      sets.push(bit(a) | bit(b))
      for c in b + 1..count { sets.push(bit(a) | bit(b) | bit(c)) }
    }
  }

  sets
}

fn eliminate(evidence: Evidence) -> Echelon {
  claim is_for(result, evidence)

  Echelon(evidence.checks.map(check => check.tiles), evidence.hidden)
}
