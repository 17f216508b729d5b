// Works out what the evidence says about an erased tile. The elimination only proposes answers.
// Each one passes through `deduce` or `all_twins`, which is where the claims are proved.
import ./echelon { Echelon }
import ./evidence { Check, Checks, Evidence }
import ./tiles { Tile, Tiles, bit, has, is_odd, is_single, members }

// Adding up `checks` gives `sum`, whose only unknown is `tile`.
pub data Deduction { tile: Tile, is_lit: Bool, checks: Checks, sum: Check }

// Two boards that the evidence can't tell apart.
pub data Twins { first: Tiles, second: Tiles }

pub type Verdict = settled(Deduction) | unrecoverable(Twins)

pub spec fn follows(evidence: Evidence, deduction: Deduction) -> Bool {
  has(evidence.hidden, deduction.tile) and every board: Tiles {
    if evidence.fits(board) { has(board, deduction.tile) == deduction.is_lit }
  }
}

// The tiles that the two boards disagree about.
pub fn Twins.disputed(self) -> Tiles { @first ^ @second }

// What the chosen checks settle when they're added up, if that leaves just one unknown.
pub fn deduce(evidence: Evidence, checks: Checks) -> Deduction? {
  claim if result is some(deduction) { follows(evidence, deduction) }

  sum = evidence.combine(checks)
  unknowns = sum.tiles & evidence.hidden
  if not is_single(unknowns) { return none }

  tile = unknowns.trailing_zeros()
  prove every board: Tiles {
    is_odd(board & sum.tiles) == (has(board, tile) != is_odd(board & ~evidence.hidden & sum.tiles))
  } by {
    one_unknown(board, sum.tiles, evidence.hidden)
  }

  Deduction { tile, is_lit: sum.is_odd != is_odd(evidence.lit & sum.tiles), checks, sum }
}

// A step that settles one of the wanted tiles, or none if they're all unrecoverable. It uses as few
// checks as it can, if three are enough.
pub fn next_step(evidence: Evidence, wanted: Tiles) -> Deduction? {
  claim if result is some(deduction) {
    follows(evidence, deduction) and has(wanted, deduction.tile)
  }

  for checks in proposals(evidence) {
    if deduce(evidence, checks) is some(deduction) and has(wanted, deduction.tile) {
      return deduction
    }
  }

  none
}

pub fn judge(evidence: Evidence, tile: Tile) -> Verdict {
  require has(evidence.hidden, tile)
  claim if result is :settled(deduction) { deduction.tile == tile and follows(evidence, deduction) }
  claim if result is :unrecoverable(twins) {
    evidence.fits(twins.first)
      and evidence.fits(twins.second)
      and has(twins.first, tile) != has(twins.second, tile)
  }

  if next_step(evidence, bit(tile)) is some(deduction) { return :settled(deduction) }

  twins = all_twins(evidence).first_where(pair => has(pair.disputed(), tile))
    else panic("a tile that no checks isolate lies in a blind spot")
  :unrecoverable(twins)
}

// Pairs of boards that between them dispute every unrecoverable tile, those that differ least
// first. They all have the same first board.
pub fn all_twins(evidence: Evidence) -> List<Twins> {
  claim every twins in result { evidence.fits(twins.first) and evidence.fits(twins.second) }

  echelon = eliminate(evidence)
  first = some_board(evidence, echelon)
  var found = List<Twins>()
  for spot in echelon.blind_spots().sorted_by(spot => spot.count_ones()) {
    second = first ^ spot
    if not (evidence.fits(first) and evidence.fits(second)) { panic("a twin doesn't fit") }
    found.push(Twins { first, second })
  }

  found
}

// A board that fits, with the free tiles dark.
fn some_board(evidence: Evidence, echelon: Echelon) -> Tiles {
  var board = evidence.lit
  for pivot in members(echelon.pivots) {
    sum = evidence.combine(echelon.sources(pivot))
    if sum.is_odd != is_odd(evidence.lit & sum.tiles) { board |= bit(pivot) }
  }

  board
}

// Sets of checks that might leave one unknown, smallest first. Elimination misses no tile, but its
// sums can be longer than a person would choose, so the short ones are all tried too.
fn proposals(evidence: Evidence) -> List<Checks> {
  echelon = eliminate(evidence)
  var sets = members(echelon.pivots).filter_map(pivot => echelon.isolate(pivot))
  count = evidence.checks.size
  for a in 0..count {
    sets.push(bit(a))
    for b in a + 1..count {
      sets.push(bit(a) | bit(b))
      for c in b + 1..count { sets.push(bit(a) | bit(b) | bit(c)) }
    }
  }

  sets.sorted_by(checks => (checks.count_ones(), checks))
}

fn eliminate(evidence: Evidence) -> Echelon {
  Echelon(evidence.checks.map(check => check.tiles), evidence.hidden)
}

proof fn one_unknown(board: Tiles, tiles: Tiles, hidden: Tiles) {
  require is_single(tiles & hidden)
  claim is_odd(board & tiles)
    == (has(board, (tiles & hidden).trailing_zeros()) != is_odd(board & ~hidden & tiles)) by bits
}
