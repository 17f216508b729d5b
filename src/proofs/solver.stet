part of solver

proof fn one_unknown(board: Tiles, tiles: Tiles, hidden: Tiles) {
  require is_single(tiles & hidden)
  claim is_odd(board & tiles)
    == (has(board, (tiles & hidden).trailing_zeros()) != is_odd(board & ~hidden & tiles)) by bits
}

spec fn is_for(echelon: Echelon, evidence: Evidence) -> Bool {
  echelon.threads == evidence.threads() and echelon.unknowns == evidence.hidden
}

// These checks add up to leave one unknown, which is wanted.
spec fn settles(evidence: Evidence, checks: Checks, wanted: Tiles) -> Bool {
  is_single(unknowns_in(evidence, checks)) and is_within(unknowns_in(evidence, checks), wanted)
}

proof fn disputed_tiles_are_in_spots(evidence: Evidence, spots: [Tiles], tile: Int) {
  require 0 <= tile < 32
  require every flip: Tiles {
    if is_within(flip, evidence.hidden) and weakness.is_blind(evidence.threads(), flip) {
      weakness.is_sum_of(spots, flip)
    }
  }

  claim if evidence.disputes(tile) {
    any spot in spots { has(spot, tile) }
  }

  disputed_tiles_are_lost(evidence, tile)
  weakness.union_has(spots, tile)
  prove every flip: Tiles {
    if weakness.is_sum_of(spots, flip) { is_within(flip, weakness.union_of(spots)) }
  } by {
    weakness.sums_are_in_union(spots, flip)
  }
}

// A board that satisfies each pivot's sum differs from the real one by a blind spot.
proof fn pivots_make_it_fit(evidence: Evidence, echelon: Echelon, board: Tiles, real: Tiles) {
  require is_for(echelon, evidence),
    evidence.fits(real),
    is_within(board ^ evidence.lit, echelon.pivots)
  require every pivot in 0..max_tiles {
    if has(echelon.pivots, pivot) { has(board, pivot) == has_to_be_lit(evidence, echelon, pivot) }
  }

  claim evidence.fits(board)

  prove every pivot in 0..max_tiles {
    if has(echelon.pivots, pivot) {
      not is_odd(mixed_tiles(echelon.threads, echelon.sources(pivot)) & (real ^ board))
    }
  } by {
    spec sum = evidence.combine(echelon.sources(pivot))
    one_pivot(sum.tiles, echelon.pivots, pivot, evidence.lit, board, real)
  }

  sums_notice_all(echelon, real ^ board)
  fits_differ_blindly(evidence, real, board)
}

proof fn one_pivot(sum: Tiles, pivots: Tiles, pivot: Tile, lit: Tiles, board: Tiles, real: Tiles) {
  require sum & pivots == bit(pivot), lit & pivots == 0, is_within(board ^ lit, pivots)
  require has(board, pivot) == (is_odd(real & sum) != is_odd(lit & sum))
  claim not is_odd(sum & (real ^ board)) by bits
}

spec fn is_smallest_first(sets: [Checks]) -> Bool {
  every later in 0..sets.size {
    every earlier in 0..later { sets[earlier].count_ones() <= sets[later].count_ones() }
  }
}

proof fn single_checks_came_first(evidence: Evidence, sets: [Checks], at: Int, wanted: Tiles) {
  require 0 <= at < sets.size, is_smallest_first(sets)
  require every index in 0..evidence.checks.size { sets.has(bit(index)) }
  require every earlier in sets[..at] { not settles(evidence, earlier, wanted) }
  claim every index, check in evidence.checks {
    if sets[at].count_ones() > 1 {
      not (is_single(check.tiles & evidence.hidden)
        and is_within(check.tiles & evidence.hidden, wanted))
    }
  } by {
    one_check(evidence.threads(), index)
    prove bit(index).count_ones() == 1
    prove not settles(evidence, bit(index), wanted)
  }
}

proof fn the_others_are_visible(tiles: Tiles, row: Tiles, hidden: Tiles, lit: Tiles) {
  require is_single(tiles & hidden), is_within(tiles, row), lit & hidden == 0
  claim tiles & ~bit((tiles & hidden).trailing_zeros()) == tiles & ~hidden by bits
  claim is_within(tiles & ~hidden, row & ~hidden) and lit & (tiles & ~hidden) == lit & tiles by bits
}
