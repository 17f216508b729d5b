part of echelon

proof fn spot_is_missed(sum: Tiles, pivots: Tiles, pivot: Tile, free: Tile, spot: Tiles) {
  require spot & ~pivots == bit(free)
  require sum == 0 or sum & pivots == bit(pivot) and has(spot & pivots, pivot) == has(sum, free)
  claim not is_odd(sum & spot) by bits
}

// The spots add up to every blind spot whose free tiles all come before `end`.
spec fn covers(echelon: Echelon, spots: [Tiles], end: Int) -> Bool {
  every flip: Tiles {
    if 0 <= end < 32
        and echelon.is_blind_spot(flip)
        and is_within(flip & ~echelon.pivots, bit(end) - 1) {
      is_sum_of(spots, flip)
    }
  }
}

proof fn some_tile_is_free(echelon: Echelon) {
  claim every flip: Tiles {
    if echelon.is_blind_spot(flip) and flip != 0 { not is_within(flip, echelon.pivots) }
  } by {
    // Every sum misses a blind spot, but a flip of pivots alone would be noticed by one.
    prove all_miss(echelon.sums, flip)
    spec tile = flip.trailing_zeros()

    // That would be the sum of its lowest tile.
    prove not is_odd(echelon.sums[tile].unknowns & flip)
    lone_pivots_are_noticed(echelon.sums[tile].unknowns, echelon.pivots, flip)
  }
}

proof fn lone_pivots_are_noticed(sum: Tiles, pivots: Tiles, flip: Tiles) {
  require flip != 0
  claim if is_within(flip, pivots) {
    has(pivots, flip.trailing_zeros())
      and if sum & pivots == bit(flip.trailing_zeros()) { is_odd(sum & flip) }
  } by bits
}

proof fn covers_one_more(echelon: Echelon, spots: [Tiles], free: Tile, spot: Tiles) {
  require covers(echelon, spots, free)
  require echelon.is_blind_spot(spot), spot & ~echelon.pivots == bit(free)
  claim covers(echelon, spots + [spot], free + 1)

  prove every flip: Tiles {
    if echelon.is_blind_spot(flip) and is_within(flip & ~echelon.pivots, bit(free + 1) - 1) {
      is_sum_of(spots + [spot], flip)
    }
  } by {
    weakness.blind_spots_add(echelon.threads, flip, spot)
    spec rest = if has(flip, free) { flip ^ spot } else { flip }
    prove is_within(rest & ~echelon.pivots, bit(free) - 1) by bits
    prove echelon.is_blind_spot(rest)
  }
}

proof fn lost_unless_isolated(echelon: Echelon, tile: Tile) {
  require has(echelon.unknowns, tile), echelon.sums[tile].unknowns != bit(tile)
  claim is_lost(echelon.threads, echelon.unknowns, tile)

  free = if has(echelon.pivots, tile) {
    (echelon.sums[tile].unknowns & ~echelon.pivots).trailing_zeros()
  } else {
    tile
  }

  prove is_made_from(echelon.sums[tile], echelon.threads, echelon.unknowns)
  prove is_within(echelon.sums[tile].unknowns, echelon.unknowns)
  if has(echelon.pivots, tile) {
    holds_a_free_tile(echelon.sums[tile].unknowns, echelon.unknowns, echelon.pivots, tile)
  }

  spot = echelon.blind_spot(free)
  prove has(spot, tile)
}

proof fn sums_add(a: Sum, b: Sum, threads: [Tiles], unknowns: Tiles) {
  require is_made_from(a, threads, unknowns), is_made_from(b, threads, unknowns)
  claim is_made_from(plus(a, b), threads, unknowns)

  evidence.mixes_add(threads, a.sources, b.sources)
}

proof fn still_made_from(echelon: Echelon, thread: Tiles) {
  claim every sum in echelon.sums {
    is_made_from(sum, echelon.threads + [thread], echelon.unknowns)
  }
}

spec fn is_canceled(
  before: [Sum; max_tiles],
  after: [Sum; max_tiles],
  pivot: Tile,
  sum: Sum,
) -> Bool {
  every at, other in before {
    after[at]
      == if at == pivot {
        sum
      } else if has(other.unknowns, pivot) {
        plus(other, sum)
      } else {
        other
      }
  }
}

proof fn pivots_stay_apart(
  before: [Sum; max_tiles],
  after: [Sum; max_tiles],
  pivots: Tiles,
  pivot: Tile,
  sum: Sum,
) {
  require is_canceled(before, after, pivot, sum), are_apart(before, pivots)
  require sum.unknowns & pivots == 0, has(sum.unknowns, pivot)
  claim are_apart(after, pivots | bit(pivot))

  prove every at, other in after {
    if has(pivots | bit(pivot), at) {
      other.unknowns & (pivots | bit(pivot)) == bit(at)
    } else {
      other.unknowns == 0
    }
  } by {
    one_stays_apart(before[at].unknowns, other.unknowns, sum.unknowns, pivots, pivot, at)
  }
}

proof fn sources_are_kept(
  before: [Sum; max_tiles],
  after: [Sum; max_tiles],
  pivot: Tile,
  sum: Sum,
  threads: [Tiles],
  unknowns: Tiles,
) {
  require is_canceled(before, after, pivot, sum), is_made_from(sum, threads, unknowns)
  require every other in before { is_made_from(other, threads, unknowns) }
  claim every at, other in after { is_made_from(other, threads, unknowns) } by {
    sums_add(before[at], sum, threads, unknowns)
  }
}

proof fn notices_one_more(
  before: [Sum; max_tiles],
  after: [Sum; max_tiles],
  pivot: Tile,
  sum: Sum,
) {
  require is_canceled(before, after, pivot, sum), before[pivot].unknowns == 0
  claim every flip: Tiles {
    all_miss(after, flip) == (all_miss(before, flip) and not is_odd(sum.unknowns & flip))
  } by {
    prove after[pivot] == sum
    prove every at in 0..max_tiles {
      if not is_odd(sum.unknowns & flip) {
        is_odd(after[at].unknowns & flip) == is_odd(before[at].unknowns & flip)
      }
    } by {
      parities_add(before[at].unknowns, sum.unknowns)
    }
  }
}

proof fn one_stays_apart(
  before: Tiles,
  after: Tiles,
  sum: Tiles,
  pivots: Tiles,
  pivot: Tile,
  at: Tile,
) {
  require sum & pivots == 0, has(sum, pivot)
  require if has(pivots, at) { before & pivots == bit(at) } else { before == 0 }
  require after
    == if at == pivot { sum } else if has(before, pivot) { before ^ sum } else { before }
  claim if has(pivots | bit(pivot), at) {
    after & (pivots | bit(pivot)) == bit(at)
  } else {
    after == 0
  } by bits
}

proof fn holds_a_free_tile(sum: Tiles, unknowns: Tiles, pivots: Tiles, tile: Tile) {
  require is_within(sum, unknowns), is_within(unknowns, longest_row)
  require sum & pivots == bit(tile), sum != bit(tile)
  claim (sum & ~pivots).trailing_zeros() < max_tiles
  claim has(unknowns & ~pivots & sum, (sum & ~pivots).trailing_zeros())
}

pub proof fn sums_notice_all(echelon: Echelon, flip: Tiles) {
  require is_within(flip, echelon.unknowns)
  require every pivot in 0..max_tiles {
    if has(echelon.pivots, pivot) {
      not is_odd(mixed_tiles(echelon.threads, echelon.sources(pivot)) & flip)
    }
  }

  claim is_blind(echelon.threads, flip)

  prove every pivot, sum in echelon.sums { not is_odd(sum.unknowns & flip) } by {
    prove is_made_from(sum, echelon.threads, echelon.unknowns)
    prove sum.unknowns & flip == mixed_tiles(echelon.threads, echelon.sources(pivot)) & flip
  }
}
