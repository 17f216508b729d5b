part of odds

// No tile is both taken and open, and the spots add up to just the blind spots among those tiles.
spec fn is_search(threads: [Tiles], spots: BlindSpots, taken: Tiles, open: Tiles) -> Bool {
  taken & open == 0 and are_lettered(open) and spots.are_those_of(threads, taken | open)
}

// Each erasure either takes the tile or spares it.
proof fn tile_is_decided(taken: Tiles, open: Tiles, tile: Tiles) {
  require taken & open == 0, is_single(tile), is_within(tile, open)
  claim (taken | tile) | (open & ~tile) == taken | open and open & ~tile < open
  claim (taken | tile).count_ones() == taken.count_ones() + 1 by bits
  claim (open & ~tile).count_ones() == open.count_ones() - 1 by bits
  claim every flip: Tiles {
    is_within(flip, taken | (open & ~tile)) == (is_within(flip, taken | open) and flip & tile == 0)
  }
}

proof fn erasure_is_on_one_side(taken: Tiles, open: Tiles, tile: Tiles, size: Int, erased: Tiles) {
  require taken & open == 0, is_single(tile), is_within(tile, open)
  claim is_covered(taken | tile, open & ~tile, size, erased)
    == (is_covered(taken, open, size, erased) and erased & tile != 0)
  claim is_covered(taken, open & ~tile, size, erased)
    == (is_covered(taken, open, size, erased) and erased & tile == 0)
}

proof fn counts_add(
  sets: [Tiles],
  whole: fn(Tiles) -> Bool,
  left: fn(Tiles) -> Bool,
  right: fn(Tiles) -> Bool,
) {
  require every set in sets { Int(whole(set)) == Int(left(set)) + Int(right(set)) }
  claim sets.count(whole) == sets.count(left) + sets.count(right)

  if sets.size > 0 { counts_add(sets[..sets.size - 1], whole, left, right) }
}

proof fn erasures_split(taken: Tiles, open: Tiles, tile: Tiles, size: Int) {
  require taken & open == 0, is_single(tile), is_within(tile, open)
  claim erasure_count(taken, open, size)
    == erasure_count(taken | tile, open & ~tile, size) + erasure_count(taken, open & ~tile, size)

  prove every erased in all_sets() {
    Int(is_covered(taken, open, size, erased))
      == Int(is_covered(taken | tile, open & ~tile, size, erased))
        + Int(is_covered(taken, open & ~tile, size, erased))
  } by {
    erasure_is_on_one_side(taken, open, tile, size, erased)
  }
}

proof fn survivals_split(threads: [Tiles], taken: Tiles, open: Tiles, tile: Tiles) {
  require taken & open == 0, is_single(tile), is_within(tile, open)
  claim every size in 0..=max_tiles {
    survived_count(threads, taken, open, size)
      == survived_count(threads, taken | tile, open & ~tile, size)
        + survived_count(threads, taken, open & ~tile, size)
  } by {
    prove every erased in all_sets() {
      Int(is_covered(taken, open, size, erased))
        == Int(is_covered(taken | tile, open & ~tile, size, erased))
          + Int(is_covered(taken, open & ~tile, size, erased))
    } by {
      erasure_is_on_one_side(taken, open, tile, size, erased)
    }
  }
}

proof fn nothing_is_lost(threads: [Tiles], spots: BlindSpots, taken: Tiles, open: Tiles) {
  require is_search(threads, spots, taken, open), spots.reach == 0
  claim every erased: Tiles {
    if erased & ~open == taken { lost_tiles(threads, erased) == 0 }
  } by {
    prove every flip: Tiles {
      if is_blind(threads, flip) and is_within(flip, erased) { flip == 0 }
    } by {
      weakness.sums_are_in_union(spots.all(), flip)
    }

    tiles.within_tile_by_tile(lost_tiles(threads, erased), 0)
  }
}

proof fn all_are_survived(threads: [Tiles], spots: BlindSpots, taken: Tiles, open: Tiles) {
  require is_search(threads, spots, taken, open), spots.reach == 0
  claim every size in 0..=max_tiles {
    survived_count(threads, taken, open, size) == erasure_count(taken, open, size)
  }

  nothing_is_lost(threads, spots, taken, open)
}

proof fn something_is_lost(threads: [Tiles], erased: Tiles, spot: Tiles) {
  require spot != 0, is_blind(threads, spot), is_within(spot, erased)
  claim lost_tiles(threads, erased) != 0

  weakness.losses_need_nothing_else(threads, erased)
}

proof fn none_is_survived(threads: [Tiles], taken: Tiles, open: Tiles, spot: Tiles) {
  require spot != 0, is_blind(threads, spot), is_within(spot, taken)
  claim every size in 0..=max_tiles { survived_count(threads, taken, open, size) == 0 }

  prove every erased: Tiles {
    if erased & ~open == taken { lost_tiles(threads, erased) != 0 }
  } by {
    something_is_lost(threads, erased, spot)
  }
}

spec fn choose(n: Int, k: Int) -> Int {
  if 0 <= k <= n <= max_tiles { binomials[n][k] } else { 0 }
}

proof fn pascals_rule(n: Int, k: Int) {
  require 0 <= n <= max_tiles
  claim choose(n, k) == if n == 0 { Int(k == 0) } else { choose(n - 1, k - 1) + choose(n - 1, k) }
}

proof fn erasures_are_binomial(taken: Tiles, open: Tiles, size: Int) {
  require taken & open == 0, are_lettered(open)
  claim erasure_count(taken, open, size) == choose(open.count_ones(), size - taken.count_ones())
  decreases open

  pascals_rule(open.count_ones(), size - taken.count_ones())
  if open == 0 {
    count_differs_at(all_sets(), taken, erased => is_covered(taken, open, size, erased), _ => false)
  } else {
    tile = lowest(open)
    tile_is_decided(taken, open, tile)
    erasures_split(taken, open, tile, size)
    erasures_are_binomial(taken | tile, open & ~tile, size)
    erasures_are_binomial(taken, open & ~tile, size)
  }
}

proof fn sizes_are_between(taken: Tiles, open: Tiles, size: Int) {
  claim every erased: Tiles {
    if is_covered(taken, open, size, erased) {
      taken.count_ones() <= size <= (taken | open).count_ones()
    }
  }
}

proof fn reach_tells_of_losses(threads: [Tiles], spots: BlindSpots, taken: Tiles, open: Tiles) {
  require is_search(threads, spots, taken, open)
  claim if spots.reach != 0 { lost_tiles(threads, taken | open) != 0 }
  claim every erased: Tiles {
    if spots.reach == 0 and erased & ~open == taken { lost_tiles(threads, erased) == 0 }
  }

  if spots.reach == 0 { nothing_is_lost(threads, spots, taken, open) }
  if spots.first() is some(spot) { something_is_lost(threads, taken | open, spot) }
}

proof fn taking_comes_first(taken: Tiles, open: Tiles, size: Int) {
  require taken & open == 0, open != 0

  spec tile = lowest(open)
  claim every erased: Tiles {
    is_covered(taken, open, size, erased)
      == (is_covered(taken | tile, open & ~tile, size, erased)
        or is_covered(taken, open & ~tile, size, erased))
  } by {
    erasure_is_on_one_side(taken, open, tile, size, erased)
  }

  claim every taking: Tiles, sparing: Tiles {
    if is_covered(taken | tile, open & ~tile, size, taking)
        and is_covered(taken, open & ~tile, size, sparing) {
      is_within(lowest(taking ^ sparing), taking)
    }
  }
}

pub proof fn shortfalls_have_a_failure(row: Tiles, threads: [Tiles], odds: Odds) {
  require odds.are_exact(row, threads)
  claim (odds.survived == odds.total) == (odds.first_failure is none)

  counts_add(
    all_sets(),
    erased => is_covered(0, row, odds.size, erased),
    erased => is_covered(0, row, odds.size, erased) and lost_tiles(threads, erased) == 0,
    erased => is_covered(0, row, odds.size, erased) and lost_tiles(threads, erased) != 0,
  )
  count_range(
    all_sets(),
    erased => is_covered(0, row, odds.size, erased) and lost_tiles(threads, erased) != 0,
  )
  if odds.first_failure is some(first) { prove all_sets()[first] == first }
}

pub proof fn last_line_tells_all(row: Tiles, threads: [Tiles], allowance: Int, last: Odds) {
  require last.are_exact(row, threads), last.size == min(allowance, row.count_ones())
  claim every erased: Tiles {
    if is_allowed(row, allowance, erased) and lost_tiles(threads, erased) != 0 {
      last.first_failure is not none
    }
  } by {
    failures_grow(row, threads, erased, last)
  }
}

// An erasure that fails still does with one more tile, and so on up to any size that fits the row.
proof fn failures_grow(row: Tiles, threads: [Tiles], erased: Tiles, odds: Odds) {
  require odds.are_exact(row, threads), odds.size <= row.count_ones()
  require is_allowed(row, odds.size, erased), lost_tiles(threads, erased) != 0
  claim odds.first_failure is not none
  decreases odds.size - erased.count_ones()

  if erased.count_ones() < odds.size {
    larger = erased | lowest(row & ~erased)
    one_more_fits(row, erased)
    losses_grow(threads, erased, larger)
    failures_grow(row, threads, larger, odds)
  }
}

proof fn one_more_fits(row: Tiles, erased: Tiles) {
  require is_within(erased, row), erased != row

  spec larger = erased | lowest(row & ~erased)
  claim is_within(larger, row) and larger.count_ones() == erased.count_ones() + 1 by bits
}

proof fn losses_grow(threads: [Tiles], erased: Tiles, larger: Tiles) {
  require is_within(erased, larger), lost_tiles(threads, erased) != 0
  claim lost_tiles(threads, larger) != 0

  prove every spot: Tiles {
    if spot != 0 and is_blind(threads, spot) and is_within(spot, erased) {
      lost_tiles(threads, larger) != 0
    }
  } by {
    something_is_lost(threads, larger, spot)
  }
}
