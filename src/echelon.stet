// Gauss-Jordan elimination on bit masks, where adding two checks is an exclusive or. It looks only
// at which unknown tiles each check holds, so its answers are the same however the tiles are lit.
import ./evidence { Checks, Threads, are_among, mixed_tiles, one_check }
import ./tiles { Tile, Tiles, bit, has, is_odd, is_within, longest_row, max_tiles, parities_add }
import ./weakness { is_blind, is_lost, is_sum_of }

part proofs/echelon

// A sum of the checks in `sources`, and the unknown tiles that are left in it.
data Sum { unknowns: Tiles, sources: Checks }

// Each pivot is a tile with a sum of its own, which holds that tile and no other pivot. The other
// unknown tiles are free.
pub type Echelon {
  pub readonly threads: ProofOnly<List<Tiles>> = proof_only([]),
  pub readonly unknowns: Tiles,
  pub readonly pivots: Tiles = 0,
  sums: [Sum; max_tiles] = [Sum { unknowns: 0, sources: 0 }; max_tiles],
}
  claim is_within(@unknowns, longest_row) and is_within(@pivots, @unknowns)
  claim are_apart(@sums, @pivots)
  claim every sum in @sums { is_made_from(sum, @threads, @unknowns) }

  // The sums notice a flip just when the threads do.
  claim every flip: Tiles {
    if is_within(flip, @unknowns) { all_miss(@sums, flip) == is_blind(@threads, flip) }
  }

spec fn are_apart(sums: [Sum; max_tiles], pivots: Tiles) -> Bool {
  every tile, sum in sums {
    if has(pivots, tile) { sum.unknowns & pivots == bit(tile) } else { sum.unknowns == 0 }
  }
}

spec fn is_made_from(sum: Sum, threads: [Tiles], unknowns: Tiles) -> Bool {
  are_among(sum.sources, threads.size)
    and sum.unknowns == mixed_tiles(threads, sum.sources) & unknowns
}

spec fn all_miss(sums: [Sum], flip: Tiles) -> Bool {
  every sum in sums { not is_odd(sum.unknowns & flip) }
}

pub fn Echelon.new(threads: Threads, unknowns: Tiles) -> Echelon {
  proved require is_within(unknowns, longest_row)
  claim result.threads == threads and result.unknowns == unknowns

  var echelon = Echelon { unknowns }
  for index, thread in threads { echelon.add(index, thread) }

  echelon
}

// The checks that add up to the pivot's sum.
pub fn Echelon.sources(self, pivot: Tile) -> Checks {
  claim if has(@pivots, pivot) { mixed_tiles(@threads, result) & @pivots == bit(pivot) }

  @sums[pivot].sources
}

// Checks that add up to leave this tile as their only unknown, if there are any.
pub fn Echelon.isolate(self, tile: Tile) -> Checks? {
  claim if result is some(checks) {
    are_among(checks, @threads.size) and mixed_tiles(@threads, checks) & @unknowns == bit(tile)
  }

  claim if result is none and has(@unknowns, tile) { is_lost(@threads, @unknowns, tile) } by {
    lost_unless_isolated(self, tile)
  }

  if @sums[tile].unknowns == bit(tile) { @sums[tile].sources } else { none }
}

// A blind spot is a set of unknown tiles that can all be flipped without changing any check. This
// returns one for each free tile. None has a smaller one inside it, and all others are sums of
// them.
pub fn Echelon.blind_spots(self) -> List<Tiles> {
  claim result.size <= max_tiles
  claim every spot in result { spot != 0 and @is_blind_spot(spot) }
  claim every flip: Tiles {
    if @is_blind_spot(flip) { is_sum_of(result, flip) }
  }

  var spots = List<Tiles>()
  proof some_tile_is_free(self)
  for tile in 0..max_tiles {
    invariant covers(self, spots, tile)

    if has(@unknowns & ~@pivots, tile) {
      spot = @blind_spot(tile)
      proof covers_one_more(self, spots, tile, spot)
      spots.push(spot)
    }
  }

  spots
}

pub spec fn Echelon.is_blind_spot(self, flip: Tiles) -> Bool {
  is_within(flip, @unknowns) and is_blind(@threads, flip)
}

// A free tile, and the pivots that have to be flipped along with it.
fn Echelon.blind_spot(self, free: Tile) -> Tiles {
  proved require has(@unknowns & ~@pivots, free)
  claim @is_blind_spot(result) and result & ~@pivots == bit(free)
  claim every pivot, sum in @sums {
    if has(sum.unknowns, free) { has(result, pivot) }
  }

  var spot = bit(free)
  for pivot, sum in @sums {
    invariant spot & ~@pivots == bit(free)
    invariant every at in 0..max_tiles {
      has(spot & @pivots, at) == (at < pivot and has(@sums[at].unknowns, free))
    }

    if has(sum.unknowns, free) { spot |= bit(pivot) }
  }

  prove every pivot, sum in @sums { not is_odd(sum.unknowns & spot) } by {
    spot_is_missed(sum.unknowns, @pivots, pivot, free, spot)
  }

  spot
}

fn Echelon.add(edit self, index: Int, thread: Tiles) {
  proved require index == @threads.size and index < max_tiles
  claim @threads == old @threads + [thread] and @unknowns == old @unknowns

  proof still_made_from(self, thread)
  sum = @without_pivots(index, thread)
  @threads = proof_only(@threads + [thread])
  if sum.unknowns == 0 { return }

  pivot = sum.unknowns.trailing_zeros()
  spec before = @sums
  cancel(edit @sums, pivot, sum)
  proof pivots_stay_apart(before, @sums, @pivots, pivot, sum)
  proof sources_are_kept(before, @sums, pivot, sum, @threads, @unknowns)
  proof notices_one_more(before, @sums, pivot, sum)
  @pivots |= bit(pivot)
}

// The next check, with sums added to it until it holds no pivot.
fn Echelon.without_pivots(self, index: Int, thread: Tiles) -> Sum {
  proved require index == @threads.size and index < max_tiles
  claim result.unknowns & @pivots == 0
  claim is_made_from(result, @threads + [thread], @unknowns)
  claim every flip: Tiles {
    if is_within(flip, @unknowns) and all_miss(@sums, flip) {
      is_odd(result.unknowns & flip) == is_odd(thread & flip)
    }
  }

  spec threads = @threads + [thread]
  proof still_made_from(self, thread)
  proof one_check(threads, index)

  var sum = Sum { unknowns: thread & @unknowns, sources: bit(index) }
  for pivot, other in @sums {
    invariant is_made_from(sum, threads, @unknowns)
    invariant sum.unknowns & @pivots & (bit(pivot) - 1) == 0

    // Adding a sum that misses a flip doesn't change whether this one notices it.
    invariant every flip: Tiles {
      if is_within(flip, @unknowns) and all_miss(@sums, flip) {
        is_odd(sum.unknowns & flip) == is_odd(thread & flip)
      }
    }

    if has(sum.unknowns, pivot) {
      proof sums_add(sum, other, threads, @unknowns)
      proof parities_add(sum.unknowns, other.unknowns)
      sum = plus(sum, other)
    }
  }

  sum
}

// Gives a new pivot its sum, and uses that to cancel it from the others.
fn cancel(edit sums: [Sum; max_tiles], pivot: Tile, sum: Sum) {
  claim is_canceled(old sums, sums, pivot, sum)

  for edit other in sums {
    if has(other.unknowns, pivot) { other = plus(other, sum) }
  }

  sums[pivot] = sum
}

fn plus(a: Sum, b: Sum) -> Sum {
  Sum { unknowns: a.unknowns ^ b.unknowns, sources: a.sources ^ b.sources }
}
