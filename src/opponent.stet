// Chooses the tiles to erase. It sees the threads but not the lights, which wouldn't help it.
//
// Both searches start with everything that's in `reach`, and decide on one tile at a time: it's
// either `taken` or spared. Sparing a tile lets the player recover others, which drop out of reach
// too, so a search visits few of the 2^26 masks.
import ./evidence { Threads }
import ./tiles {
  TileCount, Tiles, are_lettered, bit, has, is_single, is_within, lowest, max_tiles, members,
}
import ./weakness {
  is_allowed, is_stall, is_stall_or_empty, is_sum_of, is_worst, lost_tiles, union_of,
}
import ./blind_spots { BlindSpots }

part proofs/opponent

pub fn choose_erasure(row: Tiles, threads: Threads, allowance: TileCount) -> Tiles {
  proved require are_lettered(row)
  claim result.count_ones() <= allowance
  claim is_within(result, row) and (result == 0) == (row == 0)
  claim is_worst(row, threads, allowance, result)
  claim terminates

  largest_loss(row, threads, allowance)
    else smallest_stall(row, threads, allowance)
    else awkward_repair(row, threads, allowance)
}

// The most tiles that can be erased so that none of them can be recovered.
pub fn largest_loss(row: Tiles, threads: Threads, allowance: TileCount) -> Tiles? {
  proved require are_lettered(row)
  claim if result is some(erased) {
    erased != 0 and is_allowed(row, allowance, erased) and lost_tiles(threads, erased) == erased
  }

  claim if result is some(erased) { is_stall(threads, erased) } by {
    weakness.losses_are_stalls(threads, result else 0)
  }

  claim every other: Tiles {
    if is_allowed(row, allowance, other) {
      lost_tiles(threads, other).count_ones() <= (result else 0).count_ones()
    }
  }

  spots = BlindSpots.of(row, threads)
  var best: Tiles = 0
  search_losses(spots, 0, allowance, edit best)

  proof losses_are_real(threads, row, spots, best)
  prove every other: Tiles {
    if is_allowed(row, allowance, other) {
      lost_tiles(threads, other).count_ones() <= best.count_ones()
    }
  } by {
    losses_are_searched(threads, row, spots, other)
    tiles.parts_are_smaller(lost_tiles(threads, other), other)
  }

  if best == 0 { none } else { best }
}

fn search_losses(spots: BlindSpots, taken: Tiles, allowance: TileCount, edit best: Tiles) {
  claim best == old best or best.count_ones() <= allowance and can_lose(spots.all(), best)
  claim best.count_ones() >= (old best).count_ones()
  claim every loss: Tiles {
    if can_lose(spots.all(), loss) and is_within(taken, loss) and loss.count_ones() <= allowance {
      loss.count_ones() <= best.count_ones()
    }
  }

  decreases (spots.reach & ~taken).count_ones()

  proof reach_is_the_largest_loss(spots.all(), taken)
  size = spots.reach.count_ones()
  if taken & ~spots.reach != 0 or taken.count_ones() > allowance { return }
  if min(size, allowance) <= best.count_ones() { return }
  if size <= allowance {
    best = spots.reach
    return
  }

  tile = lowest(spots.reach & ~taken)
  proof one_less_to_decide(spots.reach, 0, taken, tile)

  // Each loss either takes this tile or spares it.
  prove every loss: Tiles {
    if is_within(taken, loss) { is_within(taken | tile, loss) or loss & tile == 0 }
  } by bits

  search_losses(spots, taken | tile, allowance, edit best)
  rest = spots.sparing(tile)
  proof losses_that_spare(spots.all(), rest.all(), tile)
  proof one_less_to_decide(spots.reach, rest.reach, taken, tile)
  search_losses(rest, taken, allowance, edit best)
}

// The fewest tiles that can be erased so that no check has just one unknown.
fn smallest_stall(row: Tiles, threads: Threads, allowance: TileCount) -> Tiles? {
  claim if result is some(erased) {
    is_allowed(row, allowance, erased) and is_stall(threads, erased)
  }

  claim every other: Tiles {
    if is_allowed(row, allowance, other) and is_stall(threads, other) {
      result is some(erased) and erased.count_ones() <= other.count_ones()
    }
  }

  var best: Tiles = 0
  search_stalls(threads, stalled_part(threads, row), 0, allowance, edit best)
  if best == 0 { none } else { best }
}

// `reach` is itself a stall, or empty.
fn search_stalls(
  threads: [Tiles],
  reach: Tiles,
  taken: Tiles,
  allowance: TileCount,
  edit best: Tiles,
) {
  proved require is_stall_or_empty(threads, reach)
  claim best == old best or is_allowed(reach, allowance, best) and is_stall(threads, best)
  claim if old best != 0 { best.count_ones() <= (old best).count_ones() }
  claim every stall: Tiles {
    if is_allowed(reach, allowance, stall)
        and is_stall(threads, stall)
        and is_within(taken, stall) {
      best != 0 and best.count_ones() <= stall.count_ones()
    }
  }

  decreases (reach & ~taken).count_ones()

  prove every stall: Tiles {
    if is_within(taken, stall) { taken == stall or taken.count_ones() < stall.count_ones() }
  } by {
    tiles.parts_are_smaller(taken, stall)
  }

  limit = if best == 0 { allowance } else { min(allowance, best.count_ones() - 1) }
  if reach == 0 or taken & ~reach != 0 or taken.count_ones() > limit { return }

  choices = (if taken == 0 { reach } else { fewest_blockers(threads, reach, taken) }) else {
    best = taken
    return
  }

  if taken.count_ones() == limit { return }
  tile = lowest(choices)
  rest = stalled_part(threads, reach & ~tile)
  proof one_less_to_decide(reach, rest, taken, tile)
  prove every stall: Tiles {
    if is_within(stall, reach) and is_within(taken, stall) and is_stall_or_empty(threads, stall) {
      is_within(taken | tile, stall) or is_within(stall, rest)
    }
  } by {
    prove is_within(taken | tile, stall) or is_within(stall, reach & ~tile) by bits
  }

  search_stalls(threads, reach, taken | tile, allowance, edit best)
  search_stalls(threads, rest, taken, allowance, edit best)
}

// A check that holds one taken tile has to be blocked with a second. This returns the tiles that
// could block the check with the fewest such choices, or none if no check needs blocking.
fn fewest_blockers(threads: [Tiles], reach: Tiles, taken: Tiles) -> Tiles? {
  proved require is_stall_or_empty(threads, reach) and is_within(taken, reach)
  claim (result is none) == is_stall_or_empty(threads, taken)
  claim if result is some(choices) { choices != 0 and is_within(choices, reach & ~taken) }

  var fewest: Tiles? = none
  for thread in threads {
    if not is_single(thread & taken) { continue }
    choices = thread & reach & ~taken
    if fewest is some(other) and other.count_ones() <= choices.count_ones() { continue }
    fewest = choices
  }

  fewest
}

// What's still unknown once single checks have restored all that they can.
fn stalled_part(threads: [Tiles], erased: Tiles) -> Tiles {
  claim is_stall_or_empty(threads, result) and is_within(result, erased)
  claim every stall: Tiles {
    if is_stall_or_empty(threads, stall) and is_within(stall, erased) { is_within(stall, result) }
  }

  var unknowns = erased
  loop {
    // No stall loses a tile to this, which is why the search may forget what's restored here.
    invariant every stall: Tiles {
      if is_stall_or_empty(threads, stall) and is_within(stall, erased) {
        is_within(stall, unknowns)
      }
    }

    decreases unknowns.count_ones()

    ready = ready_tiles(threads, unknowns)
    if ready == 0 { return unknowns }
    unknowns &= ~ready
  }
}

// The tiles that are the only unknown of some check.
inline fn ready_tiles(threads: [Tiles], unknowns: Tiles) -> Tiles {
  claim is_within(result, unknowns) and (result == 0) == is_stall_or_empty(threads, unknowns)
  claim every stall: Tiles {
    if is_stall_or_empty(threads, stall) and is_within(stall, unknowns) { stall & result == 0 }
  }

  var ready: Tiles = 0
  for at, thread in threads {
    invariant is_within(ready, unknowns)
      and (ready == 0) == is_stall_or_empty(threads[..at], unknowns)
    invariant every stall: Tiles {
      if is_stall_or_empty(threads, stall) and is_within(stall, unknowns) { stall & ready == 0 }
    }

    proof lone_unknowns_are_in_no_stall(thread, unknowns)
    ready |= if is_single(thread & unknowns) { thread & unknowns } else { 0 }
  }

  ready
}

// When the player can't be stalled, it makes them work. It adds one tile at a time, choosing the
// one that leaves the fewest tiles, and then checks, to start from. That can miss a harder erasure.
fn awkward_repair(row: Tiles, threads: Threads, allowance: TileCount) -> Tiles {
  claim is_allowed(row, allowance, result) and (result == 0) == (row == 0)

  var erased: Tiles = 0
  for count in 0..allowance {
    invariant erased.count_ones() == count and is_within(erased, row)

    tile = members(row & ~erased).min_by(tile => openings(threads, erased | bit(tile))) else break
    erased |= bit(tile)
  }

  erased
}

fn openings(threads: [Tiles], erased: Tiles) -> (Int, Int) {
  (ready_tiles(threads, erased).count_ones(), threads.count(thread => is_single(thread & erased)))
}
