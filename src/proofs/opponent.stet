part of opponent

// Each of these tiles is in a sum of the masks that holds no tile but these.
spec fn can_lose(masks: [Tiles], loss: Tiles) -> Bool {
  every tile in 0..32 {
    if has(loss, tile) {
      any flip: Tiles {
        is_sum_of(masks, flip) and is_within(flip, loss) and has(flip, tile)
      }
    }
  }
}

proof fn losses_are_real(threads: [Tiles], row: Tiles, spots: BlindSpots, loss: Tiles) {
  require spots.are_those_of(threads, row), can_lose(spots.all(), loss)
  claim is_within(loss, row) and lost_tiles(threads, loss) == loss

  tiles.within_tile_by_tile(loss, row)
  tiles.within_tile_by_tile(loss, lost_tiles(threads, loss))
  weakness.only_erased_tiles_are_lost(threads, loss)
}

proof fn losses_are_searched(threads: [Tiles], row: Tiles, spots: BlindSpots, erased: Tiles) {
  require spots.are_those_of(threads, row), is_within(erased, row)
  claim can_lose(spots.all(), lost_tiles(threads, erased))
    and is_within(lost_tiles(threads, erased), erased)

  weakness.only_erased_tiles_are_lost(threads, erased)
  weakness.losses_need_nothing_else(threads, erased)
}

proof fn reach_is_the_largest_loss(masks: [Tiles], taken: Tiles) {
  claim can_lose(masks, union_of(masks))
  claim every loss: Tiles {
    if can_lose(masks, loss) {
      is_within(loss, union_of(masks))
        and loss.count_ones() <= union_of(masks).count_ones()
        and if is_within(taken, loss) { taken.count_ones() <= loss.count_ones() }
    }
  }

  weakness.masks_are_sums(masks)
  prove every flip: Tiles {
    if is_sum_of(masks, flip) { is_within(flip, union_of(masks)) }
  } by {
    weakness.sums_are_in_union(masks, flip)
  }

  prove every tile in 0..32 {
    if has(union_of(masks), tile) {
      any mask in masks { has(mask, tile) }
    }
  } by {
    weakness.union_has(masks, tile)
  }
}

proof fn losses_that_spare(masks: [Tiles], rest: [Tiles], tile: Tiles) {
  require every flip: Tiles {
    is_sum_of(rest, flip) == (is_sum_of(masks, flip) and flip & tile == 0)
  }

  claim every loss: Tiles {
    if can_lose(rest, loss) { can_lose(masks, loss) }
  }

  claim every loss: Tiles {
    if can_lose(masks, loss) and loss & tile == 0 { can_lose(rest, loss) }
  }

  claim is_within(union_of(rest), union_of(masks) & ~tile)

  weakness.masks_are_sums(rest)
  prove every mask in rest { is_within(mask, union_of(masks) & ~tile) } by {
    weakness.sums_are_in_union(masks, mask)
  }

  weakness.union_is_within(rest, union_of(masks) & ~tile)
}

proof fn one_less_to_decide(reach: Tiles, rest: Tiles, taken: Tiles, tile: Tiles) {
  require tile != 0, is_within(tile, reach & ~taken), is_within(rest, reach & ~tile)
  claim (rest & ~taken).count_ones() < (reach & ~taken).count_ones()
  claim (reach & ~(taken | tile)).count_ones() < (reach & ~taken).count_ones()

  tiles.parts_are_smaller(reach & ~(taken | tile), reach & ~taken)
}

proof fn lone_unknowns_are_in_no_stall(thread: Tiles, unknowns: Tiles) {
  claim every stall: Tiles {
    if is_single(thread & unknowns)
        and is_within(stall, unknowns)
        and not is_single(thread & stall) {
      stall & thread & unknowns == 0
    }
  } by bits
}
