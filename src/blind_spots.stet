// Keeps track of the blind spots that are left as a search spares one tile after another.
import ./echelon { Echelon }
import ./evidence { Threads }
import ./tiles { Tiles, are_lettered, is_single, is_within, max_tiles }
import ./weakness { is_blind, is_sum_of, union_of }

// Blind spots whose sums give all the others. Their union, `reach`, is every tile that can be lost.
pub type BlindSpots {
  masks: [Tiles; max_tiles] = [0; max_tiles],
  count: Size = 0,
  pub readonly reach: Tiles = 0,
}
  claim @count <= max_tiles and @reach == union_of(@masks[..@count])

pub spec fn BlindSpots.all(self) -> [Tiles] { @masks[..@count] }

// They add up to just the blind spots that the threads have among these tiles.
pub spec fn BlindSpots.are_those_of(self, threads: [Tiles], among: Tiles) -> Bool {
  every flip: Tiles {
    is_sum_of(@all(), flip) == (is_blind(threads, flip) and is_within(flip, among))
  }
}

// The blind spots that these threads have on the row.
pub fn BlindSpots.of(row: Tiles, threads: Threads) -> BlindSpots {
  proved require are_lettered(row)
  claim result.are_those_of(threads, row)

  masks = Echelon(threads, row).blind_spots()
  prove every flip: Tiles {
    is_sum_of(masks, flip) == (is_blind(threads, flip) and is_within(flip, row))
  } by {
    weakness.sums_are_blind(threads, row, masks, flip)
  }

  var spots = BlindSpots {}
  for at, mask in masks {
    invariant spots.all() == masks[..at]

    spots.push(mask)
  }

  spots
}

inline fn BlindSpots.push(edit self, mask: Tiles) {
  proved require @count < max_tiles
  claim @all() == (old self).all() + [mask]

  @masks[@count] = mask
  @count += 1
  @reach |= mask
}

// Any blind spot would be a right answer, but the first keeps a count quick. Echelon lists them in
// the order of their last tiles, and `sparing` keeps that order.
pub fn BlindSpots.first(self) -> Tiles? {
  claim if result is some(spot) { spot != 0 and is_sum_of(@all(), spot) }
  claim if result is none { @reach == 0 }

  proof weakness.masks_are_sums(@all())
  for mask in @masks[..@count] {
    if mask != 0 { return mask }
  }

  none
}

// The blind spots that avoid a tile. The first that has it is used up to cancel it from the rest.
pub fn BlindSpots.sparing(self, tile: Tiles) -> BlindSpots {
  proved require is_single(tile)
  claim every flip: Tiles {
    is_sum_of(result.all(), flip) == (is_sum_of(@all(), flip) and flip & tile == 0)
  }

  var rest = BlindSpots {}, pivot: Tiles = 0
  for at, mask in @masks[..@count] {
    invariant rest.count <= at

    // The masks so far have the same sums as `rest` and the pivot do.
    invariant is_split(@all()[..at], rest.all(), pivot, tile)

    proof splits_one_more(@all()[..at], rest.all(), pivot, tile, mask)
    if mask & tile == 0 {
      rest.push(mask)
    } else if pivot == 0 {
      pivot = mask
    } else {
      rest.push(mask ^ pivot)
    }
  }

  rest
}

// The sums of the masks that avoid the tile are the sums of `rest`, and the others are those with
// the pivot added.
spec fn is_split(masks: [Tiles], rest: [Tiles], pivot: Tiles, tile: Tiles) -> Bool {
  (pivot == 0 or pivot & tile != 0) and every flip: Tiles {
    if flip & tile == 0 {
      is_sum_of(masks, flip) == is_sum_of(rest, flip)
    } else {
      not is_sum_of(rest, flip) and is_sum_of(masks, flip) == is_sum_of(rest, flip ^ pivot)
    }
  }
}

proof fn splits_one_more(masks: [Tiles], rest: [Tiles], pivot: Tiles, tile: Tiles, mask: Tiles) {
  require is_single(tile), is_split(masks, rest, pivot, tile)
  claim if mask & tile == 0 { is_split(masks + [mask], rest + [mask], pivot, tile) }
  claim if mask & tile != 0 and pivot == 0 { is_split(masks + [mask], rest, mask, tile) }
  claim if mask & tile != 0 and pivot != 0 {
    is_split(masks + [mask], rest + [mask ^ pivot], pivot, tile)
  }

  weakness.sums_with_one_more(masks, mask)
  weakness.sums_with_one_more(rest, mask)
  weakness.sums_with_one_more(rest, mask ^ pivot)
  prove every flip: Tiles {
    if mask & tile == 0 and flip & tile != 0 {
      is_sum_of(masks + [mask], flip) == is_sum_of(rest + [mask], flip ^ pivot)
    }
  } by {
    prove (flip ^ mask) ^ pivot == (flip ^ pivot) ^ mask
    prove is_sum_of(masks, flip ^ mask) == is_sum_of(rest, (flip ^ mask) ^ pivot)
  }

  prove every flip: Tiles {
    if mask & tile != 0 and pivot != 0 {
      is_sum_of(masks + [mask], flip)
        == is_sum_of(rest + [mask ^ pivot], if flip & tile == 0 { flip } else { flip ^ pivot })
    }
  } by {
    prove (flip ^ mask) ^ pivot == flip ^ (mask ^ pivot)
    prove (flip ^ pivot) ^ (mask ^ pivot) == flip ^ mask
    prove ((flip ^ mask) & tile == 0) == (flip & tile != 0) by bits
  }
}
