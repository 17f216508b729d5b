// What it means for threads to have a weakness. These are the terms that claims are written in, and
// none of them runs.
import ./tiles { Tiles, has, is_odd, is_within }

// Flipping all of these tiles changes no check.
pub spec fn is_blind(threads: [Tiles], flip: Tiles) -> Bool {
  every thread in threads { not is_odd(thread & flip) }
}

// Once these tiles are erased, no checks can tell which light this one had.
pub spec fn is_lost(threads: [Tiles], erased: Tiles, tile: Int) -> Bool {
  0 <= tile < 32 and any flip: Tiles {
    is_blind(threads, flip) and is_within(flip, erased) and has(flip, tile)
  }
}

// Whether some of the masks add up to this one. Taking none of them gives 0.
pub spec fn is_sum_of(masks: [Tiles], sum: Tiles) -> Bool {
  last = masks.last() else return sum == 0
  rest = masks[..masks.size - 1]
  is_sum_of(rest, sum) or is_sum_of(rest, sum ^ last)
}

pub proof fn blind_spots_add(threads: [Tiles], a: Tiles, b: Tiles) {
  require is_blind(threads, a), is_blind(threads, b)
  claim is_blind(threads, a ^ b)
}
