// What it means for threads to have a weakness. These are the terms that claims are written in, and
// none of them runs.
import ./tiles { Tiles, bit, has, is_odd, is_single, is_within }

// Flipping all of these tiles changes no check.
pub spec fn is_blind(threads: [Tiles], flip: Tiles) -> Bool {
  every thread in threads { not is_odd(thread & flip) }
}

// Once these tiles are erased, no checks can tell which light this one had.
pub spec fn is_lost(threads: [Tiles], erased: Tiles, tile: Int) -> Bool {
  0 <= tile < 32 and any flip: Tiles {
    is_blind(threads, flip) and is_within(flip, erased) and has(flip, tile)
  }
}

// The tiles that an erasure takes for good.
pub spec fn lost_tiles(threads: [Tiles], erased: Tiles) -> Tiles {
  opaque

  claim every tile in 0..32 { has(result, tile) == is_lost(threads, erased, tile) }

  lost_before(threads, erased, 32)
}

spec fn lost_before(threads: [Tiles], erased: Tiles, end: Int) -> Tiles {
  claim if end <= 32 {
    every tile in 0..32 {
      has(result, tile) == (tile < end and is_lost(threads, erased, tile))
    }
  }

  if not (0 < end <= 32) { return 0 }
  lost_before(threads, erased, end - 1)
    | if is_lost(threads, erased, end - 1) { bit(end - 1) } else { 0 }
}

// No check has just one unknown. That's a stall, unless there are no unknowns at all.
pub spec fn is_stall_or_empty(threads: [Tiles], unknowns: Tiles) -> Bool {
  every thread in threads { not is_single(thread & unknowns) }
}

pub spec fn is_stall(threads: [Tiles], erased: Tiles) -> Bool {
  erased != 0 and is_stall_or_empty(threads, erased)
}

pub spec fn is_allowed(row: Tiles, allowance: Int, erased: Tiles) -> Bool {
  is_within(erased, row) and erased.count_ones() <= allowance
}

// No erasure that's allowed takes more tiles for good, and if this takes any it erases no others.
// If any that's allowed is a stall then so is this, and unless it takes tiles, none is smaller.
pub spec fn is_worst(row: Tiles, threads: [Tiles], allowance: Int, erased: Tiles) -> Bool {
  lost = lost_tiles(threads, erased)
  is_allowed(row, allowance, erased) and (lost == 0 or lost == erased) and every other: Tiles {
    if is_allowed(row, allowance, other) {
      lost_tiles(threads, other).count_ones() <= lost.count_ones()
        and if is_stall(threads, other) {
          is_stall(threads, erased) and (lost != 0 or erased.count_ones() <= other.count_ones())
        }
    }
  }
}

// Whether some of the masks add up to this one. Taking none of them gives 0.
pub spec fn is_sum_of(masks: [Tiles], sum: Tiles) -> Bool {
  last = masks.last() else return sum == 0
  rest = masks[..masks.size - 1]
  is_sum_of(rest, sum) or is_sum_of(rest, sum ^ last)
}

// The tiles that are in any of the masks.
pub spec fn union_of(masks: [Tiles]) -> Tiles {
  last = masks.last() else return 0
  union_of(masks[..masks.size - 1]) | last
}

pub proof fn blind_spots_add(threads: [Tiles], a: Tiles, b: Tiles) {
  require is_blind(threads, a), is_blind(threads, b)
  claim is_blind(threads, a ^ b)
}

pub proof fn sums_are_blind(threads: [Tiles], row: Tiles, masks: [Tiles], sum: Tiles) {
  require every mask in masks { is_blind(threads, mask) and is_within(mask, row) }
  claim if is_sum_of(masks, sum) { is_blind(threads, sum) and is_within(sum, row) }

  if masks.last() is some(last) {
    sums_are_blind(threads, row, masks[..masks.size - 1], sum)
    sums_are_blind(threads, row, masks[..masks.size - 1], sum ^ last)
  }
}

pub proof fn sums_are_in_union(masks: [Tiles], sum: Tiles) {
  claim if is_sum_of(masks, sum) { is_within(sum, union_of(masks)) }

  if masks.last() is some(last) {
    sums_are_in_union(masks[..masks.size - 1], sum)
    sums_are_in_union(masks[..masks.size - 1], sum ^ last)
  }
}

pub proof fn masks_are_sums(masks: [Tiles]) {
  claim is_sum_of(masks, 0)
  claim every mask in masks { is_sum_of(masks, mask) }

  if masks.size > 0 { masks_are_sums(masks[..masks.size - 1]) }
}

pub proof fn union_has(masks: [Tiles], tile: Int) {
  require 0 <= tile < 32
  claim has(union_of(masks), tile) == any mask in masks { has(mask, tile) }

  if masks.size > 0 { union_has(masks[..masks.size - 1], tile) }
}

pub proof fn only_erased_tiles_are_lost(threads: [Tiles], erased: Tiles) {
  claim is_within(lost_tiles(threads, erased), erased)

  tiles.within_tile_by_tile(lost_tiles(threads, erased), erased)
}

// Erasing just the tiles that would be lost loses them all.
pub proof fn losses_need_nothing_else(threads: [Tiles], erased: Tiles) {
  claim every flip: Tiles {
    if is_blind(threads, flip) and is_within(flip, erased) {
      is_within(flip, lost_tiles(threads, erased))
    }
  }
}

pub proof fn sums_with_one_more(masks: [Tiles], mask: Tiles) {
  claim every sum: Tiles {
    is_sum_of(masks + [mask], sum) == (is_sum_of(masks, sum) or is_sum_of(masks, sum ^ mask))
  }
}

pub proof fn losses_are_stalls(threads: [Tiles], erased: Tiles) {
  claim if lost_tiles(threads, erased) == erased { is_stall_or_empty(threads, erased) }

  prove every thread in threads {
    if lost_tiles(threads, erased) == erased { not is_single(thread & erased) }
  } by {
    if is_single(thread & erased) { lone_unknowns_are_not_lost(threads, erased, thread) }
  }
}

proof fn lone_unknowns_are_not_lost(threads: [Tiles], erased: Tiles, thread: Tiles) {
  require threads.has(thread), is_single(thread & erased)
  claim has(erased, (thread & erased).trailing_zeros())
  claim not is_lost(threads, erased, (thread & erased).trailing_zeros())
}

pub proof fn union_is_within(masks: [Tiles], whole: Tiles) {
  claim if every mask in masks { is_within(mask, whole) } { is_within(union_of(masks), whole) }
}
