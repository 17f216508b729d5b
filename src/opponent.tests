import random
import ./model
import ./tiles { row_of }

// Compares the opponent's choice with every erasure that it could have made.
fn expect_best_erasure(count: TileCount, threads: Threads, allowance: TileCount) {
  erased = choose_erasure(row_of(count), threads, allowance)
  expect erased & ~row_of(count) == 0 and erased.count_ones() <= allowance

  allowed = model.small_subsets(count, allowance)
  unnoticed = model.unnoticed_flips(allowed, threads)
  most_lost = allowed.map(mask => model.lost_tiles(unnoticed, mask).count_ones()).max()
  stalls = allowed.filter(mask => model.is_stall(threads, mask))
  expect model.is_stall(threads, erased) == not stalls.is_empty()
  if most_lost != 0 {
    expect model.lost_tiles(unnoticed, erased) == erased and most_lost == erased.count_ones()
  } else {
    expect erased.count_ones() == (stalls.map(mask => mask.count_ones()).min() else allowance)
  }
}

test "no allowed erasure is worse than the opponent's" (seed: u64) {
  var rng = random.new(seed)
  count = 1 + rng.below(8)
  threads = model.random_threads(edit rng, count)
  for allowance in 1..=count { expect_best_erasure(count, threads, allowance) }
}

// Random threads nearly always lose a tile, which hides the search for stalls from the test above.
test "the smallest stall is found, whether or not it loses a tile" (seed: u64) {
  var rng = random.new(seed)
  count = 1 + rng.below(9)
  threads = model.random_threads(edit rng, count)
  stalls = model.subsets(count).filter(mask => model.is_stall(threads, mask))
  for allowance in 1..=count {
    found = smallest_stall(row_of(count), threads, allowance)
    expect found.map(mask => mask.count_ones())
      == stalls.map(mask => mask.count_ones()).filter(size => size <= allowance).min()
    if found is some(mask) { expect stalls.has(mask) }
  }
}

type Outcome = loss | stall | neither

test "no allowed erasure is worse on the long rows of the last levels and of custom rounds" {
  count = each(15, 23, 26)
  var rng = random.new(1), outcomes = Set<Outcome>()
  for checks in [8, 14, 20, 26] {
    threads = List.filled_by(checks, _ => model.random_mask(edit rng, count))
    for allowance in 1..=4 {
      expect_best_erasure(count, threads, allowance)
      outcomes.add(outcome(row_of(count), threads, allowance))
    }
  }

  expect outcomes == Set.of(Outcome.all)
}

fn outcome(row: Tiles, threads: Threads, allowance: TileCount) -> Outcome {
  if largest_loss(row, threads, allowance) is not none { return :loss }
  if smallest_stall(row, threads, allowance) is not none { :stall } else { :neither }
}

test "every way to tie three checks on four tiles" {
  for a in 0..16 {
    for b in a..16 {
      for c in b..16 {
        for allowance in 1..=4 { expect_best_erasure(4, [u32(a), u32(b), u32(c)], allowance) }
      }
    }
  }
}

test choose_erasure {
  0b1111, [0b0111], 1             => 0b1000  // No thread touches d.
  0b1111, [0b0111, 0b1110], 2     => 0b0110  // b and c are in the same checks.
  0b1111, [0b0111], 3             => 0b0111
  0b111, [0b011, 0b110, 0b111], 3 => 0b111  // This is a stall that loses nothing.
  0b111, [0b011, 0b001, 0b110], 1 => 0b100  // Nothing stalls, and c is in the fewest checks.
  0x3ff_ffff, [], 26              => 0x3ff_ffff
}
