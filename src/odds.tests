import random
import ./model
import ./tiles { row_of }

// Compares the odds with what comes of trying every erasure that's allowed.
fn expect_exact_odds(count: TileCount, threads: Threads, allowance: TileCount) {
  allowed = model.small_subsets(count, allowance)
  unnoticed = model.unnoticed_flips(allowed, threads)
  expected = List.filled_by(min(count, allowance), index => {
    erasures = allowed.filter(mask => mask.count_ones() == index + 1)
    failures = erasures.filter(mask => model.lost_tiles(unnoticed, mask) != 0)
    Odds {
      size: index + 1,
      survived: erasures.size - failures.size,
      total: erasures.size,
      first_failure: failures.min_by(mask => model.spelled(mask)),
    }
  })

  expect by_size(row_of(count), threads, allowance) == expected
}

test "the odds are those of trying every erasure" (seed: u64) {
  var rng = random.new(seed)
  count = 1 + rng.below(10)
  threads = model.random_threads(edit rng, count)
  for allowance in [1 + rng.below(count), 26] { expect_exact_odds(count, threads, allowance) }
}

test "the odds are exact on long rows" {
  count = each(15, 23, 26)
  var rng = random.new(1)
  for checks in [7, 11, 14, 26] {
    expect_exact_odds(count, List.filled_by(checks, _ => model.random_mask(edit rng, count)), 4)
  }
}

test "the odds of every way to tie three checks on four tiles" {
  for a in 0..16 {
    for b in a..16 {
      for c in b..16 {
        for allowance in 1..=5 { expect_exact_odds(4, [u32(a), u32(b), u32(c)], allowance) }
      }
    }
  }
}

test "on the longest row, no checks survive nothing, and a check for each tile survives all" {
  bare = by_size(row_of(26), [], 26)
  expect bare.all(odds => odds.survived == 0) and bare.sum(odds => odds.total) == (1 << 26) - 1
  copied = by_size(row_of(26), List.filled_by(26, tile => u32(1) << tile), 26)
  expect copied.all(odds => odds.survived == odds.total) and copied[12].total == 10_400_600
}

test "the first failure is first in the dictionary, though a later one ends sooner" {
  // The failures of two tiles are ad and bc.
  expect by_size(0b1111, [0b1001, 0b0110], 3).map(odds => odds.first_failure)
    == [none, 0b1001, 0b0111]
}
