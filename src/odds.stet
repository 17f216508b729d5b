// Counts the erasures that some threads survive, which are those that hold no blind spot.
//
// Each search decides on one tile at a time, as the opponent's do. Each call covers the erasures
// that have every `taken` tile and any of the `open` ones, and `spots` has the blind spots among
// those.
import ./blind_spots { BlindSpots }
import ./evidence { Threads }
import ./tiles { TileCount, Tiles, are_lettered, is_single, is_within, lowest, max_tiles }
import ./weakness { is_allowed, is_blind, is_sum_of, lost_tiles }

part proofs/odds

// How the threads fare against all the erasures of one size.
pub data Odds { size: TileCount, survived: Int, total: Int, first_failure: Tiles? }

// A number for each size of erasure, from 0 tiles up.
type Counts = [Int; max_tiles + 1]

// Every mask, once each.
spec fn all_sets() -> [Tiles] {
  opaque

  claim result.size == 1 << 32 and every at, set in result { set == at }

  range_list(0, 1 << 32).map(number => u32.wrap(number))
}

// The erasure has this size, every taken tile, and otherwise only open ones.
spec fn is_covered(taken: Tiles, open: Tiles, size: Int, erased: Tiles) -> Bool {
  erased & ~open == taken and erased.count_ones() == size
}

spec fn erasure_count(taken: Tiles, open: Tiles, size: Int) -> Int {
  opaque

  claim 0 <= result <= 1 << 32

  all_sets().count(erased => is_covered(taken, open, size, erased))
}

spec fn survived_count(threads: [Tiles], taken: Tiles, open: Tiles, size: Int) -> Int {
  opaque

  claim 0 <= result <= 1 << 32

  all_sets()
    .count(erased => is_covered(taken, open, size, erased) and lost_tiles(threads, erased) == 0)
}

// The answer is the first erasure that fails, or none if none does. Of two with the same size, the
// first in the dictionary has the lowest tile that they don't share.
spec fn is_first_failure(
  threads: [Tiles],
  taken: Tiles,
  open: Tiles,
  size: Int,
  answer: Tiles?,
) -> Bool {
  (if answer is some(first) {
    is_covered(taken, open, size, first) and lost_tiles(threads, first) != 0
  })
    and every other: Tiles {
      if is_covered(taken, open, size, other) and lost_tiles(threads, other) != 0 {
        answer is some(first) and is_within(lowest(first ^ other), first)
      }
    }
}

pub spec fn Odds.are_exact(self, row: Tiles, threads: [Tiles]) -> Bool {
  @survived == survived_count(threads, 0, row, @size)
    and @total == erasure_count(0, row, @size)
    and is_first_failure(threads, 0, row, @size, @first_failure)
}

// The odds for each size from 1 up to the allowance, or the row's length if that's less.
pub fn by_size(row: Tiles, threads: Threads, allowance: TileCount) -> List<Odds> {
  proved require are_lettered(row)
  claim result.size == min(allowance, row.count_ones())
  claim every index, odds in result { odds.size == index + 1 and odds.are_exact(row, threads) }

  spots = BlindSpots.of(row, threads)
  var survived: Counts = [0; max_tiles + 1]
  count_survived(proof_only(threads), spots, 0, row, allowance, edit survived)

  var all = List<Odds>()
  for size in 1..min(allowance, row.count_ones()) + 1 {
    invariant all.size == size - 1

    // Each smaller size has its line, in order.
    invariant every index, odds in all { odds.size == index + 1 and odds.are_exact(row, threads) }

    proof erasures_are_binomial(0, row, size)
    all.push(Odds {
      size,
      survived: survived[size],
      total: binomials[row.count_ones()][size],
      first_failure: first_failure(proof_only(threads), spots, 0, row, size),
    })
  }

  all
}

// Adds to the count for each size that's allowed.
fn count_survived(
  threads: ProofOnly<List<Tiles>>,
  spots: BlindSpots,
  taken: Tiles,
  open: Tiles,
  allowance: TileCount,
  edit counts: Counts,
) {
  proved require is_search(threads, spots, taken, open)
  proved require every size in 0..=allowance {
    counts[size] + survived_count(threads, taken, open, size) <= 1 << 32
  }

  claim every size in 0..=allowance {
    counts[size] == (old counts)[size] + survived_count(threads, taken, open, size)
  }

  decreases open

  if taken.count_ones() > allowance { return }
  spot = spots.first() else {
    proof all_are_survived(threads, spots, taken, open)
    return count_all(taken, open, allowance, edit counts)
  }

  if spot & open == 0 {
    proof none_is_survived(threads, taken, open, spot)
    return
  }

  // A tile that's in no blind spot stays open, since deciding on it would only double the work.
  tile = lowest(spot & open)
  proof tile_is_decided(taken, open, tile)
  proof survivals_split(threads, taken, open, tile)
  count_survived(threads, spots, taken | tile, open & ~tile, allowance, edit counts)
  count_survived(threads, spots.sparing(tile), taken, open & ~tile, allowance, edit counts)
}

// Counts every erasure as survived, without visiting each.
fn count_all(taken: Tiles, open: Tiles, allowance: TileCount, edit counts: Counts) {
  proved require taken & open == 0 and are_lettered(open) and taken.count_ones() <= allowance
  proved require every size in 0..=allowance {
    counts[size] + erasure_count(taken, open, size) <= 1 << 32
  }

  claim every size in 0..=allowance {
    counts[size] == (old counts)[size] + erasure_count(taken, open, size)
  }

  least = taken.count_ones()
  choices = open.count_ones()
  prove every size in 0..=allowance {
    erasure_count(taken, open, size) == choose(choices, size - least)
  } by {
    erasures_are_binomial(taken, open, size)
  }

  for size in least..min(least + choices, allowance) + 1 {
    invariant every at in 0..=allowance {
      counts[at] == (old counts)[at] + if at < size { erasure_count(taken, open, at) } else { 0 }
    }

    counts[size] += binomials[choices][size - least]
  }
}

// Taking the lowest open tile before sparing it tries the erasures in dictionary order.
fn first_failure(
  threads: ProofOnly<List<Tiles>>,
  spots: BlindSpots,
  taken: Tiles,
  open: Tiles,
  size: TileCount,
) -> Tiles? {
  proved require is_search(threads, spots, taken, open)
  claim is_first_failure(threads, taken, open, size, result)
  decreases open

  proof sizes_are_between(taken, open, size)
  proof reach_tells_of_losses(threads, spots, taken, open)
  if spots.reach == 0 or not (taken.count_ones() <= size <= (taken | open).count_ones()) {
    return none
  }

  if open == 0 { return taken }

  tile = lowest(open)
  proof tile_is_decided(taken, open, tile)
  proof taking_comes_first(taken, open, size)
  first_failure(threads, spots, taken | tile, open & ~tile, size)
    else first_failure(threads, spots.sparing(tile), taken, open & ~tile, size)
}

// There are `binomials[n][k]` ways to choose k of n tiles.
const binomials = pascals_triangle()

fn pascals_triangle() -> [Counts; max_tiles + 1] {
  var rows = [[0; max_tiles + 1]; max_tiles + 1]
  for n in 0..=max_tiles {
    rows[n][0] = 1
    for k in 1..=n { rows[n][k] = rows[n - 1][k - 1] + rows[n - 1][k] }
  }

  rows
}
