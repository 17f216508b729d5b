// Counts the erasures that some threads survive, which are those that hold no blind spot.
//
// Each search decides on one tile at a time, as the opponent's do. Each call covers the erasures
// that have every `taken` tile and any of the `open` ones, and `spots` has the blind spots among
// those.
import ./blind_spots { BlindSpots }
import ./echelon { Echelon }
import ./evidence { Threads }
import ./tiles { TileCount, Tiles, are_lettered, lowest, max_tiles }

// How the threads fare against all the erasures of one size.
pub data Odds { size: TileCount, survived: Int, total: Int, first_failure: Tiles? }

// A number for each size of erasure, from 0 tiles up.
type Counts = [Int; max_tiles + 1]

// The odds for each size from 1 up to the allowance, or the row's length if that's less.
pub fn by_size(row: Tiles, threads: Threads, allowance: TileCount) -> List<Odds> {
  proved require are_lettered(row)

  spots = BlindSpots.of(Echelon(threads, row).blind_spots())
  var survived: Counts = [0; max_tiles + 1]
  count_survived(spots, 0, row, allowance, edit survived)

  var all = List<Odds>()
  for size in 1..min(allowance, row.count_ones()) + 1 {
    all.push(Odds {
      size,
      survived: survived[size],
      total: binomials[row.count_ones()][size],
      first_failure: first_failure(spots, 0, row, size),
    })
  }

  all
}

// Adds to the count for each size that's allowed.
fn count_survived(
  spots: BlindSpots,
  taken: Tiles,
  open: Tiles,
  allowance: TileCount,
  edit counts: Counts,
) {
  if taken.count_ones() > allowance { return }
  spot = spots.first() else return count_all(taken, open, edit counts)
  if spot & open == 0 { return }

  // A tile that's in no blind spot stays open, since deciding on it would only double the work.
  tile = lowest(spot & open)
  count_survived(spots, taken | tile, open & ~tile, allowance, edit counts)
  count_survived(spots.sparing(tile), taken, open & ~tile, allowance, edit counts)
}

fn count_all(taken: Tiles, open: Tiles, edit counts: Counts) {
  for more in 0..open.count_ones() + 1 {
    counts[taken.count_ones() + more] += binomials[open.count_ones()][more]
  }
}

// Taking the lowest open tile before sparing it tries the erasures in dictionary order.
fn first_failure(spots: BlindSpots, taken: Tiles, open: Tiles, size: TileCount) -> Tiles? {
  if spots.reach == 0 or not (taken.count_ones() <= size <= (taken | open).count_ones()) {
    return none
  }

  if open == 0 { return taken }

  tile = lowest(open)
  first_failure(spots, taken | tile, open & ~tile, size)
    else first_failure(spots.sparing(tile), taken, open & ~tile, size)
}

// There are `binomials[n][k]` ways to choose k of n tiles.
const binomials = pascals_triangle()

fn pascals_triangle() -> [Counts; max_tiles + 1] {
  var rows = [[0; max_tiles + 1]; max_tiles + 1]
  for n in 0..=max_tiles {
    rows[n][0] = 1
    for k in 1..=n { rows[n][k] = rows[n - 1][k - 1] + rows[n - 1][k] }
  }

  rows
}
