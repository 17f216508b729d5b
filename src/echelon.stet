// Gauss-Jordan elimination on bit masks, where adding two checks is an exclusive or. It looks only
// at which unknown tiles each check holds, so its answers are the same however the tiles are lit.
import ./evidence { Checks, Threads }
import ./tiles { Tile, Tiles, bit, has, max_tiles, members }

// A sum of the checks in `sources`, and the unknown tiles that are left in it.
data Sum { unknowns: Tiles, sources: Checks }

// Each pivot is a tile with a sum of its own, which holds that tile and no other pivot. The other
// unknown tiles are free.
pub type Echelon { unknowns: Tiles, pub readonly pivots: Tiles, sums: [Sum; max_tiles] }

pub fn Echelon.new(threads: Threads, unknowns: Tiles) -> Echelon {
  empty = Sum { unknowns: 0, sources: 0 }
  var echelon = Echelon { unknowns, pivots: 0, sums: [empty; max_tiles] }
  for index, thread in threads {
    echelon.add(Sum { unknowns: thread & unknowns, sources: bit(index) })
  }

  echelon
}

// The checks that add up to the pivot's sum.
pub fn Echelon.sources(self, pivot: Tile) -> Checks { @sums[pivot].sources }

// Checks that add up to leave this tile as their only unknown, if there are any.
pub fn Echelon.isolate(self, tile: Tile) -> Checks? {
  if @sums[tile].unknowns == bit(tile) { @sums[tile].sources } else { none }
}

// A blind spot is a set of unknown tiles that can all be flipped without changing any check. This
// returns one for each free tile. None has a smaller one inside it, and all others are sums of
// them.
pub fn Echelon.blind_spots(self) -> List<Tiles> {
  members(@unknowns & ~@pivots).map(free => {
    var spot = bit(free)
    for pivot, sum in @sums {
      if has(sum.unknowns, free) { spot |= bit(pivot) }
    }

    spot
  })
}

fn Echelon.add(edit self, take sum: Sum) {
  for pivot in members(sum.unknowns & @pivots) { sum = plus(sum, @sums[pivot]) }
  if sum.unknowns == 0 { return }

  pivot = sum.unknowns.trailing_zeros()
  for edit other in @sums {
    if has(other.unknowns, pivot) { other = plus(other, sum) }
  }

  @sums[pivot] = sum
  @pivots |= bit(pivot)
}

fn plus(a: Sum, b: Sum) -> Sum {
  Sum { unknowns: a.unknowns ^ b.unknowns, sources: a.sources ^ b.sources }
}
