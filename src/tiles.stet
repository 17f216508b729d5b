// Sets of tiles as bit masks. Tile a is bit 0, tile b is bit 1, and so on.

pub const max_tiles = 26  // Each tile is named by a letter.

pub type Tile = Int where 0 <= it < max_tiles
pub type TileCount = Int where 1 <= it <= max_tiles
pub type Tiles = u32

pub const longest_row: Tiles = (1 << max_tiles) - 1

pub inline fn bit(index: Int) -> u32 {
  require 0 <= index < 32

  u32(1) << index
}

pub inline fn has(mask: u32, index: Int) -> Bool {
  require 0 <= index < 32

  (mask >> index) & 1 == 1
}

pub spec fn is_within(part: u32, whole: u32) -> Bool { part & ~whole == 0 }

pub spec fn are_lettered(tiles: Tiles) -> Bool { is_within(tiles, longest_row) }

pub proof fn within_tile_by_tile(part: u32, whole: u32) {
  claim is_within(part, whole) == every index in 0..32 {
    if has(part, index) { has(whole, index) }
  } by bits
}

pub proof fn parts_are_smaller(part: u32, whole: u32) {
  claim if is_within(part, whole) {
    part == whole or part.count_ones() < whole.count_ones()
  } by bits
}

pub inline fn lowest(mask: u32) -> u32 {
  claim result == if mask == 0 { 0 } else { bit(mask.trailing_zeros()) } by bits

  mask & (0 -% mask)
}

pub inline fn is_single(mask: u32) -> Bool {
  claim result == (mask.count_ones() == 1) by bits

  mask != 0 and mask & (mask -% 1) == 0
}

// Whether an odd number of bits are set. Each step folds the mask in half, which keeps its parity.
pub inline fn is_odd(mask: u32) -> Bool {
  claim result == (mask.count_ones() % 2 == 1) by bits

  var folded = mask ^ (mask >> 16)
  folded ^= folded >> 8
  folded ^= folded >> 4
  folded ^= folded >> 2
  folded ^= folded >> 1
  folded & 1 == 1
}

pub proof fn parities_add(a: u32, b: u32) {
  claim every mask: u32 {
    is_odd((a ^ b) & mask) == (is_odd(a & mask) != is_odd(b & mask))
  }
}

// All the tiles in a row of this length.
pub fn row_of(count: TileCount) -> Tiles {
  claim every index in 0..32 { has(result, index) == (index < count) }

  bit(count) - 1
}

// The positions of the bits that are set, lowest first.
pub fn members(mask: u32) -> List<Int> {
  claim every index in result { 0 <= index < 32 and has(mask, index) }
  claim every index in result { index < mask.bit_width() }
  claim every index in 0..32 {
    if has(mask, index) { result.has(index) }
  }

  claim every at in 1..result.size { result[at - 1] < result[at] }
  claim result.size == mask.count_ones()
  claim terminates

  var found = List<Int>(), left = mask
  while left != 0 {
    invariant is_within(left, mask)
    invariant every index in found { 0 <= index < left.trailing_zeros() and has(mask, index) }
    invariant every index in 0..32 {
      if has(mask, index) { has(left, index) or found.has(index) }
    }

    invariant every at in 1..found.size { found[at - 1] < found[at] }
    invariant found.size + left.count_ones() == mask.count_ones()
    decreases left.count_ones()

    found.push(left.trailing_zeros())
    left &= left - 1
  }

  found
}

pub fn letter(tile: Tile) -> Text {
  claim result.size == 1 and result[0] == "abcdefghijklmnopqrstuvwxyz"[tile]

  "{Char(u8('a' + tile))}"
}

// The letters in order, with nothing between them.
pub fn run_together(tiles: Tiles) -> Text {
  proved require are_lettered(tiles)

  members(tiles).map(tile => letter(tile)).join("")
}
