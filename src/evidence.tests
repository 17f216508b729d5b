import random
import ./model

// Some threads, a board and an erasure on a row of `count` tiles, and what the player sees of them.
pub data Deal { count: Int, threads: List<Tiles>, board: Tiles, erased: Tiles, seen: Evidence }

pub fn random_deal(edit rng: random.Rng, most_tiles: Int) -> Deal {
  count = 1 + rng.below(most_tiles)
  threads = model.random_threads(edit rng, count)
  board = model.random_mask(edit rng, count)
  erased = model.random_mask(edit rng, count) | model.random_mask(edit rng, count)
  seen = observe(tiles.row_of(count), board, threads, erased)
  Deal { count, threads, board, erased, seen }
}

// Tiles a and c are lit, the checks are abc and bcd, and b and c are erased.
fn sample() -> Evidence { observe(0b1111, 0b0101, [0b0111, 0b1110], 0b0110) }

test "checks remember the board, and erased lights are dropped" {
  expect sample().checks.map(check => check.is_odd) == [false, true]
  expect sample().lit == 0b0001
}

test "a board fits only if it matches the row, the visible tiles and the checks" {
  fitting = List.filled_by(32, board => u32(board)).filter(board => sample().fits(board))
  expect fitting == [0b0011, 0b0101]
}

test "boards that differ only where nobody can tell leave the same evidence" {
  expect observe(0b1111, 0b0011, [0b0111, 0b1110], 0b0110) == sample()
}

test "a stall leaves some tiles unknown, and no check with just one of them" {
  expect sample().stalls_on(0b0110)
  expect not sample().stalls_on(each(u32(0), 0b0010, 0b0011))
}

test "tiles that two checks share cancel out" {
  expect sample().combine(0b11) == Check { tiles: 0b1001, is_odd: true }
  expect sample().combine(0b01) == Check { tiles: 0b0111, is_odd: false }
}
