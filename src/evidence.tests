// Tiles a and c are lit, the checks are abc and bcd, and b and c are erased.
fn sample() -> Evidence { observe(0b1111, 0b0101, [0b0111, 0b1110], 0b0110) }

test "checks remember the board, and erased lights are dropped" {
  expect sample().checks.map(check => check.is_odd) == [false, true]
  expect sample().lit == 0b0001
}

test "a board fits only if it matches the row, the visible tiles and the checks" {
  fitting = List.filled_by(32, board => u32(board)).filter(board => sample().fits(board))
  expect fitting == [0b0011, 0b0101]
}

test "boards that differ only where nobody can tell leave the same evidence" {
  expect observe(0b1111, 0b0011, [0b0111, 0b1110], 0b0110) == sample()
}

test "a stall leaves some tiles unknown, and no check with just one of them" {
  expect sample().stalls_on(0b0110)
  expect not sample().stalls_on(each(u32(0), 0b0010, 0b0011))
}

test "tiles that two checks share cancel out" {
  expect sample().combine(0b11) == Check { tiles: 0b1001, is_odd: true }
  expect sample().combine(0b01) == Check { tiles: 0b0111, is_odd: false }
}
