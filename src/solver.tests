import random
import ./evidence { Deal, observe, random_deal }
import ./model
import ./tiles { members, row_of }

test "verdicts agree with trying every board" (seed: u64) {
  var rng = random.new(seed)
  Deal { count, threads, board, erased, seen } = random_deal(edit rng, 8)
  boards = model.lookalikes(count, threads, board, erased)
  lost = model.disputed(boards)

  for tile in members(erased) {
    match judge(seen, tile) {
      :settled(step) =>
        expect not model.holds(lost, tile) and step.is_lit == model.holds(board, tile)
      :unrecoverable(twins) => {
        expect boards.has(twins.first) and boards.has(twins.second)
        expect model.holds(twins.first, tile) != model.holds(twins.second, tile)
      }
    }
  }

  expect (next_step(seen, erased) is none) == (lost == erased)
  expect model.disputed(all_twins(seen).flat_map(twins => [twins.first, twins.second])) == lost
}

test "a stall isn't a loss: two checks together can settle a tile" {
  seen = observe(0b111, 0b101, [0b011, 0b110, 0b111], 0b111)
  expect [u32(0b001), 0b010, 0b100].all(check => deduce(seen, check) is none)
  expect next_step(seen, 0b111) is some(Deduction { tile: 2, is_lit: true, checks: 0b101, .. })
  expect all_twins(seen).is_empty()
}

test "one check is preferred to several" {
  seen = observe(0b111, 0, [0b011, 0b111, 0b100], 0b111)
  expect next_step(seen, 0b100) is some(Deduction { checks: 0b100, .. })
}

test "a tile that needs all 26 checks is still settled" {
  chain = List.filled_by(26, index => (u32(0b11) << index) & row_of(26))
  seen = observe(row_of(26), 0x155_5555, chain, row_of(26))
  expect judge(seen, 0) is :settled(Deduction { is_lit: true, checks: 0x3ff_ffff, .. })
}
