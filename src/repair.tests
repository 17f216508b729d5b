import random
import ./evidence { Deal, observe, random_deal }
import ./model
import ./tiles { members }

// Tile a is lit, one check holds a and b, and none holds c.
fn erasing(erased: Tiles) -> Repair { Repair(:opponent, observe(0b111, 0b001, [0b011], erased)) }

test "restoring every tile wins" {
  var repair = erasing(0b001)
  expect not repair.is_won()
  expect repair.answer(0, true) is :right(_)
  expect repair.is_won()
}

test "a slip is put right, and loses the round" {
  var repair = erasing(0b001)
  expect repair.answer(0, false) is :wrong(_)
  expect repair.evidence.lit == 0b001 and repair.evidence.hidden == 0 and not repair.is_won()
}

test "a guess restores nothing, even if it's lucky" {
  var repair = erasing(0b100)
  expect repair.answer(2, each(false, true)) is :guess(_)
  expect repair.evidence.hidden == 0b100 and not repair.is_won()
}

test "a hint is worked out the second time" {
  var repair = erasing(0b101)
  expect repair.hint() is some(Hint { is_worked: false, .. })
  expect repair.hint() is some(Hint { is_worked: true, .. })
  _ = repair.answer(0, true)
  expect repair.hint() is none
}

test "following the hints restores just what can be recovered" (seed: u64) {
  var rng = random.new(seed)
  Deal { count, threads, board, erased, seen } = random_deal(edit rng, 8)
  var repair = Repair(:opponent, seen)
  while repair.hint() is some(hint) {
    expect repair.answer(hint.step.tile, hint.step.is_lit) is :right(_)
  }

  lost = model.disputed(model.lookalikes(count, threads, board, erased))
  for tile in members(lost) {
    expect repair.answer(tile, model.holds(board, tile)) is :guess(_)
  }

  expect repair.evidence.hidden == lost and repair.evidence.lit == board & ~lost
  expect repair.is_won() == (lost == 0)
}
