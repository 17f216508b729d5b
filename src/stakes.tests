import ./design { Round }

test "only the opponent's repair can win the round, and only with threads that survive it all" {
  var design = Design(Round { tiles: 2, checks: 2, knots: 2, erasures: 1 })
  design.tie([0b01])
  expect Stakes.of(design, Repair(:opponent, design.attack(0))) == :weak_threads

  // These threads survive the erasure that's replayed, but not the other.
  expect Stakes.of(design, Repair(:opponent, design.erase(0, 0b01), is_replay: true))
    == :weak_threads

  design.tie([0b10])
  expect Stakes.of(design, Repair(:opponent, design.attack(0), each(false, true))) == :round
  expect Stakes.of(design, Repair(:friend, design.attack(0), each(false, true))) == :friendly
}
