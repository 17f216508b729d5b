import random
import ./evidence { Deal, observe, random_deal }
import ./model { between, named_tiles }
import ./tiles { row_of }

test "each lost tile is shown with two boards, and the reason" {
  // No check holds a, b and c are in the same one, and d, e and f form a ring.
  repair = Repair(:opponent, observe(0x7f, 0x40, [0b100_0110, 0b01_1000, 0b11_0000], 0x3f))
  expect of_defeat(repair, :weak_threads) == """
    Unrecoverable: a, b, c, d, e and f. These boards disagree, and each fits every
    visible tile and every check.

              a b c d e f g
       tiles  ? ? ? ? ? ? ●
     board 1  ○ ○ ○ ○ ○ ○ ●
     board 2  ● ○ ○ ○ ○ ○ ●  flips a
     board 3  ○ ● ● ○ ○ ○ ●  flips bc
     board 4  ○ ○ ○ ● ● ● ●  flips def

    Boards 1 and 2: no thread touches a.
    Boards 1 and 3: b and c are in the same checks, so flipping both changes none.
    Boards 1 and 4: each check holds an even number of d, e and f, so flipping
    them all changes none.

    """
}

test "a stall that mixing would have broken isn't called unrecoverable" {
  repair = Repair(:opponent, observe(0b111, 0b101, [0b011, 0b110, 0b111], 0b111))
  expect of_defeat(repair, :round) == """
    Erasing a, b and c left no check with just one unknown, so the way in was to
    mix checks.
    You could still have restored a, b and c. The mix of checks 1 and 3 holds c,
    with an odd number lit. Apart from c you can see 0 lit, so c is lit.
    Your threads were strong enough.

    """
}

test "lost, missed and mistaken tiles are told apart" {
  var repair = Repair(:opponent, observe(0b111, 0, [0b001, 0b010], 0b111))
  _ = repair.answer(0, true)
  report = of_defeat(repair, :weak_threads)
  expect report.starts_with("Unrecoverable: c. ")
  expect report.contains("could still have restored b. ") and report.ends_with("slipped on a.\n")
}

fn random_stakes(edit rng: random.Rng) -> Stakes { Stakes.all[rng.below(Stakes.all.size)] }

// Reads the boards back from a report's picture.
fn drawn_boards(report: Str) -> List<Tiles> {
  report.lines().filter(line => line.trim().starts_with("board ")).map(line => {
    var board: Tiles = 0
    for tile, light in line.words().filter(word => word == "●" or word == "○") {
      if light == "●" { board |= u32(1) << tile }
    }

    board
  })
}

test "the tiles that a report names are those that its drawn boards dispute" (seed: u64) {
  var rng = random.new(seed)
  Deal { threads, board, erased, seen, .. } = random_deal(edit rng, 26)
  repair = Repair(:opponent, seen)
  report = of_defeat(repair, random_stakes(edit rng))
  boards = drawn_boards(report)
  lost = model.disputed(boards)

  expect boards.all(other => model.looks_alike(threads, board, other, erased))
  expect report.starts_with("Unrecoverable") == (lost != 0)
  expect report.contains("strong enough") == (lost == 0)
  expect report.contains("could still have restored") == (lost != erased)
  if lost != 0 {
    expect named_tiles(between(report, "Unrecoverable: ", ".")) == lost
  }

  if lost != erased {
    expect named_tiles(between(report, "restored ", ".")) == erased & ~lost
  }
}

// Gives some answers, right or wrong, and then gives up.
fn play_badly(edit rng: random.Rng, edit repair: Repair) {
  for tile in tiles.members(repair.erased) {
    if rng.chance(0.5) { _ = repair.answer(tile, rng.chance(0.5)) }
  }
}

const stall_at_end = "At the end no check had just one unknown, so the way on was to mix checks."

test "a report names the weakness that the erasure found, however far the repair got" (seed: u64) {
  var rng = random.new(seed)
  count = 1 + rng.below(6)
  threads = model.random_threads(edit rng, count)
  unnoticed = model.unnoticed_flips(model.subsets(count), threads)
  for erased in model.subsets(count) {
    var repair =
      Repair(:opponent, observe(row_of(count), model.random_mask(edit rng, count), threads, erased))
    play_badly(edit rng, edit repair)
    if repair.is_won() { continue }

    report = of_defeat(repair, random_stakes(edit rng))
    lost = model.lost_tiles(unnoticed, erased)
    needs_a_mix = lost == 0 and model.is_stall(threads, erased)
    expect report.replace("\n", " ").contains("no check with just one unknown") == needs_a_mix
    if needs_a_mix {
      expect named_tiles(between(report, "Erasing ", " left")) == erased
    }

    // A player who can only go on by mixing is told so, and just once.
    hidden = repair.evidence.hidden
    ends_stalled = hidden != lost and model.is_stall(threads, hidden)
    expect report.replace("\n", " ").count("just one unknown")
      == if needs_a_mix or ends_stalled { 1 } else { 0 }
    expect report.contains("{stall_at_end}\nYou could still have restored")
      == (ends_stalled and not needs_a_mix)

    if lost != 0 {
      expect named_tiles(between(report, "Unrecoverable: ", ".")) == lost
    }
  }
}
