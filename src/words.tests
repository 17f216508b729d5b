import random
import ./command
import ./evidence { Deal, random_deal }
import ./model { between, named_numbers, named_tiles }
import ./repair { Repair }

// The tiles that are left when the checks with these numbers are added up by hand.
fn mixed(threads: [Tiles], numbers: [Int]) -> Tiles {
  var tiles: Tiles = 0
  for number in numbers { tiles ^= threads[number - 1] }
  tiles
}

test "a player who works through a hint's words finds that each is true" (seed: u64) {
  var rng = random.new(seed)
  Deal { threads, board, seen, .. } = random_deal(edit rng, 26)
  var repair = Repair(:opponent, seen)
  while repair.hint() is some(given) {
    hidden = repair.evidence.hidden
    pointer = hint(repair.evidence, given)
    tile = named_tiles(pointer)
    numbers = named_numbers(pointer)
    sum = mixed(threads, numbers)
    expect tile.count_ones() == 1 and sum & hidden == tile
    expect pointer.starts_with("No check has just one unknown") == model.is_stall(threads, hidden)

    again = repair.hint() else panic("a hint can be asked for again")
    worked = hint(repair.evidence, again)
    parity = if (board & sum).count_ones() % 2 == 1 { "odd" } else { "even" }
    is_lit = board & tile != 0
    expect named_numbers(between(worked, "heck", " holds ")) == numbers
    expect named_tiles(between(worked, " holds ", ", with")) == sum
    expect between(worked, "with an ", " number lit") == parity
    expect named_tiles(between(worked, "Apart from ", " you")) == tile
    expect between(worked, "you can see ", " lit").to_int() == (board & sum & ~hidden).count_ones()
    expect named_tiles(between(worked, ", so ", " is ")) == tile
    expect between(worked, " is ", ".") == if is_lit { "lit" } else { "dark" }
    expect repair.answer(tile.trailing_zeros(), is_lit) is :right(_)
  }
}

test "a list that's typed as the game writes it names just those tiles or checks" (seed: u64) {
  var rng = random.new(seed), order = List.filled_by(26, index => index), named: u32 = 0
  rng.shuffle(edit order)

  // The list grows through every length from 1 to 26.
  for index in order {
    named |= bit(index)

    // A picture of two boards runs the letters together.
    expect run_together(named) == model.spelled(named)
    for list in [tile_list(named), model.spelled(named)] {
      expect command.parse("tie {list}") == :tying(:tie(named))
      expect command.parse("slide {list}") == :tying(:slide(named))
      expect command.parse("erase {list}") == :tying(:erase(named))
      expect command.parse("lit {list}") == :repairing(:mark(named, true))
      expect command.parse("dark {list}") == :repairing(:mark(named, false))
    }

    expect command.parse("cut {check_list(named)}") == :tying(:cut(named))
    expect command.parse("mix {check_list(named)}") == :repairing(:mix(named))
  }
}
