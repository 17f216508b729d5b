import random
import ../model

// Threads

test "threads are drawn under the row, with the tiles that are still loose" {
  var game = at_level(3)
  expect game.enter(["tie ade", "tie bd"]) == """

              a b c d e f
           1  ◆─────◆─◆
           2    ◆───◆
       loose      ·     ·

    1 check and 4 knots left.

    """
}

test "checks are cut by the numbers that they had when the line was typed" {
  var game = at_level(3)
  _ = game.enter(["tie a", "tie b", "tie c", "cut 1 2"])
  expect game.design.threads == [0b100]
  _ = game.respond("clear")
  expect game.design.threads.is_empty()
}

test "slide ties a copy at every step that fits, and cut takes just those named" (seed: u64) {
  var rng = random.new(seed)
  count = 1 + rng.below(26)
  var game = custom_game(roomy_round(count, erasures: 1), seed)
  last = rng.below(count)
  pattern = model.random_mask(edit rng, last) | (u32(1) << last)
  _ = game.respond("slide {model.spelled(pattern)}")
  copies = List.filled_by(count - last, step => pattern << step)
  expect game.design.threads == copies

  var line = "cut", kept = List<Tiles>()
  for index, thread in copies {
    if rng.chance(0.5) { line.add(" {index + 1}") } else { kept.push(thread) }
  }

  _ = game.respond(line)
  expect game.design.threads == kept
}

test "a refused command says why, and changes nothing" {
  var game = at_level(2)
  _ = game.respond("tie abc")
  expect game.respond("tie ad") == "There's no tile d.\n"
  expect game.respond("tie ab") == "That takes 2 knots, and you have 1 left.\n"
  expect game.respond("slide a") == "This round allows only 2 checks.\n"
  expect game.respond("cut 1 2") == "There's no check 2.\n"
  expect game.respond("lit a").starts_with("Nothing is erased yet.")
  expect game.design.threads == [0b111]
}

// Odds

test "odds has a line for each size, and changes nothing" {
  var game = nearly_winning_level_six(), fresh = nearly_winning_level_six()
  expect game.respond("odds") == """
    Your threads survive 8 of 8 erasures of 1 tile.
    Your threads survive 28 of 28 erasures of 2 tiles.
    Your threads survive 52 of 56 erasures of 3 tiles. Try erase abe.

    """
  expect game.respond("go") == fresh.respond("go")
}

test "odds works with no checks, and stops at the allowance or the end of the row" {
  var bare = at_level(3), first = at_level(1), short = allowing_more_than_the_row()
  expect bare.respond("odds") == """
    Your threads survive 0 of 6 erasures of 1 tile. Try erase a.
    Your threads survive 0 of 15 erasures of 2 tiles. Try erase ab.

    """
  expect first.enter(["tie a-e", "odds"]) == "Your threads survive 5 of 5 erasures of 1 tile.\n"
  expect short.enter(["tie ab", "tie bc", "odds"]) == """
    Your threads survive 3 of 3 erasures of 1 tile.
    Your threads survive 3 of 3 erasures of 2 tiles.
    Your threads survive 0 of 1 erasure of 3 tiles. Try erase abc.

    """
}

test "odds tells a near miss at level 8 from the winner" {
  var game = at_level(8)
  expect game.enter(["slide abcdefgm", "odds"]) == """
    Your threads survive 23 of 23 erasures of 1 tile.
    Your threads survive 253 of 253 erasures of 2 tiles.
    Your threads survive 1769 of 1771 erasures of 3 tiles. Try erase efr.
    Your threads survive 8807 of 8855 erasures of 4 tiles. Try erase aefr.
    Your threads survive 33099 of 33649 erasures of 5 tiles. Try erase abefr.
    Your threads survive 96941 of 100947 erasures of 6 tiles. Try erase abcefr.

    """
  expect game.enter(["clear", "slide abcdehkm", "odds"]) == """
    Your threads survive 23 of 23 erasures of 1 tile.
    Your threads survive 253 of 253 erasures of 2 tiles.
    Your threads survive 1771 of 1771 erasures of 3 tiles.
    Your threads survive 8855 of 8855 erasures of 4 tiles.
    Your threads survive 33649 of 33649 erasures of 5 tiles.
    Your threads survive 100947 of 100947 erasures of 6 tiles.

    """
}

test "each erasure that odds suggests can be typed, and takes a tile for good" (seed: u64) {
  var rng = random.new(seed), game = random_game(edit rng)
  for index, line in game.respond("odds").lines() {
    [survived, total, size] = model.named_numbers(line) else panic("a line has three numbers")
    expect size == index + 1 and line.contains("Try") == (survived < total)
    if survived < total {
      expect game.enter([model.between(line, "Try ", "."), "done"]).contains("Unrecoverable")
    }
  }
}

test "when the opponent takes tiles for good, its report ends with the last line of odds" {
  var six = nearly_winning_level_six(), seven = at_level(7), eight = at_level(8)
  var short = allowing_more_than_the_row()
  expect six.enter(["go", "lit a"]).ends_with("them all changes none.\n")
  expect ends_with_line(
    six.respond("done"),
    "Your threads survive 52 of 56 erasures of 3 tiles. Try erase abe.",
  )
  expect ends_with_line(
    seven.enter(["slide abfh", "go", "done"]),
    "Your threads survive 1350 of 1365 erasures of 4 tiles. Try erase adej.",
  )
  expect ends_with_line(
    eight.enter(["tie a-w", "go", "done"]),
    "Your threads survive 0 of 100947 erasures of 6 tiles. Try erase abcdef.",
  )
  expect ends_with_line(
    short.enter(["tie ab", "tie bc", "go", "done"]),
    "Your threads survive 0 of 1 erasure of 3 tiles. Try erase abc.",
  )
}

test "odds shows a failure just when the opponent takes a tile, and only then is it reported" (
  seed: u64,
) {
  var rng = random.new(seed), game = random_game(edit rng)
  odds = game.respond("odds")
  last = odds.lines().last() else panic("odds has a line")
  report = game.enter(["go", "done"])
  takes_tiles = report.contains("Unrecoverable")
  expect odds.contains("Try") == takes_tiles and last.contains("Try") == takes_tiles
  expect report.contains("survive") == takes_tiles and ends_with_line(report, last) == takes_tiles
  expect not game.enter(["erase a", "done"]).contains("survive")
}
