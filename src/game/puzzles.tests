import random
import ../design { Round }
import ../model

const nothing_to_replay = "There's no repair to replay yet.\n"

// Against the opponent

test "another try meets the same erasure, with new lights" {
  var game = repairing_level(8)
  first = game.shown()
  _ = game.enter(["done", "go"])
  second = game.shown()
  expect first.hidden == second.hidden and first.lit != second.lit
}

test "a player who peeks at the lights still wins only with checks that survive" (seed: u64) {
  var rng = random.new(seed)
  count = 1 + rng.below(8)
  round = roomy_round(count, erasures: 1 + rng.below(min(count, 3)))
  threads = model.random_threads(edit rng, count)
  var game = custom_game(round, seed)
  game.design.tie(threads)

  var lights = copy game.lights
  board = u32.wrap(lights.next())
  _ = game.respond("go")
  replies = game.answer_from(board, game.shown().hidden)
  survives = model.unnoticed_flips(model.small_subsets(count, round.erasures), threads) == [0]
  expect replies.contains("Patched!") == survives and game.is_over == survives
  expect not replies.contains("slip")
}

// Against a friend

test "beating a friend doesn't win the round, however strong the threads are" {
  var game = at_level(1)
  expect game.enter(["tie a-e", "erase ab"]) == "Your friend may erase only 1 tile.\n"
  expect game.respond("erase c") == """
    Your friend erases c. (● lit, ○ dark, ? erased)

              a b c d e
       tiles  ● ○ ? ○ ○
           1  ●─○─?─○─○  even

    Restore what you can with lit and dark. If you're stuck, try hint or done.

    """
  expect game.respond("lit c").ends_with("""

    You win this one, but only beating the opponent wins the round.
    Your friend took 0 tiles for good. The opponent would take 0.

    Your threads are as you left them. Change them if you like, and type go.

              a b c d e
           1  ◆─◆─◆─◆─◆

    0 checks and 0 knots left.

    """)
  expect game.level == 0 and game.prompt() == "weave> "
  expect game.enter(["go", "dark a"]).contains("Patched!") and game.level == 1
}

test "a friend's erasure is refused first for a tile off the row, and uses up no lights" {
  var game = at_level(3), fresh = at_level(3)
  expect game.respond("erase abcz") == "There's no tile z.\n"
  expect game.respond("erase a-c") == "Your friend may erase only 2 tiles.\n"
  expect game.respond("erase and") == unreadable_tiles
  expect game.respond("go") == fresh.respond("go")
}

test "skipping a friend's repair leaves the next level to the opponent" {
  var game = at_level(3)
  expect game.enter(["tie abc", "ERASE a,a,B"]).starts_with("Your friend erases a and b.")
  expect game.enter(["skip", "go"]).starts_with("The opponent erases a and b.")
}

test "one repair may hold both lost tiles and tiles that can be restored" {
  var game = at_level(5)
  _ = game.enter(["tie abc", "tie c-f", "erase a, b and d"])
  expect game.respond("hint") == "Look at check 2. Its only unknown is d.\n"
  expect game.respond("mix 1 2").contains("mix  ?─?───?─○─○        odd\n")
  expect game.respond("hint").ends_with("so d is dark.\n")
  expect game.respond("lit a").starts_with("That would be a guess.\nUnrecoverable: a and b.")
  expect game.respond("dark d").starts_with("Yes, d is dark.")
  expect game.respond("hint").starts_with("No check or mix of checks has just one unknown.")

  report = game.respond("done")
  expect report.starts_with("Your friend wins this one.\nUnrecoverable: a and b.")
  expect not report.contains("could still have restored")

  // A tile that could have been restored wasn't taken for good.
  unfinished = game.enter(["erase abd", "done"])
  rating = "\nYour friend took 2 tiles for good. The opponent would take 3.\n\n"
  expect unfinished.contains("You could still have restored d.")
  expect report.contains(rating) and unfinished.contains(rating)
}

test "threads that lose no tile to a friend are called strong enough only for that erasure" {
  var game = nearly_winning_level_six()
  expect game.enter(["erase def", "hint"])
    == "No check has just one unknown, but mixing 1 and 3 leaves only d.\n"
  expect game.enter(["lit d", "done"]).starts_with("""
    Your friend wins this one.
    Erasing d, e and f left no check with just one unknown, so the way in was to
    mix checks.
    You could still have restored e and f. Check 2 holds b, c, d, e and h, with an
    even number lit. Apart from e you can see 2 lit, so e is dark.
    You slipped on d.
    Your threads were strong enough for that erasure.
    Your friend took 0 tiles for good. The opponent would take 3.

    Your threads are as you left them.
    """)
  expect game.enter(["erase g", "lit g"]).contains("You win this one")
}

test "a friend may erase the whole of a custom row, and only a friend's attack is rated" {
  var game = allowing_more_than_the_row()
  _ = game.enter(["tie ab", "tie bc", "go", "done"])
  won = game.enter(["tie c", "erase a-c", "dark c", "lit b", "dark a"])
  expect won.contains("round.\nYour friend took 0 tiles for good. The opponent would take 0.\n")
  expect game.enter(["go", "done"]).contains("\nYour threads were strong enough.\n\n")
  expect game.enter(["cut 1", "erase a", "done"])
    .contains("touches a.\nYour friend took 1 tile for good. The opponent would take 1.\n")
}

test "a friend erases just the tiles named, from go's lights, and the round goes on" (seed: u64) {
  var rng = random.new(seed), game = random_game(edit rng)
  design = copy game.design
  count = design.round.tiles
  allowed = model.small_subsets(count, design.round.erasures)
  unnoticed = model.unnoticed_flips(allowed, design.threads)
  most_lost = allowed.map(mask => model.lost_tiles(unnoticed, mask).count_ones()).max()
  var lights = copy game.lights
  for _ in 0..4 {
    erased = model.random_mask(edit rng, count) | (u32(1) << rng.below(count))
    var replies = game.respond("erase {words.tile_list(erased)}")
    if erased.count_ones() > design.round.erasures {
      expect replies.starts_with("Your friend may erase only") and game.repair is none
      continue
    }

    // The player peeks at the lights, so every answer is right.
    board = u32.wrap(lights.next()) & design.round.row()
    expect model.named_tiles(model.between(replies, "Your friend erases ", ".")) == erased
    replies.add(game.answer_from(board, erased))

    lost = model.disputed(model.lookalikes(count, design.threads, board, erased))
    expect replies.contains("You win this one") == (lost == 0) and not replies.contains("slip")
    report = if lost == 0 { replies } else { game.respond("done") }
    if lost != 0 {
      expect model.named_tiles(model.between(report, "Unrecoverable: ", ".")) == lost
    }

    expect model.between(report, "friend took ", " tile").to_int() == lost.count_ones()
    expect model.between(report, "would take ", ".").to_int() == most_lost
    expect game.repair is none and not game.is_over and game.design == design
  }
}

// Replays

test "the latest repair's puzzle is kept until the level ends" {
  var game = repairing_level(1)
  _ = game.enter(["done", "clear", "erase ab"])
  expect game.last_puzzle == Puzzle { rival: :opponent, board: 0b101, erased: 0b1 }
  _ = game.respond("erase c")
  expect game.last_puzzle?.rival == :friend and game.last_puzzle?.erased == 0b100
  _ = game.respond("skip")
  expect game.last_puzzle is none
}

test "a replay forgets a slip, and can win the round" {
  var game = at_level(2)
  opening = game.enter(["tie ab", "tie bc", "go"])
  expect game.enter(["lit b", "lit a"]).contains("You slipped on b.")
  expect game.respond("again") == opening
  expect game.enter(["dark b", "lit a"]).contains("Patched! That's how a repetition code works")
  expect game.level == 2 and game.respond("again") == nothing_to_replay
}

test "a replay forgets hints, and uses up no lights" {
  var game = at_level(3)
  opening = game.enter(["tie ade", "tie bdf", "tie cef", "go"])
  report = game.enter(["hint", "hint", "done"])
  var unreplayed = copy game
  expect game.enter(["again", "hint"]) == "Look at check 2. Its only unknown is d.\n"
  expect game.respond("done") == report
  expect game.respond("AGAIN") == opening
  expect game.enter(["done", "go"]) == unreplayed.respond("go")
}

test "there's nothing to replay until the level has had a repair" {
  var game = at_level(1)
  expect game.respond("again") == nothing_to_replay
  expect game.enter(["erase z", "erase ab", "again"]) == nothing_to_replay
  expect game.respond("again 2") == "That command takes nothing after it.\n"
  expect game.enter(["tie a-e", "go", "done", "skip", "again"]) == nothing_to_replay
}

test "a friend's repair is replayed with the threads as they stand, and rated afresh" {
  var game = at_level(3)
  expect game.enter(["tie ab", "erase ab", "done"]).contains("Your friend took 2 tiles for good.")
  expect game.enter(["tie bc", "again"]) == """
    Your friend erases a and b. (● lit, ○ dark, ? erased)

              a b c d e f
       tiles  ? ? ● ○ ○ ○
           1  ?─?          odd
           2    ?─●        odd

    Restore what you can with lit and dark. If you're stuck, try hint or done.

    """
  expect game.enter(["dark b", "lit a"]).contains("""
    You win this one, but only beating the opponent wins the round.
    Your friend took 0 tiles for good. The opponent would take 2.
    """)
  expect game.enter(["again", "done"]).contains("strong enough for that erasure.")
}

test "a custom round's repair is replayed, and a lost tile still can't be guessed" {
  var game = custom_game(Round { tiles: 4, checks: 2, knots: 6, erasures: 2 })
  opening = game.enter(["tie abc", "tie cd", "go"])
  report = game.respond("done")
  expect game.respond("again") == opening
  expect game.respond("lit a").starts_with("That would be a guess.")
  expect game.respond("done") == report
}

test "it's the latest repair that's replayed, and a refused erase isn't one" {
  var game = at_level(2)
  opening = game.enter(["tie ab", "tie bc", "go", "done", "erase c"])
  expect game.enter(["lit c", "erase abc", "again"]) == opening
  expect game.respond("dark c").contains("only beating the opponent") and game.level == 1
}

test "threads that were retied win the round in a replay only if they survive every erasure" {
  var game = at_level(1)
  expect game.enter(["go", "done", "tie a", "again", "lit a"])
    .contains("\nYou win this one, but not the round, since another erasure beats your threads.\n")
  expect game.level == 0 and game.design.threads == [0b1]
  expect game.enter(["clear", "tie a-e", "again", "lit a"]).contains("Patched!") and game.level == 1
}

test "a replay that misses a weakness names it, and doesn't call the threads strong enough" {
  var game = at_level(1)
  odds = "Your threads survive 1 of 5 erasures of 1 tile. Try erase b."
  expect ends_with_line(game.enter(["go", "done", "tie a", "again", "lit a"]), odds)

  report = game.enter(["again", each("done", "dark a")])
  expect report.contains("strong enough for that erasure.\n") and ends_with_line(report, odds)
  expect ends_with_line(
    game.enter(["clear", "tie a-e", "again", "done"]),
    "Your threads were strong enough.",
  )
}

test "a replay has the same puzzle whatever is retied, and only survivors win by it" (seed: u64) {
  var rng = random.new(seed), game = random_game(edit rng)
  round = game.design.round
  allowed = model.small_subsets(round.tiles, round.erasures)
  is_friend = rng.chance(0.3)
  named = allowed[1 + rng.below(allowed.size - 1)]

  var lights = copy game.lights
  board = u32.wrap(lights.next()) & round.row()
  opening = game.respond(if is_friend { "erase {model.spelled(named)}" } else { "go" })
  erased = model.named_tiles(model.between(opening, " erases ", "."))
  for _ in 0..4 {
    // This leaves hints and slips for the replay to forget, unless it happens to win.
    _ = game.enter(["hint", "lit {model.spelled(erased)}", "done", "clear"])
    if game.is_over { return }

    threads = model.random_threads(edit rng, round.tiles)
    game.design.tie(threads)
    expect game.respond("again").lines().first() == opening.lines().first()
    shown = game.shown()
    lookalikes = model.lookalikes(round.tiles, threads, board, erased)
    expect shown.hidden == erased and game.design.threads == threads
    expect model.subsets(round.tiles).filter(other => shown.fits(other)) == lookalikes

    // The player remembers the lights, so every answer is right.
    var replies = game.answer_from(board, erased)
    if lookalikes.size > 1 { replies.add(game.respond("done")) }
    survives = model.unnoticed_flips(allowed, threads) == [0]
    expect replies.contains("Patched!") == (survives and not is_friend)
    expect replies.contains("Try erase") == (not survives and not is_friend)
    expect game.is_over == replies.contains("Patched!") and not replies.contains("slip")
    if game.is_over { break }
    _ = game.respond("again")
  }

  expect game.lights.next() == lights.next()
}
