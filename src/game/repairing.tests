import ../design { Round }

// Answers, hints and mixes

test "the evidence is drawn along each thread" {
  var game = repairing_level(1)
  expect game.respond("show") == """

              a b c d e
       tiles  ? ○ ● ○ ○
           1  ?─○─●─○─○  even


    """
}

test "a hint says where to look, and then gives the answer" {
  var game = repairing_level(1)
  expect game.respond("hint") == "Look at check 1. Its only unknown is a.\n"
  expect game.respond("hint") == """
    Check 1 holds a, b, c, d and e, with an even number lit. Apart from a you can
    see 1 lit, so a is lit.

    """
}

test "one line can answer for several tiles, and hints go on after a slip" {
  var game = repairing_level(6)
  expect game.respond("dark eg").starts_with("Yes, e is dark.\nThat's a slip.")
  expect game.respond("hint") == "Look at check 1. Its only unknown is f.\n"
  expect game.respond("dark f").contains("You slipped on g.")
}

test "a mistyped repair changes nothing, and threads can't be retied during one" {
  var game = repairing_level(1)
  expect game.respond("dark ab") == "You can already see b.\n"
  expect game.respond("dark af") == "There's no tile f.\n"
  expect game.respond("mix 2") == "There's no check 2.\n"
  expect game.respond(each("cut 1", "clear", "tie a", "go", "erase c", "erase z", "odds", "again"))
    .starts_with("Finish this repair")
  expect game.respond("lit a").contains("Patched!")
}

test "a stall is broken by mixing checks" {
  var game = repairing_level(6)
  expect game.respond("hint")
    == "No check has just one unknown, but mixing 1 and 4 leaves only e.\n"
  expect game.respond("mix 1 4") == """

              a b c d e f g h
           1  ●─────────?─?─●  odd
           4        ○─?─?─?    odd
         mix  ●─────○─?─────●  even


    """
}

// Winning and losing

test "a clean repair leads to the next level" {
  var game = repairing_level(1)
  reply = game.respond("lit a")
  expect reply.contains("Patched!") and reply.contains("Level 2 of 8")
  expect game.prompt() == "weave> " and game.design.threads.is_empty()
}

test "a win at level 5 that isn't a product code isn't called one" {
  // With the rows and columns of a square, no check or mix of checks holds just two tiles.
  var game = at_level(5)
  _ = game.enter(["tie dh", "tie afi", "tie acg", "tie abe", "tie bghi", "go"])
  reply = game.follow_hints()
  expect reply.contains("Patched!") and not reply.contains("That's a product code")
}

test "a slip or giving up loses the round, and the threads are kept" {
  var game = repairing_level(1)
  expect game.respond(each("dark a", "done")).contains("The opponent wins")
  expect game.level == 0 and game.prompt() == "weave> " and game.design.threads == [0b1_1111]
}

test "a slip still counts when the rest of the repair is right" {
  var game = repairing_level(2)
  expect game.respond("lit b").starts_with("That's a slip.")
  reply = game.respond("lit a")
  expect reply.starts_with("Yes, a is lit.") and reply.contains("You slipped on b.")
  expect game.level == 1
}

// Reports

test "a defeat by a stall says that no check had just one unknown" {
  var game = repairing_level(6)
  report = game.respond("done")
  expect report.contains("Erasing e, f and g left no check with just one unknown")
}

test "a report says that the repair ended in a stall, unless it says that it began so" {
  var game = custom_game(Round { tiles: 4, checks: 4, knots: 10, erasures: 4 })
  _ = game.enter(["tie a", "tie bc", "tie cd", "tie bcd"])
  expect game.enter(["erase a-d", "lit a", "done"]).starts_with("""
    Your friend wins this one.
    At the end no check had just one unknown, so the way on was to mix checks.
    You could still have restored b, c and d.
    """)
  expect game.enter(["again", "done"]).starts_with("Your friend wins this one.\nYou could still")
  expect game.enter(["erase b-d", "done"]).starts_with("""
    Your friend wins this one.
    Erasing b, c and d left no check with just one unknown, so the way in was to
    mix checks.
    You could still have restored b, c and d.
    """)
}

test "a report says that the repair ended in a stall, even if another tile was lost" {
  var game = custom_game(Round { tiles: 5, checks: 3, knots: 7, erasures: 5 })
  expect game.enter(["tie ab", "tie bc", "tie abc", "erase a-d", "done"]).contains("""
    Boards 1 and 2: no thread touches d.
    At the end no check had just one unknown, so the way on was to mix checks.
    You could still have restored a, b and c.
    """)
  expect game.enter(["again", "dark c", "done"])
    .contains("touches d.\nYou could still have restored a and b.")
}

test "a guess is answered with two boards, and so is the defeat" {
  var game = at_level(1)
  _ = game.enter(["tie a-d", "go"])
  expect game.respond("hint").starts_with("No check or mix of checks has just one unknown.")
  expect game.respond(each("lit e", "dark e"))
    .starts_with("That would be a guess.\nUnrecoverable: e.")
  expect game.prompt() == "repair> "
  expect game.respond("done").contains("Boards 1 and 2: no thread touches e.")
}

test "a note that would pass 78 columns goes under its board, for a guess and in a report" {
  var game = custom_game(Round { tiles: 26, checks: 20, knots: 60, erasures: 19 })
  for pair in "ab bc cd de ef fg gh hi jk kl lm mn no op pq qr rs".words() {
    _ = game.respond("tie {pair}")
  }

  expect game.enter(["erase a-s", "lit j"]).contains("""
     board 2  ● ○ ● ○ ○ ○ ● ● ○ ○ ○ ○ ● ○ ○ ○ ● ● ● ○ ○ ○ ● ● ● ●
              flips jklmnopqrs

    Boards 1 and 2:
    """)
  expect game.respond("done").contains("""
              a b c d e f g h i j k l m n o p q r s t u v w x y z
       tiles  ? ? ? ? ? ? ? ? ? ? ? ? ? ? ? ? ? ? ? ○ ○ ○ ● ● ● ●
     board 1  ● ○ ● ○ ○ ○ ● ● ○ ● ● ● ○ ● ● ● ○ ○ ○ ○ ○ ○ ● ● ● ●
     board 2  ○ ● ○ ● ● ● ○ ○ ● ● ● ● ○ ● ● ● ○ ○ ○ ○ ○ ○ ● ● ● ●  flips abcdefghi
     board 3  ● ○ ● ○ ○ ○ ● ● ○ ○ ○ ○ ● ○ ○ ○ ● ● ● ○ ○ ○ ● ● ● ●
              flips jklmnopqrs

    Boards 1 and 2:
    """)
}

test "a note that names the whole of the longest row goes under its board" {
  var game = custom_game(Round { tiles: 26, checks: 26, knots: 60, erasures: 26 })
  expect game.enter(["slide ab", "go", "done"])
    .contains("\n          flips abcdefghijklmnopqrstuvwxyz\n")
}
