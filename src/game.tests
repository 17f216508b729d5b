import ./levels { levels }

// Types these lines, and returns the reply to the last one.
fn Game.enter(edit self, lines: [Str]) -> Text {
  var reply = ""
  for line in lines { reply = @respond(line) }
  reply
}

fn at_level(number: Int) -> Game { Game(levels, number - 1) }

test "threads are drawn under the row, with the tiles that are still loose" {
  var game = at_level(3)
  expect game.enter(["tie ade", "tie bd"]) == """

             a b c d e f
          1  ◆─────◆─◆
          2    ◆───◆
      loose      ·     ·

    1 check and 4 knots left.

    """
}

test "checks are cut by the numbers that they had when the line was typed" {
  var game = at_level(3)
  _ = game.enter(["tie a", "tie b", "tie c", "cut 1 2"])
  expect game.design.threads == [0b100]
  _ = game.respond("clear")
  expect game.design.threads.is_empty()
}

test "a refused command says why, and changes nothing" {
  var game = at_level(2)
  _ = game.respond("tie abc")
  expect game.respond("tie ad") == "There's no tile d.\n"
  expect game.respond("tie ab") == "That takes 2 knots, and you have 1 left.\n"
  expect game.respond("slide a") == "This round allows only 2 checks.\n"
  expect game.respond("cut 1 2") == "There's no check 2.\n"
  expect game.respond("lit a").starts_with("Nothing is erased yet.")
  expect game.design.threads == [0b111]
}

test "skipping moves on, and ends the game at the last level" {
  var game = at_level(7)
  expect game.respond("skip").contains("Level 8 of 8") and not game.is_over
  expect game.respond("skip").contains("last round") and game.is_over
}
