import random
import ../design { Round }
import ../levels { levels, levels_with_a_pattern }
import ../model

const first_tip_of_7 = """
  Slide a, h and two knots in between, with no distance used twice. Six patterns
  fit that, and only two win. Ask again to be told one.

  """

const first_tip_of_8 = """
  Slide eight knots: a-e, m, and two more in between. Only one of the 21
  patterns that fit will win. Ask again to be told it.

  """

const later_tip_of_7 = "Type clear, then slide abdh, then go.\n"
const later_tip_of_8 = "Type clear, then slide abcdehkm, then go.\n"

// Types the commands that a later tip lists, and returns the threads that then face the opponent.
fn Game.follow_later_tip(edit self) -> List<Tiles> {
  tip = @enter(["tip", "tip"])
  expect tip.starts_with("Type ")
  for line in model.between(tip, "Type ", ".").split_text(", then ") { _ = @respond(line) }
  expect @repair is not none
  @design.threads
}

test "level 7's first tip warns that most patterns lose, and every later one names a winner" {
  var game = at_level(7)
  expect game.respond("tip") == first_tip_of_7
  expect game.respond("tip") == later_tip_of_7
  expect game.respond("tip") == later_tip_of_7
  expect game.enter(["clear", "slide a, b, d and h"]).ends_with("0 checks and 0 knots left.\n")
  expect game.design.threads == List.filled_by(8, step => u32(0b1000_1011) << step)
}

test "losing and clearing don't bring back the first tip, but a new level does" {
  var game = at_level(7)
  expect game.enter(["tip", "slide abfh", "go", "done"]).contains("Unrecoverable: a, e, f and k.")
  expect game.enter(["clear", "tip"]) == later_tip_of_7
  expect game.enter(["skip", "tip"]) == first_tip_of_8
  expect game.respond("tip") == later_tip_of_8
}

test "a tip that's refused doesn't count as asking" {
  var game = at_level(8)
  expect game.respond("tip me") == "That command takes nothing after it.\n"
  expect game.enter(["tie a-w", "go", "tip"])
    == "Finish this repair first, or type done to give it up.\n"
  expect game.enter(["done", "tip"]) == first_tip_of_8
  expect game.respond("tip") == later_tip_of_8
  expect game.enter(["clear", "slide abcdehkm"]).ends_with("0 checks and 0 knots left.\n")
}

test "the tips of levels 2 and 3 say to tie every tile" {
  var game = at_level(2)
  expect game.respond("tip") == """
    Tie every tile. Whichever two tiles go, some check has to hold one and not the
    other.

    """
  expect game.enter(["skip", "tip"]) == """
    Tie every tile. Give each a set of checks that no other tile has, and keep the
    sets small.

    """
}

test "level 6's tip is repeated, and asking for it doesn't use up level 7's first" {
  var game = at_level(6)
  for _ in 0..2 {
    expect game.respond("tip") == """
      Put each tile in an odd number of checks, so that no three can cancel out.
      Give each a set of checks that no other tile has.

      """
  }

  expect game.enter(["skip", "tip"]) == first_tip_of_7
}

test "the tips of levels 1 to 6 and of a custom round are the same however often they're asked for" {
  custom = Round { tiles: 15, checks: 8, knots: 32, erasures: 4 }
  index = each(0..=6)
  var game = if index == 6 { custom_game(custom) } else { Game(levels, index, 1) }
  first = game.respond("tip")
  for _ in 0..3 { expect game.respond("tip") == first }
}

test "where a tip describes a pattern, doing what the next one says survives every erasure" {
  var game = Game(levels, each(levels_with_a_pattern()), 1)
  allowed = model.small_subsets(game.design.round.tiles, game.design.round.erasures)
  expect model.unnoticed_flips(allowed, game.follow_later_tip()) == [0]
}

test "doing what a later tip says ties the same checks, whatever came before" (seed: u64) {
  var rng = random.new(seed), game = Game(levels, each(levels_with_a_pattern()), seed)
  var fresh = copy game
  for _ in 0..rng.below(20) { _ = game.respond(random_line(edit rng, game.design.round)) }
  _ = game.respond("done")
  expect game.follow_later_tip() == fresh.follow_later_tip()
}
