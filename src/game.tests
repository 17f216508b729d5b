// The helpers for all of the game's tests, and the tests that belong to none of its parts.
import random
import ./design { Round }
import ./evidence { Evidence }
import ./levels { custom_level, levels, solutions }
import ./model
import ./tiles { letter }
import ./words

const one_answer_a_line = "Put each lit or dark on a line of its own.\n"
const unreadable_checks = "Name the checks by number, each once, as in 2 or 1 3.\n"
const unreadable_tiles = "Name the tiles by letter, as in abd or a-d.\n"

// Setting up a game

// With this seed, the first board has only a and c lit among its first five tiles.
fn at_level(number: Int) -> Game { Game(levels, number - 1, 1) }

fn solution_lines(number: Int) -> List<Text> {
  solution = solutions[number - 1]
  verb = if solution.size == 1 { "slide" } else { "tie" }
  solution.map(thread => "{verb} {thread}")
}

// A level's solution has been tied, and has just met the opponent.
fn repairing_level(number: Int) -> Game {
  var game = at_level(number)
  for line in solution_lines(number) + ["go"] { _ = game.respond(line) }
  game
}

// These threads survive 52 of the 56 erasures of three tiles.
fn nearly_winning_level_six() -> Game {
  var game = at_level(6)
  _ = game.enter(["tie aef", "tie bcdeh", "tie bdef", "tie dfgh"])
  game
}

fn custom_game(round: Round, seed: u64 = 1) -> Game { Game([custom_level(round)], 0, seed) }

fn allowing_more_than_the_row() -> Game {
  custom_game(Round { tiles: 3, checks: 3, knots: 5, erasures: 5 })
}

// A round with all the checks and thread that anyone could use.
fn roomy_round(tiles: Int, erasures: Int) -> Round {
  Round { tiles, checks: 26, knots: 676, erasures }
}

// A custom round on a short row, with some checks tied.
fn random_game(edit rng: random.Rng) -> Game {
  count = 1 + rng.below(8)
  var game = custom_game(roomy_round(count, erasures: 1 + rng.below(count + 1)), rng.next())
  game.design.tie(model.random_threads(edit rng, count))
  game
}

// Playing it, and reading its replies

// Types these lines, and returns the reply to the last one.
fn Game.enter(edit self, lines: [Str]) -> Text {
  var reply = ""
  for line in lines { reply = @respond(line) }
  reply
}

// Gives each of these tiles the light that it has on this board, and returns all the replies.
fn Game.answer_from(edit self, board: Tiles, erased: Tiles) -> Text {
  var replies = ""
  for tile in members(erased) {
    replies.add(@respond("{words.shade(model.holds(board, tile))} {letter(tile)}"))
  }

  replies
}

// Gives the answers that the hints work out, and returns the reply that ends the repair.
fn Game.follow_hints(edit self) -> Text {
  var reply = ""
  while @repair is not none {
    answer = @enter(["hint", "hint"])
    tile = model.between(answer, ", so ", " is ")
    reply = @respond("{model.between(answer, " is ", ".")} {tile}")
  }

  reply
}

// What the player can see of the repair that's going on.
fn Game.shown(self) -> Evidence { (@repair else panic("no repair is going on")).evidence }

fn random_line(edit rng: random.Rng, round: Round) -> Text {
  // Some of the tiles and checks are just out of range.
  first = Char(u8('a' + rng.below(round.tiles + 1)))
  second = Char(u8('a' + rng.below(round.tiles + 1)))
  number = 1 + rng.below(round.checks + 1)
  lines: List<Text> = [
    "tie {first}{second}",
    "tie {first}-{second}",
    "slide {first}{second}",
    "cut {number}",
    "go",
    "erase {first}{second}",
    "erase {first}-{second}",
    "lit {first}",
    "dark {second}",
    "mix 1 {number}",
    "hint",
    "hint",
    "done",
    "show",
    "tip",
    "odds",
    "again",
    "help",
  ]
  lines[rng.below(lines.size)]
}

// A line that has these words after a command that takes tiles, in any order and any capitals.
fn random_list_line(edit rng: random.Rng, take words: List<Text>) -> Text {
  verbs: List<Text> = ["tie ", "slide ", "erase ", "lit ", "dark "]
  gaps: List<Text> = [" ", ",", ", ", "\t", " and "]
  rng.shuffle(edit words)
  var typed = copy verbs[rng.below(verbs.size)]
  for index, word in words {
    if index > 0 { typed.add(gaps[rng.below(gaps.size)]) }
    typed.add(word)
  }

  typed.bytes
    .map(byte => if rng.chance(0.2) { "{Char(byte)}".upper_ascii() } else { "{Char(byte)}" })
    .join("")
}

fn ends_with_line(report: Str, line: Str) -> Bool {
  report.contains(".\n{line}\n\nYour threads are as you left them.")
}

fn too_wide(reply: Str) -> List<Text> {
  reply.lines().filter(line => line.char_count() > 78).map(line => copy line)
}

// Commands that work at any time

test "the help lists erase, odds and again after go" {
  var game = at_level(3)
  expect game.respond("help").contains("""
      go           light the tiles, and face the opponent
      erase abd    face a friend, who erases a, b and d
      odds         count the erasures that your threads survive
      again        replay your last repair, with the same lights and erased tiles
    While you repair:
    """)
}

test "skipping moves on, and ends the game at the last level" {
  var game = at_level(7)
  expect game.respond("skip").contains("Level 8 of 8") and not game.is_over
  expect game.respond("skip").contains("last round") and game.is_over
}

// Words in lists

test "the word and spends no knots, though a longer word that holds it does" {
  var game = at_level(7)
  expect game.respond("tie a, b and d").ends_with("7 checks and 29 knots left.\n")
  _ = game.enter(["tie band", "tie adn"])
  expect game.respond("tie and") == unreadable_tiles
  _ = game.respond("tie a,and,b")
  expect game.respond(each("cut 1 and 1", "cut and")) == unreadable_checks
  expect game.design.threads == [0b1011, 0b10_0000_0000_1011, 0b10_0000_0000_1001, 0b11]
  _ = game.respond("cut 1, 2 and 4")
  expect game.design.threads == [0b10_0000_0000_1001]
}

test "a round can be won with lists that have the word and" {
  var game = Game(levels, 1, 2)
  expect game.enter(["tie a and b", "tie B AND c", "go"])
    .starts_with("The opponent erases a and b.")
  expect game.respond("mix 1 and 2") == """

              a b c
           1  ?─?    even
           2    ?─●  even
         mix  ?───●  even


    """
  expect game.respond("dark and") == unreadable_tiles
  reply = game.respond("lit a and b")
  expect reply.starts_with("Yes, a is lit.\nYes, b is lit.\n") and reply.contains("Patched!")
}

test "two answers on one line are refused, and don't lose the repair" {
  var game = at_level(8)
  expect game.enter(["slide abcdehkm", "erase abdkr", "lit a, dark b"]) == one_answer_a_line
  expect game.respond("dark b and LIT a") == one_answer_a_line
  expect game.enter(["lit a and r", "dark b, d and k"]).contains("You win this one")
}

test "lit or dark in a list of tiles is the first complaint, whether tying or repairing" {
  var game = at_level(2)
  expect game.respond(each("dark a lit b", "erase all dark")) == one_answer_a_line
  expect game.enter(["tie ab", "tie bc", "go", "lit a; dark b"]) == one_answer_a_line
  expect game.respond("lit all") == unreadable_tiles
  expect game.enter(["dark b", "lit a"]).contains("Patched!")
}

test "all and to aren't read as tiles, though other words are" {
  var game = at_level(8)
  expect game.respond(each("tie ALL", "tie a to d", "slide a,to,d")) == unreadable_tiles
  _ = game.enter(["tie ot", "tie til", "tie darker"])
  expect game.design.threads.map(thread => model.spelled(thread)) == ["ot", "ilt", "adekr"]
  expect game.respond(each("cut all", "cut 1 lit", "mix dark")) == unreadable_checks
}

test "a list of tiles with lit, dark, all or to is refused, and changes nothing" (seed: u64) {
  var rng = random.new(seed)
  var game = custom_game(roomy_round(26, erasures: 26), seed)

  // Any letter could be acted on, since there's thread to spare or every tile is erased.
  if rng.chance(0.5) { _ = game.enter(["slide a", "erase a-z"]) }
  before = copy game
  english: List<Text> = ["lit", "dark", "all", "to"]
  others: List<Text> = ["a", "k", "b-d", "ot", "darker", "1", "d-b", "a;"]
  for _ in 0..10 {
    list = rng.sample(english, rng.between(1, 2)) + rng.sample(others, rng.below(4))
    has_an_answer = list.has("lit") or list.has("dark")
    expect game.respond(random_list_line(edit rng, list))
      == if has_an_answer { one_answer_a_line } else { unreadable_tiles }
    expect game.design == before.design and game.last_puzzle == before.last_puzzle
    expect game.repair?.evidence.hidden == before.repair?.evidence.hidden
  }
}

// Any play

test "any play keeps to the round's terms, and gets a reply" (seed: u64) {
  var rng = random.new(seed)
  tiles = if rng.chance(0.7) { 1 + rng.below(6) } else { 1 + rng.below(26) }
  round = Round {
    tiles,
    checks: 1 + rng.below(tiles),
    knots: rng.below(4 * tiles),
    erasures: 1 + rng.below(tiles),
  }

  var game = custom_game(round, seed)
  for _ in 0..40 {
    expect not game.respond(random_line(edit rng, round)).is_blank()
    expect game.design.threads.size <= round.checks
    expect game.design.threads.sum(thread => thread.count_ones()) <= round.knots
    if game.repair is some(repair) { expect 1 <= repair.erased.count_ones() <= round.erasures }
    if game.is_over { return }
  }
}

test "no line of any reply is wider than 78 columns" (seed: u64) {
  var rng = random.new(seed)
  count = if rng.chance(0.5) { 26 } else { 1 + rng.below(26) }
  round = Round { tiles: count, checks: 26, knots: 1 << 56, erasures: 1 + rng.below(26) }
  var game = custom_game(round, seed)
  game.design.tie(model.random_threads(edit rng, count))
  expect too_wide(game.opening()) == []
  for _ in 0..20 {
    expect too_wide(game.respond(random_line(edit rng, round))) == []
    if game.is_over { return }
  }
}

test "no line of a level's own text is wider than 78 columns" {
  index = each(0..levels.size)
  var game = Game(levels, index, 1)
  expect too_wide(game.opening()) == []
  for line in ["tip", "tip"] + solution_lines(index + 1) + ["go"] {
    expect too_wide(game.respond(line)) == []
  }

  reply = game.follow_hints()
  expect reply.contains("Patched!") and too_wide(reply) == []
}
