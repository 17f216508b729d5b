import ./command { tiles_in }
import ./design { Design }
import ./game { Game }
import ./model
import ./solver
import ./tiles

// A way to win each level. A single pattern is slid along the row.
pub const solutions: List<List<Text>> = [
  ["a-e"],
  ["ab"],
  ["ade", "bdf", "cef"],
  ["aceg", "bcfg", "defg"],
  ["abc", "def", "ghi", "adg", "beh"],
  ["afgh", "begh", "cefh", "defg"],
  ["abdh"],
  ["a-ehkm"],
]

fn solved(index: Int, extra_erasures: Int) -> Design {
  round = levels[index].round
  var design = Design(Round { ..round, erasures: round.erasures + extra_erasures })
  threads = solutions[index].map(text => tiles_in(text) else panic("a solution has a typo"))
  if threads is [pattern] { design.slide(pattern) } else { design.tie(threads) }
  design
}

test "every level can be won, with no thread or check to spare" {
  design = solved(each(0..levels.size), 0)
  expect design.knots_left() == 0 and design.threads.size == design.round.checks
  expect solver.all_twins(design.attack(0)).is_empty()
}

test "each solution survives every erasure that's allowed, tried one by one" {
  design = solved(each(0..levels.size), 0)
  allowed = model.small_subsets(design.round.tiles, design.round.erasures)
  expect model.unnoticed_flips(allowed, design.threads) == [0]
}

test "the opponent leaves each solution at most one check to start from" {
  design = solved(each(0..levels.size), 0)
  erased = design.attack(0).hidden
  expect design.threads.count(thread => (thread & erased).count_ones() == 1) <= 1
}

// These codes' distances are known from the literature, so this tests the search at its real size.
test "one more erasure would beat each solution" {
  design = solved(each(0..levels.size), 1)
  expect solver.all_twins(design.attack(0)).map(twins => twins.disputed().count_ones())
    == [design.round.erasures]
}

// The patterns that a tip allows: the tiles that it names, and some more between the last two.
fn patterns_in(tip: Str) -> List<u32> {
  var named = model.named_tiles(tip)
  for word in tip.replace(",", " ").words() {
    if word.has('-') { named |= tiles_in(word) else panic("a tip has a typo") }
  }

  [.., from, to] = tiles.members(named) else panic("a tip names both ends of its gap")
  more = number_in(model.between(tip, " and ", " in between"))
  model.subsets(to - from - 1)
    .filter(knots => knots.count_ones() == more)
    .map(knots => named | (knots << (from + 1)))
    .filter(pattern => not (tip.contains("no distance used twice") and repeats_a_distance(pattern)))
}

fn number_in(phrase: Str) -> Int {
  if model.named_numbers(phrase) is [number] { return number }

  numbers: List<Text> = ["one", "two", "three", "four", "five", "six", "seven", "eight", "nine"]
  1
    + (numbers.find_where(number => phrase.lower_ascii().contains(number))
      else panic("no number in {phrase}"))
}

fn repeats_a_distance(pattern: u32) -> Bool {
  List
    .filled_by(25, distance => pattern & (pattern >> (distance + 1)))
    .any(pairs => pairs.count_ones() > 1)
}

fn wins_when_slid(level: Level, pattern: u32) -> Bool {
  var design = Design(level.round)
  design.slide(pattern) catch _ { return false }
  solver.all_twins(design.attack(0)).is_empty()
}

fn winners_among(level: Level, patterns: [u32]) -> List<Text> {
  patterns.filter(pattern => wins_when_slid(level, pattern)).map(pattern => model.spelled(pattern))
}

test "the tip of level 7 leaves six patterns, of which two win" {
  patterns = patterns_in(levels[6].tip)
  expect patterns.size == 6 and winners_among(levels[6], patterns) == ["abdh", "aegh"]
}

test "the tip of level 8 leaves 21 patterns, of which one wins" {
  patterns = patterns_in(levels[7].tip)
  knots = number_in(model.between(levels[7].tip, "Slide ", " knots"))
  expect patterns.all(pattern => pattern.count_ones() == knots)
  expect patterns.size == 21 and winners_among(levels[7], patterns) == ["abcdehkm"]
}

// The levels whose first tip describes a pattern to slide.
pub fn levels_with_a_pattern() -> List<Int> {
  List
    .filled_by(levels.size, index => index)
    .filter(index => levels[index].tip.starts_with("Slide"))
}

test "a tip that describes a pattern says truly how many fit it, and how many of those win" {
  index = each(levels_with_a_pattern())
  var game = Game(levels, index, 1)
  tip = game.respond("tip").replace("\n", " ")
  patterns = patterns_in(tip)
  expect tip.contains(" patterns ") and tip.contains(" win.")

  words = tip.lower_ascii().words().map(word => copy word)
  fitting = words[(words.find("patterns") else panic("it counts the patterns")) - 1]
  winning = words[(words.find("only") else panic("it counts the winners")) + 1]
  expect number_in(fitting) == patterns.size
  expect number_in(winning) == winners_among(levels[index], patterns).size
}

// Every way to win a round, apart from the order of its tiles, that has these threads on its first
// `placed` tiles. The next tile is put in each set of checks from `first` on.
fn winners(round: Round, threads: [u32], placed: Int, first: Int) -> List<List<u32>> {
  if threads.sum(thread => thread.count_ones()) + round.tiles - placed > round.knots { return [] }
  if model.unnoticed_flips(model.small_subsets(placed, round.erasures), threads) != [0] {
    return []
  }

  if placed == round.tiles { return [copy threads] }

  var found = List<List<u32>>()
  for checks in first..1 << round.checks {
    tied = List.filled_by(round.checks, at => threads[at] | (u32((checks >> at) & 1) << placed))
    found.append(winners(round, tied, placed + 1, checks))
  }

  found
}

// Neither reordering the tiles nor mixing the checks changes these, so they tell codes apart.
fn blind_spot_sizes(round: Round, threads: [u32]) -> List<Int> {
  model.unnoticed_flips(model.subsets(round.tiles), threads).map(flip => flip.count_ones()).sorted()
}

// Levels 7 and 8 have too many ways to tie them.
test "a lesson names the player's code only if every winner has the same blind spot sizes" {
  index = each(0..6)
  round = levels[index].round
  codes = Set.of(
    winners(round, List.filled(round.checks, u32(0)), 0, 0)
      .map(threads => blind_spot_sizes(round, threads))
  )
  expect codes.has(blind_spot_sizes(round, solved(index, 0).threads))
  if levels[index].lesson.starts_with("That's") { expect codes.size == 1 }
}

// Whether a tip's words let the next tile have this set of checks, given the earlier tiles' sets.
fn may_add(tip: Str, earlier: [u32], checks: u32) -> Bool {
  if tip.contains("Tie every tile") and checks == 0 { return false }
  if tip.contains("in an odd number of checks") and checks.count_ones() % 2 == 0 { return false }
  wants_its_own = tip.contains("a set of checks that no other tile has")
    or tip.contains("some check has to hold one and not the other")
  not (wants_its_own and earlier.has(checks))
}

// Every way to give the rest of the tiles their sets of checks as the tip says, apart from the
// order of the tiles, and with any amount of thread.
fn ways_to_follow(level: Level, earlier: [u32]) -> List<List<u32>> {
  if earlier.size == level.round.tiles { return [copy earlier] }
  model.subsets(level.round.checks)
    .filter(checks => checks >= (earlier.last() else 0) and may_add(level.tip, earlier, checks))
    .flat_map(checks => ways_to_follow(level, earlier + [checks]))
}

// The threads that put each tile in its set of checks.
fn threads_for(round: Round, sets: [u32]) -> List<u32> {
  List.filled_by(round.checks, check => {
    var thread: u32 = 0
    for tile, checks in sets {
      if model.holds(checks, check) { thread |= u32(1) << tile }
    }

    thread
  })
}

test "any threads that do all that the tip of level 2, 3 or 6 says survive every erasure" {
  level = levels[each(2, 3, 6) - 1]
  round = level.round
  allowed = model.small_subsets(round.tiles, round.erasures)
  ways = ways_to_follow(level, []).map(sets => threads_for(round, sets))
  for threads in ways { expect model.unnoticed_flips(allowed, threads) == [0] }
  expect ways.any(threads => threads.sum(thread => thread.count_ones()) <= round.knots)
}
