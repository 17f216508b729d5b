// The sentences of the game's replies. The report of a defeat is worded in postmortem.stet, a line
// that can't be read in command.stet, and each level's tips and lesson in levels.stet.
import ./design { Design, Refusal, Round }
import ./evidence { Checks, Evidence }
import ./levels { Level }
import ./odds { Odds }
import ./picture { page_width }
import ./repair { Hint, Rival, is_true_hint }
import ./solver { Deduction, is_explained }
import ./tiles { Tile, Tiles, are_lettered, bit, is_single, letter, members, run_together }

pub const welcome = """
  THE PARITY PATCHING GAME

  Tie threads across a row of tiles. Then the tiles are lit at random, and each
  thread becomes a check, which remembers whether an odd number of its tiles are
  lit. An opponent who has studied your threads erases the tiles that you can
  least recover. Restore them all to win. Type help for the commands.

  """

pub const help = """
  While you tie:
    tie abd      tie a check to a, b and d, for a knot each (a-d is a range)
    slide abd    tie abd, bce, cdf and so on, to the end of the row
    cut 2        cut check 2 and get its thread back
    clear        cut every check
    tip          get advice on this level
    go           light the tiles, and face the opponent
    erase abd    face a friend, who erases a, b and d
    odds         count the erasures that your threads survive
    again        replay your last repair, with the same lights and erased tiles
  While you repair:
    lit c        say that c was lit (name several tiles if you like)
    dark c       say that c was dark
    mix 1 3      add checks together, which cancels tiles that come up in pairs
    hint         find out where to look, and ask again for the answer
    done         stop, and see what went wrong
  At any time:
    show, help, skip (to the next level) and quit

  """

// Breaks a paragraph into lines that fit a terminal.
pub fn say(paragraph: Str) -> Text {
  var text = "", width = 0
  for word in paragraph.words() {
    if width > 0 {
      is_full = width + 1 + word.char_count() > page_width
      text.add(if is_full { "\n" } else { " " })
      width = if is_full { 0 } else { width + 1 }
    }

    text.add(word)
    width += word.char_count()
  }

  text + "\n"
}

pub const how_to_tie = say("Tie a check, as in tie a-c, and type go when you're ready.")

pub const how_to_repair =
  say("Restore what you can with lit and dark. If you're stuck, try hint or done.")

pub const nothing_erased = say("Nothing is erased yet. Tie your checks, and then type go.")
pub const nothing_to_replay = say("There's no repair to replay yet.")
pub const still_repairing = say("Finish this repair first, or type done to give it up.")
pub const guess = say("That would be a guess.")
pub const no_hint = say("No check or mix of checks has just one unknown. Type done to see why.")

pub const try_again =
  say("Your threads are as you left them. Change them if you like, and type go.")

pub const farewell = say("That was the last round. Thanks for playing.")

pub fn heading(level: Level, number: Int, level_count: Int) -> Text {
  place = if level_count > 1 { "Level {number} of {level_count}: " } else { "" }
  "══ {place}{level.title} ══\n"
}

pub fn way_back(number: Int) -> Text { say("To come back here, start with --level {number}.") }

pub fn terms(round: Round) -> Text {
  checks = round.checks.with_noun("check", "checks")
  knots = round.knots.with_noun("knot", "knots")
  erasures = round.erasures.with_noun("tile", "tiles")
  say("You have {checks} and {knots}. The opponent may erase {erasures}.")
}

pub fn supplies(design: Design) -> Text {
  checks = (design.round.checks - design.threads.size).with_noun("check", "checks")
  say("{checks} and {design.knots_left().with_noun("knot", "knots")} left.")
}

pub fn refusal(design: Design, reason: Refusal) -> Text {
  proved require if reason is :off_the_row(strays) { strays != 0 and are_lettered(strays) }

  say(match reason {
    :off_the_row(strays) => "There's no tile {letter(strays.trailing_zeros())}."
    :no_such_check(number) => "There's no check {number}."
    :too_many_checks => "This round allows only {design.round.checks.with_noun("check", "checks")}."
    :too_little_thread(needed) =>
      "That takes {needed.with_noun("knot", "knots")}, and you have {design.knots_left()} left."
    :too_many_tiles =>
      "Your friend may erase only {design.round.erasures.with_noun("tile", "tiles")}."
  })
}

pub fn erasure(rival: Rival, evidence: Evidence) -> Text {
  say("{rival.title} erases {tile_list(evidence.hidden)}. (● lit, ○ dark, ? erased)")
}

pub fn already_visible(tiles: Tiles) -> Text {
  proved require are_lettered(tiles)

  say("You can already see {tile_list(tiles)}.")
}

pub fn right_answer(tile: Tile, is_lit: Bool) -> Text {
  say("Yes, {letter(tile)} is {shade(is_lit)}.")
}

pub fn slip(evidence: Evidence, step: Deduction) -> Text {
  proved require is_explained(evidence, step)

  say("That's a slip. {working(evidence, step)}")
}

pub fn won_round(level: Level) -> Text { say("Patched! {level.lesson}") }

pub fn won_only_repair(rival: Rival) -> Text {
  say(match rival {
    :friend => "You win this one, but only beating the opponent wins the round."
    :opponent => "You win this one, but not the round, since another erasure beats your threads."
  })
}

pub fn defeat(rival: Rival) -> Text { say("{rival.title} wins this one.") }

pub fn rating(taken: Int, most: Int) -> Text {
  tiles = taken.with_noun("tile", "tiles")
  say("Your friend took {tiles} for good. The opponent would take {most}.")
}

pub fn survival(odds: Odds) -> Text {
  proved require if odds.first_failure is some(erased) { are_lettered(erased) }

  // `with_noun` would put commas in a long number.
  erasures = if odds.total == 1 { "erasure" } else { "erasures" }
  tiles = odds.size.with_noun("tile", "tiles")
  advice = if odds.first_failure is some(erased) {
    " Try erase {run_together(erased)}."
  } else {
    ""
  }

  say("Your threads survive {odds.survived} of {odds.total} {erasures} of {tiles}.{advice}")
}

pub fn hint(evidence: Evidence, given: Hint) -> Text {
  proved require is_true_hint(evidence, given.step)

  if given.is_worked { return say(working(evidence, given.step)) }

  checks = given.step.checks
  tile = letter(given.step.tile)
  if is_single(checks) {
    return say("Look at check {check_list(checks)}. Its only unknown is {tile}.")
  }

  say("No check has just one unknown, but mixing {check_list(checks)} leaves only {tile}.")
}

// Spells out a deduction. The tile may have been restored since it was made.
pub fn working(evidence: Evidence, step: Deduction) -> Text {
  proved require is_explained(evidence, step)

  source = if is_single(step.checks) { "Check" } else { "The mix of checks" }
  memory = "{source} {check_list(step.checks)} holds {tile_list(step.sum.tiles)}"
  others_lit = (evidence.lit & step.sum.tiles & ~bit(step.tile)).count_ones()
  tile = letter(step.tile)
  "{memory}, with an {picture.parity(step.sum)} number lit. "
    + "Apart from {tile} you can see {others_lit} lit, so {tile} is {shade(step.is_lit)}."
}

pub fn shade(is_lit: Bool) -> Str {
  if is_lit { "lit" } else { "dark" }
}

pub fn tile_list(tiles: Tiles) -> Text {
  proved require are_lettered(tiles)

  in_english(members(tiles).map(tile => letter(tile)))
}

fn check_list(checks: Checks) -> Text { in_english(members(checks).map(index => "{index + 1}")) }

fn in_english(items: [Text]) -> Text {
  if items.size < 2 { return items.join("") }
  "{items[..items.size - 1].join(", ")} and {items[items.size - 1]}"
}
