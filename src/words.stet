// Puts the game's findings into sentences.
import ./design { Design, Refusal, Round }
import ./tiles { Tiles, letter }

const page_width = 78

pub const welcome = """
  THE PARITY PATCHING GAME

  Tie threads across a row of tiles. Then the tiles are lit at random, and each
  thread becomes a check, which remembers whether an odd number of its tiles are
  lit. An opponent who has studied your threads erases the tiles that you can
  least recover. Restore them all to win. Type help for the commands.

  """

pub const help = """
  While you tie:
    tie abd      tie a check to a, b and d, for a knot each (a-d is a range)
    slide abd    tie abd, bce, cdf and so on, to the end of the row
    cut 2        cut check 2 and get its thread back
    clear        cut every check
    tip          get advice on this level
    go           light the tiles, and face the opponent
  At any time:
    show, help, skip (to the next level) and quit

  """

// Breaks a paragraph into lines that fit a terminal.
pub fn say(paragraph: Str) -> Text {
  var text = "", width = 0
  for word in paragraph.words() {
    if width > 0 {
      is_full = width + 1 + word.char_count() > page_width
      text.add(if is_full { "\n" } else { " " })
      width = if is_full { 0 } else { width + 1 }
    }

    text.add(word)
    width += word.char_count()
  }

  text + "\n"
}

pub fn terms(round: Round) -> Text {
  checks = round.checks.with_noun("check", "checks")
  knots = round.knots.with_noun("knot", "knots")
  erasures = round.erasures.with_noun("tile", "tiles")
  say("You have {checks} and {knots}. The opponent may erase {erasures}.")
}

pub fn supplies(design: Design) -> Text {
  checks = (design.round.checks - design.threads.size).with_noun("check", "checks")
  say("{checks} and {design.knots_left().with_noun("knot", "knots")} left.")
}

pub fn refusal(design: Design, reason: Refusal) -> Text {
  say(match reason {
    :off_the_row(strays) => off_the_row(strays)
    :too_many_checks => "This round allows only {design.round.checks.with_noun("check", "checks")}."
    :too_little_thread(needed) =>
      "That takes {needed.with_noun("knot", "knots")}, and you have {design.knots_left()} left."
  })
}

pub fn off_the_row(strays: Tiles) -> Text { "There's no tile {letter(strays.trailing_zeros())}." }
