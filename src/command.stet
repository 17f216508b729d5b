// Reads the lines that the player types.
import ./evidence { Checks }
import ./tiles { Tile, Tiles, are_lettered, bit, max_tiles }

pub type Command = general(General) | tying(Tying) | repairing(Repairing)

pub type General = show | help | skip | quit

pub type Tying =
  | tie(Tiles)
  | slide(Tiles)
  | cut(Checks)
  | clear
  | tip
  | go
  | erase(Tiles)
  | odds
  | again

pub type Repairing = mark(Tiles, is_lit: Bool) | mix(Checks) | hint | done

pub table Mistake | message: Str {
  unknown         | "I don't know that command. Type help for the list."
  bad_tiles       | "Name the tiles by letter, as in abd or a-d."
  two_answers     | "Put each lit or dark on a line of its own."
  bad_checks      | "Name the checks by number, each once, as in 2 or 1 3."
  extra_words     | "That command takes nothing after it."
}

pub fn parse(line: Str) -> Command {
  claim if succeeds
      and result is :tying(:tie(named) | :slide(named) | :erase(named))
        | :repairing(:mark(named, _)) {
    are_lettered(named)
  }

  lowered = line.lower_ascii()
  words = lowered.words().list()
  [verb, ..] = words else return :general(:show)
  rest = words[1..].join(" ")
  match verb {
    "tie" => :tying(:tie(parse_tiles(rest)))
    "slide" => :tying(:slide(parse_tiles(rest)))
    "cut" => :tying(:cut(parse_checks(rest)))
    "erase" => :tying(:erase(parse_tiles(rest)))
    "lit" => :repairing(:mark(parse_tiles(rest), true))
    "dark" => :repairing(:mark(parse_tiles(rest), false))
    "mix" => :repairing(:mix(parse_checks(rest)))
    else => {
      command = one_word(verb) else fail Mistake.unknown
      if not rest.is_empty() { fail Mistake.extra_words }
      command
    }
  }
}

table one_word(verb: Str) -> Command? {
  "show"           => :general(:show)
  "help" or "?"    => :general(:help)
  "skip"           => :general(:skip)
  "quit" or "exit" => :general(:quit)
  "clear"          => :tying(:clear)
  "tip"            => :tying(:tip)
  "go"             => :tying(:go)
  "odds"           => :tying(:odds)
  "again"          => :tying(:again)
  "hint"           => :repairing(:hint)
  "done"           => :repairing(:done)
  else             => none
}

// Goes through a list of tiles or checks, which is in lower case by now. Spaces and commas set its
// items apart, and so does the word "and".
fn for_each_item<E>(list: Str, visit: fn(Str) fails E) {
  for item in list.replace(",", " ").words() {
    if item != "and" { visit(item) }
  }
}

// Reads letters and ranges in any order, such as "abd", "a b d", "a-d, g" or "a and b". The game
// never writes a list as one of the words that are refused, since it puts letters in order, each
// once.
fn parse_tiles(list: Str) -> Tiles {
  claim if succeeds { are_lettered(result) and result != 0 }

  for_each_item(list, item => if item is "lit" | "dark" { fail Mistake.two_answers })

  var named: Tiles = 0
  for_each_item(list, item => {
    if item is "all" | "to" { fail Mistake.bad_tiles }
    named |= parse_letters(item) else fail Mistake.bad_tiles
  })

  if named == 0 { fail Mistake.bad_tiles }
  named
}

// Reads one item, such as "abd" or "b-dg".
fn parse_letters(item: Str) -> Tiles? {
  claim if result is some(named) { are_lettered(named) }

  var named: Tiles = 0, at = 0
  while at < item.size {
    is_range = item.get(at + 1) == '-'
    first = try parse_letter(item[at])
    last = if is_range { try parse_letter(try item.get(at + 2)) } else { first }
    if last < first { return none }
    named |= bit(last + 1) - bit(first)
    at += if is_range { 3 } else { 1 }
  }

  named
}

fn parse_letter(byte: u8) -> Tile? { Tile.of(Int(byte) - 'a') }

// A repeated number is refused, since mixing a check with itself would cancel it.
fn parse_checks(list: Str) -> Checks {
  var checks: Checks = 0
  for_each_item(list, item => {
    number = item.to_int() else fail Mistake.bad_checks
    if not (1 <= number <= max_tiles) or tiles.has(checks, number - 1) { fail Mistake.bad_checks }
    checks |= bit(number - 1)
  })

  if checks == 0 { fail Mistake.bad_checks }
  checks
}
