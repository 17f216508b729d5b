// Draws the row of tiles, with a thread under it for each check.
import ./design { Design }
import ./evidence { Check, Checks, Evidence, are_among }
import ./tiles { Tiles, are_lettered, has, letter, members, run_together }

pub const page_width = 78
const label_width = 8

pub fn of_design(design: Design) -> Text {
  row = design.round.row()
  var picture = letters(row)
  for index, thread in design.threads {
    picture.add(line("{index + 1}", strung(row, thread, _ => "◆"), ""))
  }

  loose = members(row).filter(tile => not design.threads.any(thread => has(thread, tile)))
  if not loose.is_empty() {
    picture.add(line("loose", spaced(row, tile => if loose.has(tile) { "·" } else { " " }), ""))
  }

  picture
}

pub fn of_evidence(evidence: Evidence) -> Text {
  var picture = letters(evidence.row) + visible_row(evidence)
  for index, check in evidence.checks { picture.add(check_line(evidence, "{index + 1}", check)) }
  picture
}

// The chosen checks, and under them their sum.
pub fn of_mix(evidence: Evidence, chosen: Checks) -> Text {
  proved require are_among(chosen, evidence.checks.size)

  var picture = letters(evidence.row)
  for index in members(chosen) {
    picture.add(check_line(evidence, "{index + 1}", evidence.checks[index]))
  }

  picture + check_line(evidence, "mix", evidence.combine(chosen))
}

// What's visible, and under it some ways to fill it in. Each is compared with the first.
pub fn of_boards(evidence: Evidence, boards: [Tiles]) -> Text {
  proved require every board in boards { are_lettered(board) }

  var picture = letters(evidence.row) + visible_row(evidence)
  for index, board in boards {
    flipped = run_together(board ^ boards[0])
    note = if index == 0 { "" } else { "flips {flipped}" }
    picture.add(board_lines(evidence.row, "board {index + 1}", board, note))
  }

  picture
}

pub fn parity(check: Check) -> Str {
  if check.is_odd { "odd" } else { "even" }
}

fn visible_row(evidence: Evidence) -> Text {
  line("tiles", spaced(evidence.row, tile => face(evidence, tile)), "")
}

fn check_line(evidence: Evidence, label: Str, check: Check) -> Text {
  line(label, strung(evidence.row, check.tiles, tile => face(evidence, tile)), parity(check))
}

// A note that doesn't fit beside the board goes under it.
fn board_lines(row: Tiles, label: Str, board: Tiles, note: Str) -> Text {
  cells = spaced(row, tile => light(board, tile))
  beside = line(label, cells, note)
  if beside.trim_end().char_count() <= page_width { return beside }
  line(label, cells, "") + line("", note, "")
}

fn face(evidence: Evidence, tile: Int) -> Text {
  if has(evidence.hidden, tile) { "?" } else { light(evidence.lit, tile) }
}

fn light(board: Tiles, tile: Int) -> Text {
  if has(board, tile) { "●" } else { "○" }
}

fn letters(row: Tiles) -> Text {
  proved require are_lettered(row)

  line("", spaced(row, tile => letter(tile)), "")
}

fn line(label: Str, cells: Str, note: Str) -> Text {
  "{"{label.pad_start(label_width)}  {cells}  {note}".trim_end()}\n"
}

fn spaced(row: Tiles, cell: fn(Int) -> Text) -> Text { members(row).map(cell).join(" ") }

// A knot at each of the thread's tiles, with a line that joins them.
fn strung(row: Tiles, thread: Tiles, knot: fn(Int) -> Text) -> Text {
  var cells = ""
  for tile in members(row) {
    has_started = thread.trailing_zeros() < tile
    between = if has_started and tile < thread.bit_width() { "─" } else { " " }
    if tile > 0 { cells.add(between) }
    cells.add(if has(thread, tile) { knot(tile) } else { between })
  }

  cells
}
