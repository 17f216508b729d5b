// Draws the row of tiles, with a thread under it for each check.
import ./design { Design }
import ./tiles { Tiles, has, letter, members }

const label_width = 7

pub fn of_design(design: Design) -> Text {
  row = design.round.row()
  var picture = letters(row)
  for index, thread in design.threads {
    picture.add(line("{index + 1}", strung(row, thread, _ => "◆"), ""))
  }

  loose = members(row).filter(tile => not design.threads.any(thread => has(thread, tile)))
  if not loose.is_empty() {
    picture.add(line("loose", spaced(row, tile => if loose.has(tile) { "·" } else { " " }), ""))
  }

  picture
}

fn letters(row: Tiles) -> Text { line("", spaced(row, tile => letter(tile)), "") }

fn line(label: Str, cells: Str, note: Str) -> Text {
  "{"{label.pad_start(label_width)}  {cells}  {note}".trim_end()}\n"
}

fn spaced(row: Tiles, cell: fn(Int) -> Text) -> Text { members(row).map(cell).join(" ") }

// A knot at each of the thread's tiles, with a line that joins them.
fn strung(row: Tiles, thread: Tiles, knot: fn(Int) -> Text) -> Text {
  var cells = ""
  for tile in members(row) {
    has_started = thread.trailing_zeros() < tile
    between = if has_started and tile < thread.bit_width() { "─" } else { " " }
    if tile > 0 { cells.add(between) }
    cells.add(if has(thread, tile) { knot(tile) } else { between })
  }

  cells
}
