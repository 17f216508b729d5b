import ./evidence { observe }
import ./model
import ./tiles { row_of }

test "a board's note is beside it if that fits in 78 columns, and otherwise starts under tile a" {
  for count in 1..=26 {
    row = row_of(count)
    for flips in 1..=count {
      board = " board 2 {" ●".repeat(flips)}{" ○".repeat(count - flips)}"
      note = "flips {model.spelled(row_of(flips))}"
      gap = if "{board}  {note}".char_count() <= 78 { "  " } else { "\n{" ".repeat(10)}" }
      expect of_boards(observe(row, 0, [], row), [0, row_of(flips)])
        .ends_with("\n{board}{gap}{note}\n")
    }
  }
}
