fn empty_design() -> Design { Design(Round { tiles: 5, checks: 3, knots: 7, erasures: 2 }) }

test "thread can be spent to the last knot, and cutting gives it back" {
  var design = empty_design()
  design.tie([0b1_1111])
  expect design.tie([0b111]) fails :too_little_thread(3)
  design.tie([0b11])
  expect design.knots_left() == 0
  design.cut(0)
  expect design.threads == [0b11] and design.knots_left() == 5
}

test "a check has to be on the row, and within the count" {
  var design = empty_design()
  expect design.tie([0b110_0001]) fails :off_the_row(0b110_0000)
  design.tie([1, 2, 4])
  expect design.tie([8]) fails :too_many_checks
}

test "a pattern slides to the end of the row, or isn't tied at all" {
  var design = empty_design()
  expect design.slide(0b11) fails :too_many_checks
  expect design.slide(0b111) fails :too_little_thread(9)
  expect design.slide(0b10_0001) fails :off_the_row(0b10_0000)
  design.slide(0b101)
  expect design.threads == [0b101, 0b1010, 0b1_0100]
}
