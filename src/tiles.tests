test "the lowest bit is the first member" (mask: u32) {
  expect members(lowest(mask)) == members(mask).first_items(1)
}
