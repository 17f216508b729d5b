test parse {
  "abd"     => 0b1011
  "D b,a"   => 0b1011
  "a AND b" => 0b11
  "aa"      => 0b1
  "b-dg"    => 0b100_1110
  "a-z"     => 0x3ff_ffff
  ""        => none
  "d-b"     => none
  "a-"      => none
  "-a"      => none
  "a1"      => none
  "é"       => none
}

test "a set's letters read back as the same set" (mask: u32) {
  tiles = (mask & row_of(max_tiles)) | bit(max_tiles - 1)
  expect parse(members(tiles).map(tile => letter(tile)).join("")) == tiles
}

test "the lowest bit is the first member" (mask: u32) {
  expect members(lowest(mask)) == members(mask).first_items(1)
}
