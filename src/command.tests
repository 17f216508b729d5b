test parse {
  "tie abd"       => :tying(:tie(0b1011))
  "  TIE\ta-c  e" => :tying(:tie(0b1_0111))
  "slide ac"      => :tying(:slide(0b101))
  "cut 1 26"      => :tying(:cut(0x200_0001))
  "go"            => :tying(:go)
  "lit b"         => :repairing(:mark(0b10, true))
  "dark a c"      => :repairing(:mark(0b101, false))
  "mix 3,1"       => :repairing(:mix(0b101))
  ""              => :general(:show)
  "exit"          => :general(:quit)
}

test "a mistake is named" {
  expect parse(each("knot a", "tiea", "é")) fails :unknown
  expect parse(each("tie", "lit 1", "dark c-a")) fails :bad_tiles
  expect parse(
    each("cut", "cut 0", "cut -1", "mix 27", "mix 1 1", "mix a", "cut 99999999999999999999")
  ) fails :bad_checks
  expect parse("go on") fails :extra_words
}
