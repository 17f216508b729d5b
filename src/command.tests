import ./model

// The tiles that a list names, or none if it's refused as unreadable.
pub fn tiles_in(list: Str) -> Tiles? {
  parsed = parse("tie {list}") catch :bad_tiles { return none }
  :tying(:tie(named)) = parsed else panic("tie was read as another command")
  named
}

test parse {
  "tie abd"       => :tying(:tie(0b1011))
  "  TIE\ta-c  e" => :tying(:tie(0b1_0111))
  "slide ac"      => :tying(:slide(0b101))
  "cut 1 26"      => :tying(:cut(0x200_0001))
  "go"            => :tying(:go)
  "ERASE a,a,B"   => :tying(:erase(0b11))
  "odds"          => :tying(:odds)
  "AGAIN"         => :tying(:again)
  "lit b"         => :repairing(:mark(0b10, true))
  "dark a c"      => :repairing(:mark(0b101, false))
  "mix 3,1"       => :repairing(:mix(0b101))
  ""              => :general(:show)
  "exit"          => :general(:quit)
}

test tiles_in {
  "abd"     => 0b1011
  "D b,a"   => 0b1011
  "a AND b" => 0b11
  "aa"      => 0b1
  "b-dg"    => 0b100_1110
  "a-z"     => 0x3ff_ffff
  ""        => none
  "d-b"     => none
  "a-"      => none
  "-a"      => none
  "a1"      => none
  "é"       => none
}

test "a set's letters read back as the same set" (mask: u32) {
  named = (mask & tiles.longest_row) | bit(max_tiles - 1)
  expect tiles_in(model.spelled(named)) == named
}

test "the whole word and counts as a comma, in capitals or not" {
  gap = each(" and ", " AND ", ",And,", ", and ", "\tand\t", " and and ")
  expect parse("tie a{gap}b") == :tying(:tie(0b11))
  expect parse("slide {gap}a-c{gap}") == :tying(:slide(0b111))
  expect parse("mix 1{gap}3") == :repairing(:mix(0b101))
  expect parse("lit {gap}") fails :bad_tiles
  expect parse("cut {gap}") fails :bad_checks
}

test "a word that only has the letters of and is read letter by letter" {
  expect parse(each("tie adn", "tie a n d", "tie an d", "tie andand", "tie a-and"))
    == :tying(:tie(0b10_0000_0000_1001))
  expect parse(each("tie band", "tie andb", "tie aandb")) == :tying(:tie(0b10_0000_0000_1011))
  expect parse(each("mix 1and2", "mix 1 and2", "mix 1 adn 2")) fails :bad_checks
}

test "a word that only has the letters of lit, dark, all or to is read letter by letter" {
  word = each("lit", "dark", "all", "to")
  backward = word.bytes.reversed().into_text() else panic("it's ASCII")
  near = each("a{word}", "{word}s", "{word}{word}", "{word[..1]} {word[1..]}", backward)
  var named: Tiles = 0
  for byte in near.replace(" ", "").bytes { named |= u32(1) << (byte - 'a') }
  expect parse("tie {near}") == :tying(:tie(named))
}

test "a mistake is named" {
  expect parse(each("knot a", "tiea", "é")) fails :unknown
  expect parse(each("tie", "lit 1", "dark c-a", "erase", "erase and")) fails :bad_tiles
  expect parse(
    each("cut", "cut 0", "cut -1", "mix 27", "mix 1 1", "mix a", "cut 99999999999999999999")
  ) fails :bad_checks
  expect parse(each("go on", "go and", "odds 2", "again 2")) fails :extra_words
}
