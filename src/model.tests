// Slow, plain versions of the rules, written from SPEC.md. They call none of the program's code.
import random

const punctuation = ascii_set(",.:")

pub fn holds(mask: u32, index: Int) -> Bool { (mask >> index) & 1 == 1 }

// Every subset of a row of this length.
pub fn subsets(tile_count: Int) -> List<u32> { List.filled_by(1 << tile_count, mask => u32(mask)) }

// Every subset that has no more than this many tiles.
pub fn small_subsets(tile_count: Int, most: Int) -> List<u32> {
  var masks: List<u32> = [0]
  for tile in 0..tile_count {
    larger = masks.filter(mask => mask.count_ones() < most).map(mask => mask | (u32(1) << tile))
    masks.append(larger)
  }

  masks
}

// Every board that looks the same as the real one after an erasure.
pub fn lookalikes(tile_count: Int, threads: [u32], board: u32, erased: u32) -> List<u32> {
  subsets(tile_count).filter(other => looks_alike(threads, board, other, erased))
}

pub fn looks_alike(threads: [u32], board: u32, other: u32, erased: u32) -> Bool {
  other & ~erased == board & ~erased
    and threads.all(tied => (other & tied).count_ones() % 2 == (board & tied).count_ones() % 2)
}

// The tiles that some of these boards disagree about.
pub fn disputed(boards: [u32]) -> u32 {
  var tiles: u32 = 0
  for board in boards { tiles |= board ^ boards[0] }
  tiles
}

pub fn random_mask(edit rng: random.Rng, tile_count: Int) -> u32 { u32(rng.below(1 << tile_count)) }

// Generated masks lean toward small numbers, so tests draw their threads from a seed instead.
pub fn random_threads(edit rng: random.Rng, tile_count: Int) -> List<u32> {
  is_sparse = rng.chance(0.3)
  var threads = List<u32>()
  for _ in 0..rng.below(min(tile_count + 1, 26) + 1) {
    mask = random_mask(edit rng, tile_count)
    threads.push(if is_sparse { mask & random_mask(edit rng, tile_count) } else { mask })
  }

  threads
}

pub fn is_stall(threads: [u32], erased: u32) -> Bool {
  erased != 0 and threads.all(tied => (tied & erased).count_ones() != 1)
}

// The sets of tiles, among these, that can be flipped without changing a check.
pub fn unnoticed_flips(flips: [u32], threads: [u32]) -> List<u32> {
  flips.filter(flip => threads.all(tied => (tied & flip).count_ones() % 2 == 0))
}

pub fn lost_tiles(unnoticed: [u32], erased: u32) -> u32 {
  disputed(unnoticed.filter(flip => flip & ~erased == 0))
}

// The tiles' letters, in order and run together.
pub fn spelled(tiles: u32) -> Text {
  var word = ""
  for tile in 0..26 {
    if holds(tiles, tile) { word.push(u8('a' + tile)) }
  }

  word
}

// The tiles that a sentence names, which are its words of one letter.
pub fn named_tiles(text: Str) -> u32 {
  var tiles: u32 = 0
  for word in bare_words(text) {
    if word.size == 1 and 'a' <= word[0] <= 'z' { tiles |= u32(1) << (word[0] - 'a') }
  }

  tiles
}

pub fn named_numbers(text: Str) -> List<Int> { bare_words(text).filter_map(word => word.to_int()) }

fn bare_words(text: Str) -> List<Text> {
  text.words().map(word => copy word.trim_chars(punctuation))
}

// The part of a text that's between two others, whichever lines it's on.
pub fn between(text: Str, start: Str, end: Str) -> Text {
  unwrapped = text.replace("\n", " ")
  (_, some(rest)) = unwrapped.cut_text(start) else panic("no {start} in {text}")
  (part, some(_)) = rest.cut_text(end) else panic("no {end} in {text}")
  part
}
