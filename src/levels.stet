// The built-in rounds, each of which leads to a known repair code.
import ./design { Round }

pub data Level {
  title: Text,
  round: Round,
  tip: Text,
  later_tip: Text? = none,  // for a player who asks again, who otherwise gets the same tip
  lesson: Text,
}

pub const levels: List<Level> = [
  Level {
    title: "One thread",
    round: Round { tiles: 5, checks: 1, knots: 5, erasures: 1 },
    tip: "A tile that no thread touches can't be brought back.",
    lesson: "That's a parity bit. RAID 5 uses one to rebuild a dead disk.",
  },
  Level {
    title: "Two at once",
    round: Round { tiles: 3, checks: 2, knots: 4, erasures: 2 },
    tip: "Tie every tile. Whichever two tiles go, some check has to hold one and not the other.",
    lesson: "That's how a repetition code works: any one tile gives all the rest.",
  },
  Level {
    title: "Fingerprints",
    round: Round { tiles: 6, checks: 3, knots: 9, erasures: 2 },
    tip: "Tie every tile. "
      + "Give each a set of checks that no other tile has, and keep the sets small.",
    lesson: "Two erasures can't hurt when every tile has its own set of checks.",
  },
  Level {
    title: "A perfect fit",
    round: Round { tiles: 7, checks: 3, knots: 12, erasures: 2 },
    tip: "Count from 1 to 7 in binary.",
    lesson: "That's the Hamming code of 1950. Its relatives guard servers' memory.",
  },
  Level {
    title: "Warp and weft",
    round: Round { tiles: 9, checks: 5, knots: 15, erasures: 3 },
    tip: "Fold the row into a square. Do you need every row and every column?",
    lesson: "One way to win is with rows and columns. DVDs use such a product code.",
  },
  Level {
    title: "Knots in knots",
    round: Round { tiles: 8, checks: 4, knots: 16, erasures: 3 },
    tip: "Put each tile in an odd number of checks, so that no three can cancel out. "
      + "Give each a set of checks that no other tile has.",
    lesson: "That's the extended Hamming code. Mariner 9 flew with a larger cousin.",
  },
  Level {
    title: "The sliding comb",
    round: Round { tiles: 15, checks: 8, knots: 32, erasures: 4 },
    tip: "Slide a, h and two knots in between, with no distance used twice. "
      + "Six patterns fit that, and only two win. Ask again to be told one.",
    later_tip: "Type clear, then slide abdh, then go.",
    lesson: "That's a BCH code. A QR code protects its format bits with a close cousin.",
  },
  Level {
    title: "To Jupiter",
    round: Round { tiles: 23, checks: 11, knots: 88, erasures: 6 },
    tip: "Slide eight knots: a-e, m, and two more in between. "
      + "Only one of the 21 patterns that fit will win. Ask again to be told it.",
    later_tip: "Type clear, then slide abcdehkm, then go.",
    lesson: "That's the Golay code. With one more tile, it brought Voyager's pictures home.",
  },
]

pub fn custom_level(round: Round) -> Level {
  Level {
    title: "Your own round",
    round,
    tip: "Not every round can be won. It takes at least a check for each erased tile.",
    lesson: "No erasure that this round allows can beat those checks.",
  }
}
