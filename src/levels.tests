import ./design { Design }
import ./solver
import ./tiles

// A way to win each level. A single pattern is slid along the row.
pub const solutions: List<List<Text>> = [
  ["a-e"],
  ["ab"],
  ["ade", "bdf", "cef"],
  ["aceg", "bcfg", "defg"],
  ["abc", "def", "ghi", "adg", "beh"],
  ["afgh", "begh", "cefh", "defg"],
  ["abdh"],
  ["a-ehkm"],
]

fn solved(index: Int, extra_erasures: Int) -> Design {
  round = levels[index].round
  var design = Design(Round { ..round, erasures: round.erasures + extra_erasures })
  threads = solutions[index].map(text => tiles.parse(text) else panic("a solution has a typo"))
  if threads is [pattern] { design.slide(pattern) } else { design.tie(threads) }
  design
}

test "every level can be won, with no thread or check to spare" {
  design = solved(each(0..levels.size), 0)
  expect design.knots_left() == 0 and design.threads.size == design.round.checks
  expect solver.all_twins(design.attack(0)).is_empty()
}

// These codes' distances are known from the literature, so this tests the search at its real size.
test "one more erasure would beat each solution" {
  design = solved(each(0..levels.size), 1)
  expect solver.all_twins(design.attack(0)).map(twins => twins.disputed().count_ones())
    == [design.round.erasures]
}
