// Shows the weakness behind a defeat. This is the only place where a tile is called unrecoverable,
// and it takes the tiles' names from the boards that it draws.
import ./evidence { Evidence }
import ./picture
import ./repair { Repair }
import ./solver { Twins }
import ./tiles { Tiles, is_single }
import ./words { say, tile_list }

pub fn of_defeat(repair: Repair) -> Text {
  evidence = repair.evidence
  twins = solver.all_twins(evidence)
  var report = if twins.is_empty() { "" } else { of_twins(evidence, twins) }
  if solver.next_step(evidence, evidence.hidden) is some(step) {
    missed = tile_list(evidence.hidden & ~disputed(twins))
    report.add(say("You could still have restored {missed}. {words.working(evidence, step)}"))
  }

  if repair.slips != 0 { report.add(say("You slipped on {tile_list(repair.slips)}.")) }
  if twins.is_empty() { report.add(say("Your threads were strong enough.")) }
  report
}

// All of the twins have the same first board.
pub fn of_twins(evidence: Evidence, twins: [Twins]) -> Text {
  require twins.size > 0

  boards = [twins[0].first] + twins.map(pair => pair.second)
  var report = say(
    "Unrecoverable: {tile_list(disputed(twins))}. "
      + "These boards disagree, and each fits every visible tile and every check."
  )
  report.add("\n{picture.of_boards(evidence, boards)}\n")
  for index, pair in twins {
    report.add(say("Boards 1 and {index + 2}: {weakness(pair.disputed())}"))
  }

  report
}

// Why no check notices when all of these tiles are flipped.
fn weakness(spot: Tiles) -> Text {
  names = tile_list(spot)
  if is_single(spot) { return "no thread touches {names}." }
  if spot.count_ones() == 2 {
    return "{names} are in the same checks, so flipping both changes none."
  }

  "each check holds an even number of {names}, so flipping them all changes none."
}

fn disputed(twins: [Twins]) -> Tiles {
  var tiles: Tiles = 0
  for pair in twins { tiles |= pair.disputed() }
  tiles
}
