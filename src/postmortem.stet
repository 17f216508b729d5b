// Reports on a repair that didn't win the round. It shows the weakness behind a defeat and, win or
// lose, how the erasure compares with the others. This is the only place where a tile is called
// unrecoverable.
import ./design { Design }
import ./evidence { Evidence, fits_differ_blindly }
import ./picture
import ./repair { Repair }
import ./solver { Deduction, Twins, disputed, is_explained }
import ./stakes { Stakes }
import ./tiles { Tiles, are_lettered, has, is_single }
import ./weakness { is_blind, is_stall, lost_tiles }
import ./words { say, tile_list }

pub fn of_defeat(repair: Repair, stakes: Stakes) -> Text {
  // Every tile that's lost is declared, and no other.
  claim every tile in 0..32 {
    if repair.evidence.disputes(tile) { declare_unrecoverable called }
  }

  claim before declare_unrecoverable(shown, named, _) {
    identical(shown, repair.evidence)
      and every tile in 0..32 { has(named, tile) == repair.evidence.disputes(tile) }
  }

  // So is every tile that could still have been restored, and a stall that lost none.
  claim every tile in 0..32 {
    if has(repair.evidence.hidden, tile) and not repair.evidence.disputes(tile) {
      declare_missed(repair.evidence) called
    }
  }

  claim (declare_stall_at_start called)
    == (repair.evidence.is_decisive() and is_stall(repair.start.threads(), repair.start.hidden))
  claim before declare_stall_at_start(named) { named == repair.start.hidden }

  // Failing that, a player who could only have gone on by mixing is told so, before what they
  // missed.
  claim (declare_stall_at_end called)
    == (declare_missed called
      and declare_stall_at_start never called
      and is_stall(repair.evidence.threads(), repair.evidence.hidden))
  claim before declare_stall_at_end() { declare_missed never called }

  // The threads are cleared of blame just when they lost nothing.
  claim (declare_strong called) == (repair.evidence.is_decisive() and stakes is :round)
  claim (declare_strong_for_erasure called)
    == (repair.evidence.is_decisive() and stakes is not :round)

  prove are_lettered(repair.erased) and are_lettered(repair.slips)
  evidence = repair.evidence
  twins = solver.all_twins(evidence)
  lost = disputed(twins)
  missed = evidence.hidden & ~lost

  // The stall is chosen by these masks, while the claims speak of the boards that fit.
  prove (lost == 0) == twins.is_empty() by {
    if twins.size > 0 { prove has(lost, twins[0].disputed().trailing_zeros()) }
  }

  prove if missed != 0 { not evidence.disputes(missed.trailing_zeros()) }
  prove if missed != 0 { missed.trailing_zeros() < tiles.max_tiles }
  prove evidence.threads() == repair.start.threads()

  var report = if twins.is_empty() { "" } else { of_twins(evidence, twins) }
  report.add(of_stall(repair, lost, missed))
  if solver.next_step(evidence, evidence.hidden) is some(step) {
    report.add(declare_missed(evidence, missed, step))
  }

  if repair.slips != 0 { report.add(say("You slipped on {tile_list(repair.slips)}.")) }
  if twins.is_empty() {
    report.add(if stakes is :round { declare_strong() } else { declare_strong_for_erasure() })
  }

  report
}

// Names the stall that the repair began with, if no tile was lost. Failing that, it names one that
// the repair ended in, if a tile could still be restored.
fn of_stall(repair: Repair, lost: Tiles, missed: Tiles) -> Text {
  evidence = repair.evidence
  if lost == 0 and evidence.stalls_on(repair.erased) {
    return declare_stall_at_start(repair.erased)
  }

  if missed != 0 and evidence.stalls_on(evidence.hidden) { declare_stall_at_end() } else { "" }
}

// Compares a repair's erasure with the others that the round allows.
pub fn postscript(design: Design, repair: Repair, stakes: Stakes) -> Text {
  proved require design.allows(repair.start) and stakes.are_right(design, repair)
  claim (words.rating called) == (stakes is :friendly)
  claim before words.rating(taken, most) {
    taken == lost_tiles(design.threads, repair.erased).count_ones() and design.loses_at_worst(most)
  }

  // Only the opponent's report has the last line of the odds, and only if it can take tiles for
  // good.
  claim (words.survival called) == (stakes is :weak_threads)
  claim before words.survival(odds) {
    odds.size == min(design.round.erasures, design.round.tiles)
      and odds.are_exact(design.round.row(), design.threads)
  }

  match stakes {
    :round => ""
    :friendly => words.rating(repair.taken_for_good().count_ones(), design.most_lost())
    :weak_threads => {
      all = design.odds()
      words.survival(all[all.size - 1])
    }
  }
}

pub fn of_twins(evidence: Evidence, twins: [Twins]) -> Text {
  require twins.size > 0
  proved require every pair in twins {
    pair.first == twins[0].first
      and pair.second != pair.first
      and evidence.fits(pair.first)
      and evidence.fits(pair.second)
  }

  claim before why_unnoticed(spot) { spot != 0 and is_blind(evidence.threads(), spot) }

  boards = [twins[0].first] + twins.map(pair => pair.second)
  prove every index, pair in twins { boards[0] == pair.first and boards[index + 1] == pair.second }
  var report = declare_unrecoverable(evidence, disputed(twins), boards)
  for index, pair in twins {
    proof fits_differ_blindly(evidence, pair.first, pair.second)
    report.add(say("Boards 1 and {index + 2}: {why_unnoticed(pair.disputed())}"))
  }

  report
}

fn declare_unrecoverable(evidence: Evidence, named: Tiles, boards: [Tiles]) -> Text {
  // The boards that it draws all fit, and the tiles that it names are just those that they dispute.
  proved require every board in boards { evidence.fits(board) }
  proved require every tile in 0..32 {
    has(named, tile) == any board in boards { has(board, tile) != has(boards[0], tile) }
  }

  proof tiles.within_tile_by_tile(named, evidence.row)
  say(
    "Unrecoverable: {tile_list(named)}. "
      + "These boards disagree, and each fits every visible tile and every check."
  ) + "\n{picture.of_boards(evidence, boards)}\n"
}

fn declare_stall_at_start(erased: Tiles) -> Text {
  proved require are_lettered(erased)

  say(
    "Erasing {tile_list(erased)} left no check with just one unknown, "
      + "so the way in was to mix checks."
  )
}

fn declare_stall_at_end() -> Text {
  say("At the end no check had just one unknown, so the way on was to mix checks.")
}

fn declare_missed(evidence: Evidence, missed: Tiles, step: Deduction) -> Text {
  proved require has(missed, step.tile) and is_explained(evidence, step)
  proved require every tile in 0..32 {
    has(missed, tile) == (has(evidence.hidden, tile) and not evidence.disputes(tile))
  }

  proof tiles.within_tile_by_tile(missed, evidence.hidden)
  say("You could still have restored {tile_list(missed)}. {words.working(evidence, step)}")
}

fn declare_strong() -> Text { say("Your threads were strong enough.") }

// A friend or a replay may have missed a weakness that `go` would find.
fn declare_strong_for_erasure() -> Text { say("Your threads were strong enough for that erasure.") }

// Why no check notices when all of these tiles are flipped.
fn why_unnoticed(spot: Tiles) -> Text {
  proved require are_lettered(spot)

  names = tile_list(spot)
  if is_single(spot) { return "no thread touches {names}." }
  if spot.count_ones() == 2 {
    return "{names} are in the same checks, so flipping both changes none."
  }

  "each check holds an even number of {names}, so flipping them all changes none."
}
