// Starts a repair, against the opponent or a friend, and keeps its puzzle for a replay.
part of game

// All that it takes to start a repair afresh. The board is the set of lit tiles, erased or not, so
// it's kept out of the Repair, where a hint could read it.
data Puzzle { rival: Rival, board: Tiles, erased: Tiles }

// The repair began with the puzzle's erasure, and its visible tiles and checks are the board's.
spec fn is_of(repair: Repair, puzzle: Puzzle) -> Bool {
  repair.rival == puzzle.rival
    and repair.erased == puzzle.erased
    and repair.start.fits(puzzle.board)
}

// A repair has just begun, with the same threads.
spec fn has_started(before: Game, after: Game, rival: Rival) -> Bool {
  after.design == before.design
    and after.repair is some(repair)
    and repair.rival == rival
    and repair.evidence.hidden == repair.erased
    and repair.slips == 0
    and repair.hinted == 0
}

// `go` faces the opponent, a friend erases just the tiles named, and `again` starts the latest
// puzzle afresh. If the round doesn't allow that erasure, or there's no puzzle, nothing changes.
spec fn sets_the_right_puzzle(before: Game, typed: Command, after: Game) -> Bool {
  if before.repair is none and typed is :tying(action) {
    round = before.design.round
    match action {
      :go => has_started(before, after, :opponent)
        and after.repair is some(attack)
        and attack.is_fresh_attack()
      :erase(named) if is_allowed(round.row(), round.erasures, named) =>
        has_started(before, after, :friend) and after.repair?.erased == named
      :again if before.last_puzzle is some(puzzle) => has_started(before, after, puzzle.rival)
        and after.repair is some(replay)
        and is_of(replay, puzzle)
      :erase(_) | :again => identical(after, before)
      else => true
    }
  }
}

// Each level starts with no puzzle. Only `go` and `erase` bring another, or use up any lights.
spec fn saves_lights_and_puzzle(before: Game, typed: Command, after: Game) -> Bool {
  if typed is not :tying(:go | :erase(_)) {
    identical(after.lights, before.lights)
      and after.last_puzzle == if after.level == before.level { before.last_puzzle } else { none }
  }
}

fn Game.draw_lights(edit self) -> Tiles { u32.wrap(@lights.next()) & @design.round.row() }

fn Game.start_repair(edit self, board: Tiles, repair: Repair) -> Text {
  proved require is_fair(@design, repair) and repair.start.fits(board)

  @last_puzzle = Puzzle { rival: repair.rival, board, erased: repair.erased }
  @repair = repair
  words.erasure(repair.rival, repair.evidence) + @scene() + words.how_to_repair
}
