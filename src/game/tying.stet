// The commands that the player types while tying.
part of game

fn Game.run_tying(edit self, action: Tying) -> Text {
  proved require @repair is none
  proved require if action is :tie(named) | :slide(named) | :erase(named) { are_lettered(named) }
  claim not has_moved_on(old self, self)
  claim @has_had_tip == (old @has_had_tip or action is :tip)
  claim if action is :odds { identical(self, old self) }
  claim if action is :tip { identical(self, Game { ..old self, has_had_tip: true }) }

  // The puzzle keeps the very lights that were drawn, even those that no check remembers.
  claim every drawn: Tiles {
    if Game.draw_lights returned drawn { @last_puzzle?.board == drawn }
  }

  match action {
    :tie(thread) => @design.tie([thread]) catch reason { return words.refusal(@design, reason) }
    :slide(pattern) => @design.slide(pattern) catch reason { return words.refusal(@design, reason) }
    :cut(checks) => {
      @design.check_tied(checks) catch reason { return words.refusal(@design, reason) }
      for index in reverse members(checks) { @design.cut(index) }
    }
    :clear => @design = Design(@design.round)
    :tip => return say(@next_tip())
    :go => {
      board = @draw_lights()
      return @start_repair(board, Repair(:opponent, @design.attack(board)))
    }
    :erase(named) => {
      @design.round.check_erasure(named) catch reason { return words.refusal(@design, reason) }
      board = @draw_lights()
      return @start_repair(board, Repair(:friend, @design.erase(board, named)))
    }
    :odds => return @design.odds().map(odds => words.survival(odds)).join("")
    :again => {
      puzzle = @last_puzzle else return words.nothing_to_replay
      evidence = @design.erase(puzzle.board, puzzle.erased)
      return @start_repair(puzzle.board, Repair(puzzle.rival, evidence, is_replay: true))
    }
  }

  @scene()
}
