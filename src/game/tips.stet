// Which tip the player gets when they ask for one.
part of game

// Each level starts with its first tip, and only a tip that's given counts as asking. It costs
// nothing, and changes no threads or lights.
spec fn keeps_track_of_tips(before: Game, typed: Command, after: Game) -> Bool {
  gets_tip = before.repair is none and typed is :tying(:tip)
  after.has_had_tip == (after.level == before.level and (before.has_had_tip or gets_tip))
    and if gets_tip { identical(after, Game { ..before, has_had_tip: true }) }
}

fn Game.next_tip(edit self) -> Text {
  // Nobody is handed an answer before the tip that warns of it.
  claim if not old @has_had_tip { result == @levels[@level].tip }
  claim if old @has_had_tip {
    result == (@levels[@level].later_tip else @levels[@level].tip)
  }

  level = @levels[@level]
  tip = if @has_had_tip and level.later_tip is some(later) { later } else { level.tip }
  @has_had_tip = true
  tip
}
