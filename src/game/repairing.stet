// Carries a repair from line to line, and ends it.
part of game

// A repair carries over from one of its commands to the next. Any other command leaves it alone,
// except for skip and quit.
spec fn keeps_progress(before: Game, typed: Command, after: Game) -> Bool {
  if before.repair is some(repair) {
    match typed {
      :repairing(action) => if after.repair is some(next) { is_played(repair, next, action) }
      :general(:skip | :quit) => true
      else => identical(after, before)
    }
  }
}

fn Game.run_repairing(edit self, take repair: Repair, action: Repairing) -> Text {
  proved require if action is :mark(named, _) { are_lettered(named) }
  proved require is_fair(@design, repair) and @last_puzzle is some(puzzle) and is_of(repair, puzzle)
  claim turn.play(_, _, action) called
  claim before turn.play(_, played) { identical(played, repair) }

  // The repair ends at `done` or with its last tile, and otherwise carries over to the next line.
  claim before Game.finish(_, ended) {
    is_played(repair, ended, action) and (action is :done or ended.evidence.hidden == 0)
  }

  claim (Game.finish called) == (@repair is none)
  claim if @repair is some(next) {
    is_played(repair, next, action) and action is not :done and next.evidence.hidden != 0
  }

  reply = turn.play(@design, edit repair, action)
  if action is :done or repair.evidence.hidden == 0 { return reply + @finish(repair) }
  @repair = repair
  reply
}

// Unless they win the round, the player keeps their threads for another try.
fn Game.finish(edit self, repair: Repair) -> Text {
  proved require is_fair(@design, repair)
  spec wins_round = repair.is_won() and can_win_round(old @design, repair)
  claim (Game.win called) == wins_round
  claim if wins_round {
    has_moved_on(old self, self) or old @is_over
  } else {
    not has_moved_on(old self, self) and @design == old @design
  }

  claim @repair is none

  // Every defeat gets a report, and it's of this repair.
  claim repair.is_won() or postmortem.of_defeat called
  claim before postmortem.of_defeat(reported) { identical(reported, repair) }
  claim wins_round or postmortem.postscript(old @design, repair) called

  // Threads with a weakness that loses tiles are never called strong enough.
  claim if postmortem.declare_strong called { (old @design).survives() }
  claim before postmortem.of_defeat(_, judged) { judged.are_right(old @design, repair) }

  @repair = none
  stakes = Stakes.of(@design, repair)
  if repair.is_won() and stakes is :round { return @win() }

  outcome = if repair.is_won() {
    words.won_only_repair(repair.rival)
  } else {
    words.defeat(repair.rival) + postmortem.of_defeat(repair, stakes)
  }

  outcome + postmortem.postscript(@design, repair, stakes) + "\n" + words.try_again + @scene()
}

fn Game.win(edit self) -> Text {
  proved require @design.survives()

  words.won_round(@levels[@level]) + @next_level()
}
