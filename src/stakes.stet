// Decides whether a repair can win the round.
import ./design { Design, one_attack_tests_them_all }
import ./evidence { decisive_unless_tiles_are_lost }
import ./repair { Repair }

// What a repair is played for. Only the first wins the round, and the others say why not.
pub type Stakes =
  | round         // It's the opponent's, and the threads survive every erasure that's allowed.
  | weak_threads  // It's the opponent's, but some erasure that's allowed beats the threads.
  | friendly      // It's a friend's, so it's only practice.

pub spec fn can_win_round(design: Design, repair: Repair) -> Bool {
  repair.rival is :opponent and design.survives()
}

pub spec fn Stakes.are_right(self, design: Design, repair: Repair) -> Bool {
  (self is :round) == can_win_round(design, repair)
    and (self is :friendly) == (repair.rival is :friend)
}

// Any erasure is one that the round allows, and a fresh attack is the worst of them.
pub spec fn is_fair(design: Design, repair: Repair) -> Bool {
  design.allows(repair.start) and if repair.is_fresh_attack() { design.faces(repair.start) }
}

pub fn Stakes.of(design: Design, repair: Repair) -> Stakes {
  proved require is_fair(design, repair)
  claim result.are_right(design, repair)

  if repair.rival is :friend { return :friendly }
  survives = if repair.is_fresh_attack() {
    // This needs no search, since `go` has already made the worst erasure.
    proof one_attack_tests_them_all(design, repair.start)
    proof decisive_unless_tiles_are_lost(repair.start)
    repair.taken_for_good() == 0
  } else {
    design.most_lost() == 0
  }

  if survives { :round } else { :weak_threads }
}
