// Plays one command of a repair, and puts the reply together.
import ./command { Repairing }
import ./design { Design }
import ./evidence { Checks }
import ./picture
import ./postmortem
import ./repair { Repair }
import ./tiles { Tile, Tiles, are_lettered, has, is_within, members }
import ./words

// The tile is restored unless it's unrecoverable, and it's a slip if the light is the wrong one.
spec fn is_answered(before: Repair, after: Repair, tile: Int, is_lit: Bool) -> Bool {
  0 <= tile < 32
    and has(after.evidence.hidden, tile) == before.start.disputes(tile)
    and has(after.slips, tile) == (has(before.slips, tile) or before.start.rules_out(tile, is_lit))
}

spec fn is_untouched(before: Repair, after: Repair, tile: Int) -> Bool {
  0 <= tile < 32
    and has(after.evidence.hidden, tile) == has(before.evidence.hidden, tile)
    and has(after.slips, tile) == has(before.slips, tile)
}

// `lit` and `dark` answer for just the tiles that they name, if those are all erased. Nothing else
// restores a tile or counts as a slip.
pub spec fn is_played(before: Repair, after: Repair, action: Repairing) -> Bool {
  identical(after.start, before.start)
    and after.rival == before.rival
    and after.is_replay == before.is_replay
    and every tile in 0..32 {
      if action is :mark(named, is_lit)
          and is_within(named, before.evidence.hidden)
          and has(named, tile) {
        is_answered(before, after, tile, is_lit)
      } else {
        is_untouched(before, after, tile)
      }
    }
}

// Ending the repair is left to the caller.
pub fn play(design: Design, edit repair: Repair, action: Repairing) -> Text {
  proved require design.allows(repair.start)
  proved require if action is :mark(named, _) { are_lettered(named) }
  claim is_played(old repair, repair, action)

  // Asking for a hint gets one, as long as some tile can be recovered.
  claim every tile in 0..32 {
    if action is :hint
        and has((old repair).evidence.hidden, tile)
        and not (old repair).evidence.disputes(tile) {
      words.hint((old repair).evidence) called
    }
  }

  match action {
    :mark(tiles, is_lit) => mark(design, edit repair, tiles, is_lit)
    :mix(checks) => mix(design, repair, checks)
    :hint => hint(edit repair)
    :done => ""
  }
}

fn mark(design: Design, edit repair: Repair, tiles: Tiles, is_lit: Bool) -> Text {
  proved require design.allows(repair.start) and are_lettered(tiles)
  claim is_played(old repair, repair, :mark(tiles, is_lit))

  design.round.check_on_row(tiles) catch reason { return words.refusal(design, reason) }

  before = repair.evidence.hidden
  if tiles & ~before != 0 { return words.already_visible(tiles & ~before) }

  var reply = ""
  named = members(tiles)
  for at, tile in named {
    invariant every later in named[at..] { has(repair.evidence.hidden, later) }
    invariant every other in 0..32 {
      if named[..at].has(other) {
        is_answered(old repair, repair, other, is_lit)
      } else {
        is_untouched(old repair, repair, other)
      }
    }

    // No tile is named twice, so answering this one leaves the later ones erased.
    prove every later in named[at + 1..] { tile < later < 32 }
    reply.add(mark_one(edit repair, tile, is_lit))
  }

  if repair.evidence.hidden != before { reply.add("\n{picture.of_evidence(repair.evidence)}\n") }
  reply
}

fn mark_one(edit repair: Repair, tile: Tile, is_lit: Bool) -> Text {
  proved require has(repair.evidence.hidden, tile)
  claim identical(repair.start, old repair.start)
  claim is_answered(old repair, repair, tile, is_lit)
  claim every other in 0..32 {
    if other != tile { is_untouched(old repair, repair, other) }
  }

  match repair.answer(tile, is_lit) {
    :right(_) => words.right_answer(tile, is_lit)
    :wrong(step) => words.slip(repair.evidence, step)
    :guess(twins) => words.guess + postmortem.of_twins(repair.evidence, [twins])
  }
}

fn mix(design: Design, repair: Repair, checks: Checks) -> Text {
  proved require design.allows(repair.start)

  design.check_tied(checks) catch reason { return words.refusal(design, reason) }
  "\n{picture.of_mix(repair.evidence, checks)}\n"
}

fn hint(edit repair: Repair) -> Text {
  given = repair.hint() else return words.no_hint
  words.hint(repair.evidence, given)
}
