# Notes

## Open questions
- **Is a stall a defeat?** SPEC.md has the opponent look for an erasure that leaves no check with
  just one unknown. But checks that are stalled one by one can still settle a tile when they're
  combined, and such a tile mustn't be called unrecoverable. So a stall isn't a defeat here: the
  player may combine checks, and the opponent prefers a stall that really loses tiles.
- **"Least recover" or "small"?** The opponent takes as many tiles for good as the round allows,
  and erases nothing else. If it can take none, it erases the smallest stall.

## Rules that must always hold
1. The opponent never erases more tiles than the round allows.
2. Every hint follows from the visible tiles and the checks alone.
3. A tile is declared unrecoverable only when two boards that fit all the visible evidence disagree
   about it.
4. If my checks have a weakness within the round's allowance, the opponent finds it promptly, and
   I'm shown it.
5. I can't spend more thread, or tie more checks, than the round gives me.
6. Every built-in round can be won, and a lucky guess never wins one.
