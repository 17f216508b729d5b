# Notes

## Rules that must always hold
1. Neither the opponent nor my friend erases more tiles than the round allows, and my friend erases
   just the tiles named.
2. Whoever erased the tiles, I can get a hint if one of them can be recovered. Every hint follows
   from the visible tiles and the checks alone, and its working is true.
3. Whoever erased them, the tiles called unrecoverable are just those that two boards disagree
   about, though both fit all the visible evidence.
4. If my checks have a weakness within the round's allowance, the opponent finds it promptly, and
   I'm shown it.
5. I can't spend more thread, or tie more checks, than the round gives me.
6. Every built-in round can be won.
7. I win a round, at `go` or in a replay, only with checks that survive every erasure that it
   allows. Guessing at an unrecoverable tile never wins one, and nor does beating my friend.
8. Tips can be trusted. One that describes a pattern fits one that wins, and what it says of how
   many fit, or win, is true. If I do all that the tip of level 2, 3 or 6 says, or the second tip of
   level 7 or 8, my checks survive every erasure that the level allows, whatever I had tied before.
9. The counts of `odds` are exact. They show every erasure survived just when the opponent can take
   no tile for good.
10. A replay has just the lights and the erased tiles of the repair before it. Typing `again`
    changes neither my threads nor the lights that later tries get.
11. A list of tiles or checks that I type just as the game writes it names just those. A list of
    tiles with the whole word "lit", "dark", "all" or "to" changes nothing.
12. No line that's printed during play is wider than 78 columns.

## Other rules
- A row has at most 26 tiles, since each is named by a letter, and at most 26 checks.
- A custom round needn't be winnable, and may allow more erasures than it has tiles.
- A command that's refused changes nothing. `slide` ties all of its checks or none.
- Cutting a check renumbers those after it.
- If a list of tiles has "lit" or "dark", I'm told to put each on a line of its own, whatever else
  is wrong with the line. Otherwise one with "all" or "to" is refused as any unreadable list is.
- Each level starts with its first tip. Tying, cutting, clearing and losing don't bring it back, and
  a `tip` that's refused, as during a repair, doesn't count as asking. Tips cost nothing, and change
  no threads or lights. Those of levels 1 to 6 and of custom rounds are the same every time.
- Only tiles are erased, never checks. The opponent doesn't look at the lights, so the same threads
  always meet the same erasure at `go`. Each `go` or `erase` has new lights, which aren't shown
  before the erasure, and `erase` gets those that `go` would have got.
- When the opponent can take tiles for good, it erases nothing else. When it can neither take one
  nor stall me, it picks a tile at a time, so another erasure may have left fewer checks to start
  from.
- `lit` and `dark` are refused unless every tile that they name is erased. A slip is put right and
  explained, and the repair goes on. Hints and refused guesses cost nothing.
- A hint mixes checks only when none has just one unknown.
- A repair that has only unrecoverable tiles left goes on until `done`.
- A refused guess shows one pair of boards, and names the tiles that those two disagree about. The
  report of a defeat names every tile that's lost.
- If I lose a repair that began with a stall, and lost no tile for good, I'm told of the stall. If
  any other repair ends in one, with a tile that could still be restored, its report says so just
  before "You could still have restored", even if other tiles were lost for good.
- If I lose a repair but no tile for good, its report calls my threads "strong enough". It adds "for
  that erasure" if the repair was a friend's, or another erasure would beat them.
- Where a board's line would pass 78 columns, its whole "flips" note goes on the next line, starting
  under tile a.
- Nothing is saved. The game exits with 0 at `quit`, at the end of its input or after the last
  round, with 2 for a bad command line, and with 1 if it can't read or write, even if it's only the
  help. It then says why on standard error.
