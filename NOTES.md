# Notes

## Open questions
- Does the limit of 78 columns (rule 20) cover `--help`? We took "the game's replies" to mean what
  it prints during play. So `--help` still has a line of 88 columns, and `custom --help` one of 79.

## Rules that must always hold
1. The opponent never erases more tiles than the round allows.
2. Every hint follows from the visible tiles and the checks alone.
3. A tile is declared unrecoverable only when two boards that fit all the visible evidence disagree
   about it.
4. If my checks have a weakness within the round's allowance, the opponent finds it promptly, and
   I'm shown it.
5. I can't spend more thread, or tie more checks, than the round gives me.
6. Every built-in round can be won, and guessing at an unrecoverable tile never wins one.
7. I win a round only with checks that survive every erasure that it allows.
8. If a tile can be recovered, I can get a hint, and its working is true.
9. A tip that describes a pattern fits one that wins.
10. If I type a list of tiles or checks just as the game writes it, it names just those.
11. If I do what the second tip of level 7 or 8 says, my checks survive every erasure that the level
    allows, whatever I had tied before.
12. Whatever a tip says of how many patterns fit, or win, is true.
13. My friend erases just the tiles named, never more than the round allows, and beating my friend
    never gets me past a round.
14. The counts of `odds` are exact. They show every erasure survived just when the opponent can take
    no tile for good.
15. Whatever my friend erases, every hint follows from what I can see, and the tiles called
    unrecoverable are just those that two fitting boards disagree about.
16. A replay has just the lights and the erased tiles of the repair before it.
17. Typing `again` changes neither my threads nor the lights that later tries get.
18. A list of tiles with the whole word "lit", "dark", "all" or "to" changes nothing.
19. Any threads that do all that the tip of level 2, 3 or 6 says survive every erasure that the
    level allows.
20. No line of the game's replies is wider than 78 columns.

## Other rules
- A row has at most 26 tiles, since each is named by a letter, and at most 26 checks.
- Only tiles are erased, never checks. The opponent doesn't look at the lights, so the same threads
  always meet the same erasure at `go`. Each `go` or `erase` has new lights, which aren't shown
  before the erasure.
- A replay wins the round only with threads that survive every allowed erasure (rule 7). With any
  others, it wins only the repair.
- A replay against the opponent may miss a weakness in threads that were retied. Win or lose, its
  report then ends with the last line of the odds, which names an erasure that beats them (rule 4).
  They're never called "strong enough", except "for that erasure".
- A stall, which leaves no check with just one unknown, isn't a defeat, since checks may be mixed.
  A player who loses a repair that began with a stall, and lost no tile for good, is told of it.
  If any other repair ends in a stall, with a tile that could still be restored, its report says so
  just before "You could still have restored", even if other tiles were lost for good.
- The opponent takes as many tiles for good as the round allows, and erases nothing else. If it can
  take none, it erases the smallest stall.
- When it can do neither, its rule of thumb is enough. It picks a tile at a time, so another erasure
  may have left fewer checks to start from.
- A wrong answer is put right and explained, and the repair goes on, though it can't be won.
  Hints and refused guesses cost nothing.
- A repair that has only unrecoverable tiles left goes on until `done`.
- A refused guess shows one pair of boards, and names the tiles that those two disagree about. The
  report of a defeat names every tile that's lost.
- Where a board's line would pass 78 columns, its whole "flips" note goes on the next line, starting
  under tile a.
- If a list of tiles has "lit" or "dark", I'm told to put each on a line of its own, whatever else
  is wrong with the line. Otherwise one with "all" or "to" is refused as any unreadable list is.
- A command that's refused changes nothing. `slide` ties all of its checks or none.
- Each level starts with its first tip. Tying, cutting, clearing and losing don't bring it back, and
  a `tip` that's refused, as during a repair, doesn't count as asking. Tips cost nothing, and change
  no threads or lights. Those of levels 1 to 6 and of custom rounds are the same every time.
- Cutting a check renumbers those after it.
- A custom round needn't be winnable, and may allow more erasures than it has tiles.
- Nothing is saved. The game exits with 0 at `quit`, at the end of its input or after the last
  round, with 2 for a bad command line, and with 1 if it can't read or write, even if it's only the
  help. It then says why on standard error.
