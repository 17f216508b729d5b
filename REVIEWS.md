# Reviews

## 2027-01-08, at 0d6b584, after `again` was added
**No bug was found in the program.**

### What was tried, on the built program
- 1,500 random custom games on 1 to 26 tiles, with some 14,000 repairs, of which 6,800 were replays,
  often after retying. The replies were read from the screen and compared with a separate model:
  erasures, lights, hints, mixes, slips, guesses, reports, ratings, odds and wins. All agreed.
- All eight levels with 20 seeds, won by following hints, both at `go` and by replay. README.md's
  game on a terminal. The given cases all match, apart from the one that turns.jsonl replaces.
- Every pattern that fits the tips of levels 7 and 8. As they say, 2 of 6 win, and 1 of 21.
- Level 7's lesson, which no test checks. A random search found six kinds of code that survive that
  level. Only the kind that matches the BCH code could be tied with 32 knots.
- Speed on 26 tiles, searching for slow threads. At worst, `odds` took about 0.1 s, and a lost
  repair with its replay about 0.25 s in all.
- One tile, no knots, more erasures than tiles, bad options, bad ranges and numbers, capitals, tabs,
  CR LF, bytes that aren't UTF-8, a 10 MB line, unreadable input, a full disk, and the game piped
  into itself.

### For the owner to decide
1. **Should a clean replay always win the round?** This is the open question in NOTES.md. With
   `--seed 1`, type `go`, `done`, `tie a`, `again`, `lit a`. The game says "You win this one, but
   not the round, since another erasure beats your threads." The ticket says that a replay can win
   "as `go` can", and names no such exception. I'd keep it, or one knot would pass level 1.
2. **Should a report name a stall that's met partway through a repair?** With
   `--seed 1 custom --tiles 4 --checks 4 --knots 10 --erasures 4`, type `tie a`, `tie bc`, `tie cd`,
   `tie bcd`, `erase a-d`, `lit a`, `done`. No check has just one unknown by then. The report shows
   a mix that works, but doesn't say that mixing was the only way on. NOTES.md allows this.
   README.md called it proved that a report "names the stall if you met one", which says too much.
3. **Should level 3's tip say that every tile needs a check?** It says "Give each tile a set of
   checks that no other tile has, and keep the sets small." `tie ade`, `tie bd`, `tie ce` does that
   if f's set may be empty, and `odds` shows that erasing f beats it. The picture does mark f as
   loose, and level 1's tip warns of this.
