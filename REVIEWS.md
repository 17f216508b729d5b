# Reviews
The owner has since answered all five of the questions below. NOTES.md has today's rules.

## 2027-01-08, at 0d6b584, after `again` was added
**No bug was found in the program.**

### What was tried, on the built program
- 1,500 random custom games on 1 to 26 tiles, with some 14,000 repairs, of which 6,800 were replays,
  often after retying. The replies were read from the screen and compared with a separate model:
  erasures, lights, hints, mixes, slips, guesses, reports, ratings, odds and wins. All agreed.
- All eight levels with 20 seeds, won by following hints, both at `go` and by replay. README.md's
  game on a terminal. The given cases all match, apart from the one that turns.jsonl replaces.
- Every pattern that fits the tips of levels 7 and 8. As they say, 2 of 6 win, and 1 of 21.
- Level 7's lesson, which no test checks. A random search found six kinds of code that survive that
  level. Only the kind that matches the BCH code could be tied with 32 knots.
- Speed on 26 tiles, searching for slow threads. At worst, `odds` took about 0.1 s, and a lost
  repair with its replay about 0.25 s in all.
- One tile, no knots, more erasures than tiles, bad options, bad ranges and numbers, capitals, tabs,
  CR LF, bytes that aren't UTF-8, a 10 MB line, unreadable input, a full disk, and the game piped
  into itself.

### For the owner to decide
1. **Should a clean replay always win the round?** This is the open question in NOTES.md. With
   `--seed 1`, type `go`, `done`, `tie a`, `again`, `lit a`. The game says "You win this one, but
   not the round, since another erasure beats your threads." The ticket says that a replay can win
   "as `go` can", and names no such exception. I'd keep it, or one knot would pass level 1.
2. **Should a report name a stall that's met partway through a repair?** With
   `--seed 1 custom --tiles 4 --checks 4 --knots 10 --erasures 4`, type `tie a`, `tie bc`, `tie cd`,
   `tie bcd`, `erase a-d`, `lit a`, `done`. No check has just one unknown by then. The report shows
   a mix that works, but doesn't say that mixing was the only way on. NOTES.md allows this.
   README.md called it proved that a report "names the stall if you met one", which says too much.
3. **Should level 3's tip say that every tile needs a check?** It says "Give each tile a set of
   checks that no other tile has, and keep the sets small." `tie ade`, `tie bd`, `tie ce` does that
   if f's set may be empty, and `odds` shows that erasing f beats it. The picture does mark f as
   loose, and level 1's tip warns of this.

## 2027-01-08, at d1006bc, a second look at the same code
**No bug was found in the program.** The three questions above are still open.

### What was tried, on the built program
- The ticket's promise that a game without `again` plays as before. 1,000 random games of 200 lines,
  starting from all eight levels, were compared with a build of c3998ba. Only the help's new line
  differed. No line of output was wider than 78 columns.
- Every design that levels 1 to 4 allow, up to the order of the tiles, and some 19,700 likely ones
  for levels 5 and 6. The report called just the winners strong enough. The tips of levels 2, 5 and
  6, followed to the letter.
- What's only tested about typed lines. 66,430 short lists of letters, dashes, commas, spaces and
  "and" were compared with README.md's rule. So was every `slide` on 8 tiles, with every `cut` after
  it, on three budgets. Also a byte order mark, a no-break space, an en dash, NUL and an arrow key.
- The lights, on 26 tiles: 5,000 tries each with the lowest and highest seed, and the first try of
  1,000 seeds and of 1,000 games with none. There was no sign of bias, or of one light giving away
  another.
- A terminal: Ctrl-C, Ctrl-D at a prompt and in mid-line, Ctrl-Z with `bg` and `fg`, a hang-up,
  pasted lines, non-blocking input, and output through a pipe. Also closed streams, an empty
  environment, and options that are repeated or come after `custom`. `--help` exits with 101 when
  its output is closed, as NOTES.md says that it does on a full disk.
- A game of a million lines, which took 12 s and no more memory than one of 10,000.
- The opponent's rule of thumb, on 1,200 shuffled winners of levels 3 to 6. It always left the
  fewest checks to start from.
- Speed with 184 regular designs on 26 tiles, such as slid, cyclic, grid and Golay, at every
  allowance. The slowest `go` took 70 ms. The slowest `odds` took about 0.17 s, after `slide abcjkn`
  with 26 erasures. That's prompt, though a little over README.md's 50 ms and 0.1 s.

### For the owner to decide
4. **Should the tips of levels 2 and 6 say that they aren't enough?** This is like question 3.
   Level 6's says "Put each tile in an odd number of checks, so that no three can cancel out."
   `tie ab`, `tie cd`, `tie ef`, `tie gh` does that, and `erase ab` beats it. The tip relies on
   level 3's lesson, which someone who starts with `--level 6` hasn't seen. Level 2's says that some
   check has to hold one of any two tiles and not the other. `tie a`, `tie b` does that, and
   `erase c` beats it. Both tips are true, and each defeat is explained.
5. **Should an English word in a list be refused?** README.md says that every word but "and" is read
   letter by letter, so on a long row a natural phrase is taken without complaint. On level 7,
   `tie all` ties a and l. On level 8, `tie a to d` ties a, d, o and t. The picture shows this, and
   `cut` undoes it. It can also lose a repair, but only if all of the word's letters are erased.
   With `--seed 1 --level 8`, type `slide abcdehkm`, `erase abdkr`, `lit a, dark b`. That calls all
   five tiles lit, and slips on b, d and k.
