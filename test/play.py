#!/usr/bin/env python3
"""Plays the built program, $PROGRAM, as a person would: from what's on the screen alone."""
import itertools
import math
import os
import random
import re
import string
import subprocess
import textwrap

SOLUTIONS = [
    ["tie a-e"],
    ["tie ab", "tie bc"],
    ["tie ade", "tie bdf", "tie cef"],
    ["tie aceg", "tie bcfg", "tie defg"],
    ["tie abc", "tie def", "tie ghi", "tie adg", "tie beh"],
    ["tie afgh", "tie begh", "tie cefh", "tie defg"],
    ["slide abdh"],
    ["slide a-ehkm"],
]

# Slow threads that a few minutes of hill climbing found, for an allowance of 9.
CLIMBED = [
    14117265, 52774146, 57062173, 16675323, 41708854, 44752421, 1268277,
    55445647, 40553911, 51497269, 46684837, 21277847, 15403304, 64995687,
]

GOLAY_PATTERN = 0b1_0100_1001_1111  # abcdehkm, which wins level 8 when it's slid

# These are about six times slower than CLIMBED. They're the extended Golay code, with y and z tied
# to a. It has many blind spots, but for some allowances no loss of just that size to end the search
# early.
GOLAY = [GOLAY_PATTERN << step for step in range(11)] + [(1 << 24) - 1, 1 << 24 | 1, 1 << 25 | 1]

# The search takes milliseconds. This is CPU time for a whole game, so a busy machine doesn't matter.
MAX_CPU_SECONDS = 1
MARGIN = 10  # the width of a picture's labels


class Game:
    def __init__(self, arguments):
        self.process = subprocess.Popen(
            [os.environ["PROGRAM"], *arguments.split()],
            stdin=subprocess.PIPE, stdout=subprocess.PIPE, bufsize=0,
        )
        self.read_reply()

    def read_reply(self):
        reply = b""
        while not reply.endswith((b"weave> ", b"repair> ")):
            chunk = self.process.stdout.read(65536)
            if not chunk:
                break
            reply += chunk
        return reply.decode()

    def enter(self, line):
        self.process.stdin.write(line.encode() + b"\n")
        return self.read_reply()

    def finish(self):
        self.process.stdin.close()
        _, status, usage = os.wait4(self.process.pid, 0)
        assert status == 0, status
        assert usage.ru_utime < MAX_CPU_SECONDS, usage.ru_utime


class Screen:
    """The visible tiles and the checks in a picture of the evidence."""

    def __init__(self, text):
        self.tiles = rows(text, "tiles")[0]
        self.erased = [at for at, face in enumerate(self.tiles) if face == "?"]
        self.checks = [
            ([at for at, face in enumerate(line[MARGIN::2]) if face in "●○?"], line.endswith("odd"))
            for line in text.splitlines() if re.match(r" +\d+  .*(odd|even)$", line)
        ]

    def fits(self, board):
        return all(seen in ("?", face) for seen, face in zip(self.tiles, board, strict=True)) and all(
            sum(board[at] == "●" for at in tied) % 2 == is_odd for tied, is_odd in self.checks
        )

    def only_board(self):
        boards = itertools.product(*("●○" if face == "?" else face for face in self.tiles))
        [board] = filter(self.fits, boards)
        return board


def rows(text, label):
    return [cells[::2] for cells in re.findall(rf"(?m)^ *{label}  ([●○?](?: [●○?])*)", text)]


def restore(game, screen, verdict="Patched!"):
    board = screen.only_board()
    for at in screen.erased:
        reply = game.enter(f"{'lit' if board[at] == '●' else 'dark'} {string.ascii_lowercase[at]}")
    assert verdict in reply, reply
    return reply


def win_every_level(seed):
    game = Game(f"--seed {seed}")
    for lines in SOLUTIONS:
        for line in lines:
            game.enter(line)
        reply = restore(game, Screen(game.enter("go")))
    assert "last round" in reply, reply
    game.finish()


def tie(game, threads):
    for thread in threads:
        game.enter("tie " + "".join(string.ascii_lowercase[at] for at in range(26) if thread >> at & 1))


def tie_on_the_longest_row(threads, allowance):
    game = Game(f"--seed 1 custom --tiles 26 --checks 26 --knots 676 --erasures {allowance}")
    tie(game, threads)
    return game


def lose_on_the_longest_row(threads, allowance):
    game = tie_on_the_longest_row(threads, allowance)
    screen = Screen(game.enter("go"))
    assert 1 <= len(screen.erased) <= allowance
    report = game.enter("done")
    game.finish()

    boards = rows(report, r"board \d+")
    assert all(screen.fits(board) for board in boards), report
    disputed = [at for at in range(26) if len({board[at] for board in boards}) > 1]
    if declared := re.search(r"Unrecoverable: ([^.]*)\.", report):
        named = [string.ascii_lowercase.index(name) for name in re.findall(r"\b[a-z]\b", declared[1])]
        assert named == disputed == screen.erased, report
    else:
        assert "could still have restored" in report, report


def replay_on_the_longest_row(allowance, verdict):
    """Loses with no threads, and replays that erasure with the slowest threads."""
    game = tie_on_the_longest_row([], allowance)
    first = Screen(game.enter("go"))
    game.enter("done")
    tie(game, GOLAY)
    replay = Screen(game.enter("again"))
    assert replay.tiles == first.tiles and len(replay.checks) == len(GOLAY)
    restore(game, replay, verdict)
    game.finish()


def odds_on_the_longest_row(threads):
    game = tie_on_the_longest_row(threads, 26)
    odds = game.enter("odds")
    game.finish()
    return odds.removesuffix("weave> ").strip()


def check_known_odds():
    """The odds after `slide abcdehkm`, as the owner gave them."""
    totals = [math.comb(26, size) for size in range(1, 27)]
    counts = totals[:6] + [657720, 1560505, 3106082, 5190944, 7175136, 7832152, 6026608, 2414880] + [0] * 12
    failures = [None] * 6 + [
        "defgiru", "adefgiru", "abdefgiru", "abcdefgiru", "abcdefghiru",
        "abcdefghijno", "abcdefghijkls", "abcdefghijklms",
    ] + [string.ascii_lowercase[:size] for size in range(15, 27)]

    lines = []
    for size, (count, total, failure) in enumerate(zip(counts, totals, failures, strict=True), 1):
        line = f"Your threads survive {count} of {total} erasure{'s' * (total > 1)} of {size} tile{'s' * (size > 1)}."
        lines += textwrap.wrap(line + (f" Try erase {failure}." if failure else ""), 78)
    odds = odds_on_the_longest_row([GOLAY_PATTERN << step for step in range(14)])
    assert odds.splitlines() == lines, odds


for seed in range(5):
    win_every_level(seed)

lose_on_the_longest_row(CLIMBED, 9)
for allowance in range(1, 27):
    lose_on_the_longest_row(GOLAY, allowance)

rng = random.Random(1)
for count, allowance in itertools.product([0, 1, 7, 13, 20, 26], [1, 5, 9, 13, 25, 26]):
    lose_on_the_longest_row([rng.randrange(1, 1 << 26) for _ in range(count)], allowance)

# The smallest blind spots of these threads have 8 tiles, and a to h isn't one of them.
replay_on_the_longest_row(7, "Patched!")
replay_on_the_longest_row(8, "but not the round")

check_known_odds()

# Counting is slowest with about half as many checks as tiles. Short checks leave many tiles in no
# blind spot, or many in small ones, which would slow down a search that tried every erasure.
drawn = [[rng.randrange(1, 1 << 26) for _ in range(count)] for count in range(27)]
short = [[1 << at for at in range(25)], [3 << at for at in range(25)], [0x2001 << at for at in range(13)]]
for threads in [CLIMBED, GOLAY, *drawn, *short]:
    assert odds_on_the_longest_row(threads).count("Your threads survive") == 26
