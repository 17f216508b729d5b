// These tests run the real main on a simulated machine.
import server/scenarios { run_command }

fn with_tool(scene: fn()) { scenarios.run(main, autostart: false, scene) }

test "the game ends at quit, or at the end of the input" with scenarios {
  with_tool(() => {
    quitting = run_command("--level 3", input: "quit\nhelp\n")
    expect quitting.exit_code == 0 and quitting.stdout.ends_with("start with --level 3.\n")
    ending = run_command("", input: "tie a-e")
    expect ending.exit_code == 0 and ending.stdout.ends_with("0 knots left.\nweave> \n")
  })
}

// Plays a game to its end, and returns what's printed at the start and after each prompt.
fn replies_to(arguments: Str, lines: [Str]) -> List<Text> {
  played = run_command(arguments, input: "{lines.join("\n")}\n")
  expect played.exit_code == 0 and played.stderr == ""
  played.stdout.replace("repair> \n", "weave> \n").split_text("weave> \n").map(reply => copy reply)
}

test "all eight levels are won in one game, which then reads no more" with scenarios {
  with_tool(() => {
    rounds = [
      "tip, tie a-e, go, dark a",
      "slide ab, go, lit b, dark a",
      "tie ade, tie bdf, tie cef, go, lit a, dark d",
      "tip, tie aceg, tie bcfg, tie defg, go, dark ac",
      "tip, tie abc, tie def, tie ghi, tie adg, tie beh, go, lit d, dark ac",
      "tie afgh, tie begh, tie cefh, tie defg, go, dark efg",
      "slide abdh, go, lit bc, dark ad",
      "slide a-ehkm, go, lit bhp, dark i, help",
    ]
    replies = replies_to("--seed 3", rounds.flat_map(round => round.split_text(", ").list()))
    expect replies.has("A tile that no thread touches can't be brought back.\n")
    expect replies.has("Count from 1 to 7 in binary.\n")
    expect replies.has("Fold the row into a square. Do you need every row and every column?\n")
    expect replies.count(reply => reply.contains("Patched!")) == 8
    expect replies[replies.size - 1].ends_with("""
      Patched! That's the Golay code. With one more tile, it brought Voyager's
      pictures home.
      That was the last round. Thanks for playing.

      """)
  })
}

test "a blank line shows the threads again, and quit says how to come back" with scenarios {
  with_tool(() => {
    lines = "knot a, ?, hint, tie a-f, tie a-d, slide ab, tie a, tie b, tie c, cut 2 4, cut 1, , "
      + "cut 1, show, quit, go"
    replies = replies_to("--seed 1 --level 3", lines.split_text(", ").list())
    expect replies[1] == "I don't know that command. Type help for the list.\n"
    expect replies[2].starts_with("While you tie:\n")
    expect replies[3] == "Nothing is erased yet. Tie your checks, and then type go.\n"
    expect replies[5] == "That takes 4 knots, and you have 3 left.\n"
    expect replies[6] == "This round allows only 3 checks.\n" and replies[9] == replies[6]
    expect replies[10] == "There's no check 4.\n"
    expect replies[11].ends_with("1 check and 7 knots left.\n") and replies[12] == replies[11]
    expect replies[13].ends_with("2 checks and 8 knots left.\n") and replies[14] == replies[13]
    expect replies[15..] == ["To come back here, start with --level 3.\n"]
  })
}

test "exit ends a repair, and on level 1 says nothing" with scenarios {
  with_tool(() => {
    replies = replies_to("--seed 1", [
      "tie a-e", "go", "dark ab", "dark bz", "mix 2", "show", "exit", "lit a",
    ])
    expect replies[3..6]
      == ["You can already see b.\n", "There's no tile z.\n", "There's no check 2.\n"]
    expect replies[2].contains(replies[6]) and replies[7..] == [""]
  })
}

test "the game ends when a custom round is won, or the last repair is skipped" with scenarios {
  with_tool(() => {
    farewell = "That was the last round. Thanks for playing.\n"
    custom = "--seed 2 custom --tiles 4 --checks 3 --knots 6 --erasures 3"
    won = replies_to(custom, ["tip", "slide ab", "go", "lit abc"])
    expect won[0].contains("\n══ Your own round ══\n")
    expect won[1] == "Not every round can be won. It takes at least a check for each erased tile.\n"
    expect won[4].ends_with(
      "Patched! No erasure that this round allows can beat those checks.\n{farewell}"
    )
    expect replies_to("--seed 1 --level 8", ["go", "skip"])[2..] == [farewell]
  })
}

test "a seed repeats the lights, and another changes them" with scenarios {
  with_tool(() => {
    outputs = [1, 1, 2].map(seed => run_command("--level 8 --seed {seed}", input: "go\n").stdout)
    expect outputs[0] == outputs[1] and outputs[0] != outputs[2]
  })
}

test "a level that doesn't exist is refused" with scenarios {
  with_tool(() => {
    expect run_command(each("--level 0", "--level 9")).exit_code == 2
  })
}

test "a custom round is played on its own terms" with scenarios {
  with_tool(() => {
    played = run_command("custom --tiles 2 --checks 1 --knots 2 --erasures 9", input: "go\ndone\n")
    expect played.exit_code == 0
    expect played.stdout.contains("You have 1 check and 2 knots. The opponent may erase 9 tiles.")
    expect played.stdout.contains("Unrecoverable: a and b.")
  })
}

test "terms that are missing or out of range are refused" with scenarios {
  with_tool(() => {
    arguments = each(
      "custom --tiles 5",
      "custom --tiles 27 --checks 1 --knots 2 --erasures 1",
      "custom --tiles 5 --checks 27 --knots 2 --erasures 1",
      "custom --tiles 5 --checks 1 --knots -1 --erasures 1",
      "custom --tiles 5 --checks 1 --knots 2 --erasures 0",
      "--level 2 custom --tiles 5 --checks 1 --knots 2 --erasures 1",
    )
    expect run_command(arguments).exit_code == 2
  })
}

test "a custom round with a level is refused by the option's name" with scenarios {
  with_tool(() => {
    refused = run_command("--level 2 custom --tiles 5 --checks 1 --knots 5 --erasures 1")
    expect refused.exit_code == 2 and refused.stdout == "" and refused.stderr.contains("--level")
  })
}

test "the help lists the options and the custom round" with scenarios {
  with_tool(() => {
    help = run_command("--help")
    expect help.exit_code == 0
    expect help.stdout == """
      usage: parity [options] [COMMAND]
      Tie parity checks across a row of tiles, then restore the tiles that an opponent erases.
        --level N  the level to start at, from 1 to 8 (not for a custom round)
        --seed N   light the tiles the same way each time
        custom     play one round on your own terms
        -h, --help

      """
  })
}

test "a custom round's help says that --level isn't for it" with scenarios {
  with_tool(() => {
    help = run_command(each("custom --help", "help custom")).stdout
    expect help.lines()
      .any(line => line.contains("--level") and line.contains("not for a custom round"))
  })
}

test "each option in a help is accepted, unless the help says that it isn't" with scenarios {
  with_tool(() => {
    command = each("", "custom --tiles 5 --checks 1 --knots 2 --erasures 1")
    help = run_command("{command} --help").stdout
    offers = help.lines().filter(line => line.starts_with("  --"))
    expect offers.size >= 2
    for offer in offers {
      (option, _) = offer.trim().cut(' ')
      is_ruled_out = command.starts_with("custom") and offer.contains("not for a custom round")
      expect run_command("{command} {option} 2").exit_code == if is_ruled_out { 2 } else { 0 }
    }
  })
}
