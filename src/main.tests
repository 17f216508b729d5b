// These tests run the real main on a simulated machine.
import server/scenarios { run_command }

fn with_tool(scene: fn()) { scenarios.run(main, autostart: false, scene) }

test "the game ends at quit, or at the end of the input" with scenarios {
  with_tool(() => {
    quitting = run_command("--level 3", input: "quit\nhelp\n")
    expect quitting.exit_code == 0 and quitting.stdout.ends_with("start with --level 3.\n")
    ending = run_command("", input: "tie a-e")
    expect ending.exit_code == 0 and ending.stdout.ends_with("0 knots left.\nweave> \n")
  })
}

test "a seed repeats the lights, and another changes them" with scenarios {
  with_tool(() => {
    outputs = [1, 1, 2].map(seed => run_command("--level 8 --seed {seed}", input: "go\n").stdout)
    expect outputs[0] == outputs[1] and outputs[0] != outputs[2]
  })
}

test "a level that doesn't exist is refused" with scenarios {
  with_tool(() => {
    expect run_command(each("--level 0", "--level 9")).exit_code == 2
  })
}

test "a custom round is played on its own terms" with scenarios {
  with_tool(() => {
    played = run_command("custom --tiles 2 --checks 1 --knots 2 --erasures 9", input: "go\ndone\n")
    expect played.exit_code == 0
    expect played.stdout.contains("You have 1 check and 2 knots. The opponent may erase 9 tiles.")
    expect played.stdout.contains("Unrecoverable: a and b.")
  })
}

test "terms that are missing or out of range are refused" with scenarios {
  with_tool(() => {
    arguments = each(
      "custom --tiles 5",
      "custom --tiles 27 --checks 1 --knots 2 --erasures 1",
      "custom --tiles 5 --checks 27 --knots 2 --erasures 1",
      "custom --tiles 5 --checks 1 --knots -1 --erasures 1",
      "custom --tiles 5 --checks 1 --knots 2 --erasures 0",
      "--level 2 custom --tiles 5 --checks 1 --knots 2 --erasures 1",
    )
    expect run_command(arguments).exit_code == 2
  })
}

test "a custom round's help says that --level isn't for it" with scenarios {
  with_tool(() => {
    help = run_command(each("custom --help", "help custom")).stdout
    expect help.lines()
      .any(line => line.contains("--level") and line.contains("not for a custom round"))
  })
}

test "each option in a help is accepted, unless the help says that it isn't" with scenarios {
  with_tool(() => {
    command = each("", "custom --tiles 5 --checks 1 --knots 2 --erasures 1")
    help = run_command("{command} --help").stdout
    offers = help.lines().filter(line => line.starts_with("  --"))
    expect offers.size >= 2
    for offer in offers {
      (option, _) = offer.trim().cut(' ')
      is_ruled_out = command.starts_with("custom") and offer.contains("not for a custom round")
      expect run_command("{command} {option} 2").exit_code == if is_ruled_out { 2 } else { 0 }
    }
  })
}
