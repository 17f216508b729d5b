// These tests run the real main on a simulated machine.
import server/scenarios { run_command }

fn with_tool(scene: fn()) { scenarios.run(main, autostart: false, scene) }

test "the game ends at quit, or at the end of the input" with scenarios {
  with_tool(() => {
    quitting = run_command("--level 3", input: "quit\nhelp\n")
    expect quitting.exit_code == 0 and quitting.stdout.ends_with("start with --level 3.\n")
    ending = run_command("", input: "tie a-e")
    expect ending.exit_code == 0 and ending.stdout.ends_with("0 knots left.\nweave> \n")
  })
}

test "a seed repeats the lights, and another changes them" with scenarios {
  with_tool(() => {
    outputs = [1, 1, 2].map(seed => run_command("--level 8 --seed {seed}", input: "go\n").stdout)
    expect outputs[0] == outputs[1] and outputs[0] != outputs[2]
  })
}

test "a level that doesn't exist is refused" with scenarios {
  with_tool(() => {
    expect run_command(each("--level 0", "--level 9")).exit_code == 2
  })
}
