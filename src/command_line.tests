// The command line's options. These run main on a simulated machine that has no terminal.
import server/scenarios { CommandResult, run_command }
import ./main

test "--help says what the program is" with scenarios {
  scenarios.run(main.main, autostart: false, () => {
    help = run_command("--help")
    expect help.exit_code == 0 and help.stdout.contains("usage: fridge-siege")
    expect help.stdout.contains("The Fridge Door Siege, a game against the computer.")
  })
}

test "an unknown option is refused" with scenarios {
  scenarios.run(main.main, autostart: false, () => {
    expect run_command("--level") == CommandResult {
      exit_code: 2,
      stderr: "fridge-siege: unknown option --level (see --help)\n",
    }
  })
}
