import server/scenarios { CommandResult, run_command }
import ./main

test "--help prints the usage, and needs no terminal" with scenarios {
  scenarios.run(main.main, autostart: false, () => {
    ran = run_command("--help")
    expect ran.exit_code == 0 and ran.stdout.starts_with("usage: hold-the-arch-up")
  })
}

test "an unknown option is refused, with no terminal" with scenarios {
  scenarios.run(main.main, autostart: false, () => {
    stderr = "hold-the-arch-up: unknown option --fast (see --help)\n"
    expect run_command("--fast") == CommandResult { exit_code: 2, stderr }
  })
}
