// These tests run the real main on a simulated machine.
import server/scenarios { run_command }

fn with_game(scene: fn()) { scenarios.run(main, autostart: false, scene) }

test "a contest ends with the last bus, a quit or the end of the input" with scenarios {
  with_game(() => {
    finished = run_command("--seed 1", input: "wait 9223372036854775807\n".repeat(100))
    expect finished.exit_code == 0 and finished.stdout.contains("The last bus has gone.")
    expect run_command("", input: "wait\nquit\nwait\n").stdout.ends_with("You left on turn 1.\n")
    expect run_command("", input: "wait").stdout.ends_with("You left on turn 1.\n")
  })
}

test "a seed repeats a contest" with scenarios {
  with_game(() => {
    first = run_command("--seed 7", input: "walk 40\n")
    expect run_command("--seed 7", input: "walk 40\n") == first
    expect run_command("--seed -1").exit_code == 2
  })
}
