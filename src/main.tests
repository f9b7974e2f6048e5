// These tests run the real main on a simulated machine.
import server/scenarios { run_command }

fn with_game(scene: fn()) { scenarios.run(main, autostart: false, scene) }

test "a seed deals the same lane again" with scenarios {
  with_game(() => {
    first = run_command("--seed 7")
    expect first.exit_code == 0 and first.stdout.contains("You meet Thwaite")
    expect run_command("--seed 7") == first
    expect run_command("--seed 8") != first
  })
}

test "a seed that isn't a number in range is refused" with scenarios {
  with_game(() => {
    expect run_command("--seed {each("x", "-1", "4294967296")}").exit_code == 2
  })
}
