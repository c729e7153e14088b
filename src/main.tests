// These tests run the real main on a simulated machine.
import server/scenarios { run_command }

fn with_tool(scene: fn()) { scenarios.run(main, autostart: false, scene) }

test "she answers each line until quit" with scenarios {
  with_tool(() => {
    run = run_command("--notes", input: "1969-07-20 fair, ringed moon\r\nquit\nsigns\n")
    expect run.exit_code == 0
    expect run.stdout.ends_with(
      "Diary, 1969-07-20: fair, ringed moon.\n\n\"Mind the gate on your way out.\"\n\n"
    )
  })
}
