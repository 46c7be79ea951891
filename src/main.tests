// These tests run the real main on a simulated machine.
import server/scenarios { run_command }

fn with_machine(scene: fn()) { scenarios.run(main, autostart: false, scene) }

test "a visit runs from the welcome to the goodbye" with scenarios {
  with_machine(() => {
    result = run_command("--seed 1", input: "ask about the bicycle\n\ngoodbye\nlook\n")
    expect result.exit_code == 0 and result.stderr == ""
    expect result.stdout.starts_with("~ That Happened to Me ~\n")
    expect result.stdout.contains("> ask about the bicycle\n")
      and not result.stdout.contains("> look")
  })
}

test "a visit also ends with the input" with scenarios {
  with_machine(() => {
    expect run_command("").stdout.contains("You get up and find your coat.")
  })
}
