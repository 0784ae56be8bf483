// These tests run the real main on a simulated machine.
import server/scenarios { run_command }

fn with_tool(scene: fn()) { scenarios.run(main, autostart: false, scene) }

test "it estimates the constant for the root, which is 2 by default" with scenarios {
  with_tool(() => {
    expect run_command("").stdout.contains("Estimate  0x5f7c")
    expect run_command("1").stdout.contains("Estimate  0x7f50")
  })
}

test "a root has to be a whole number from 1 up" with scenarios {
  root = each("0", "-2", "1.5", "two", "99999999999999999999")
  with_tool(() => {
    result = run_command(root)
    expect result.exit_code == 2 and result.stdout == "" and result.stderr.contains("ROOT")
  })
}
