// These tests run the real main on a simulated machine.
import server/scenarios { CommandResult, run_command }

fn with_tool(scene: fn()) { scenarios.run(main, autostart: false, scene) }

test "it describes the float" with scenarios {
  with_tool(() => {
    expect run_command("")
      == CommandResult { stdout: "Float     1 sign, 4 exponent and 11 mantissa bits, bias 8\n" }
  })
}
