// These tests run the real main on a simulated machine.
import server/scenarios { CommandResult, run_command }

fn with_tool(scene: fn()) { scenarios.run(main, autostart: false, scene) }

test "by default, it searches for a reciprocal square root" with scenarios {
  expected = """
    Target    x^(-1/2), guessed as magic - bits(x) / 2
    Float     1 sign, 4 exponent and 11 mantissa bits, bias 8
    Inputs    all 28,672 positive normals
    Range     0x577c to 0x677c, around the estimate 0x5f7c
    Tried     4,097 constants: 4 fully scored, 4,093 dropped
    Winner    0x5f76, worst error 3.4306% at x = 0.010066986083984375
    Poorest   0x577c, worst error 51.6382% at x = 0.014617919921875
    """
  with_tool(() => {
    expect run_command("") == CommandResult { stdout: "{expected}\n" }
  })
}

test "with a radius of 0, the estimate is both the winner and the poorest" with scenarios {
  with_tool(() => {
    output = run_command("3 --radius 0").stdout
    expect output.contains("1 constant: 1 fully scored, 0 dropped")
    expect output.contains("Winner    0x54e0") and output.contains("Poorest   0x54e0")
  })
}

test "a radius can't be negative" with scenarios {
  with_tool(() => {
    expect run_command("--radius -1") == CommandResult {
      exit_code: 2,
      stderr: "prospector: --radius: must be 0 or more (see --help)\n",
    }
  })
}

test "a root has to be a whole number from 1 up" with scenarios {
  root = each("0", "-2", "1.5", "two", "99999999999999999999")
  with_tool(() => {
    result = run_command(root)
    expect result.exit_code == 2 and result.stdout == "" and result.stderr.contains("ROOT")
  })
}
