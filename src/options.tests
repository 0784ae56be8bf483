// Tests of the command line. Most run the real main, as those in main.tests do.
import server/scenarios { CommandResult, run_command }
import ./main { expect_saved_report, with_tool }

test "a root has to be a whole number from 1 up" with scenarios {
  root = each("0", "-2", "1.5", "two", "99999999999999999999")
  with_tool(() => {
    result = run_command(root)
    expect result.exit_code == 2 and result.stdout == "" and result.stderr.contains("ROOT")
  })
}

test "a radius can't be negative" with scenarios {
  with_tool(() => {
    expect run_command("--radius -1") == CommandResult {
      exit_code: 2,
      stderr: "prospector: --radius: must be 0 or more (see --help)\n",
    }
  })
}

test "a radius that's given is used, even if it's another float's default" with scenarios {
  with_tool(() => {
    expect run_command("--float half --radius 2048").stdout.contains("4,097 constants")
    expect run_command("--radius 2048 --float bfloat16").stdout.contains("4,097 constants")
    expect run_command("--radius=128 --float=invented").stdout.contains("257 constants")
  })
}

test "the invented float is the default" with scenarios {
  command = each("", "1 --refine", "3 --radius 5")
  with_tool(() => {
    expect run_command("{command} --float invented") == run_command(command)
  })
}

test "an unknown float is refused with a list of the three, which the help has too" with scenarios {
  name = each("invented", "half", "bfloat16")
  with_tool(() => {
    result = run_command("--float float32")
    expect result.exit_code == 2 and result.stdout == "" and result.stderr.contains(name)
    expect run_command("--help").stdout.contains(name)
  })
}

test "my constant has to be 0x and one to four hex digits" with scenarios {
  value = each(
    "5f37",
    "0x10000",
    "0x00001",
    "0x",
    "0X5f37",
    "0x5g",
    "0x+1",
    "0x-1",
    "-0x1",
    "0x1_0",
    "0x0x1",
    "0xé",
    "",
    "--refine",
    "0x1 --mine 0x",
  )

  with_tool(() => {
    result = run_command("--mine {value}")
    expect result.exit_code == 2 and result.stdout == "" and result.stderr.contains("--mine")
  })
}

test "if I give two constants, the last counts" with scenarios {
  command = each("--mine 0x1 --mine 0x5a00", "--mine=0x1 --mine=0x5A00", "--mine 0x --mine 0x5a00")
  with_tool(() => { expect run_command(command) == run_command("--mine 0x5a00") })
}

test "the help lists --mine" with scenarios {
  with_tool(() => { expect run_command("--help").stdout.contains("--mine HEX") })
}

test "other spellings still work, through the general parser" with scenarios {
  with_tool(() => {
    expect run_command("--radius=9 -- 3") == run_command("3 --radius 9")
    expect run_command("--float=bfloat16") == run_command("--float bfloat16")
    expect_saved_report("--radius=9 --float=half --mine=0x1 --mine=0x4F00 -- 3")
  })
}

const sample_words: List<Setting> = [
  "--refine", "--radius", "--radius=5", "--", "0", "7", "007", "+7", "-7", "1_0", "", "x",
  "--float", "half", "bfloat16", "Half", "9223372036854775807", "9223372036854775808",
  "--mine", "0x5a00",
]

test "the quick reader agrees with the general parser on every short line that it accepts" {
  var lines: List<List<Setting>> = [[]]
  for _ in 0..=4 {
    lines = lines.flat_map(words => {
      if usual_options(words) is some(options) {
        expect options == cli.parse<Options>("prospector", words.map(word => word[..]))
      }

      if words.size < 4 { sample_words.map(word => words + [word]) } else { [] }
    })
  }
}

expect usual_options(["3", "--refine", "--radius", "9", "--float", "half", "--mine", "0xA"])
  == Options { root: 3, float: :half, radius: 9, refine: true, mine: Hex { magic: 10 } }
