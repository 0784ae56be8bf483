// These tests run the real main on a simulated machine, and check its reports. Those of the command
// line are in options.tests.
import server/scenarios { CommandResult, run_command }
import ./ball
import ./float16 { Float }
import ./plain

pub fn with_tool(scene: fn()) { scenarios.run(main, autostart: false, scene) }

const saved_reports = embed "../test/reports/"

// The report for `3 --radius 5` is saved as 3_radius_5.out, and that for no arguments as
// default.out.
pub fn expect_saved_report(command: Str) {
  words = command.replace("--", "").replace("=", " ").words().list()
  name = if words.is_empty() { "default.out" } else { words.join("_") + ".out" }
  (_, saved) = saved_reports.first_where(file => file.0 == name) else panic("no report is saved")
  expect run_command(command) == CommandResult { stdout: saved.utf8_lossy() }
}

fn expect_plain_report(trick: Trick, radius: Int, mine: u16?) {
  own = if mine is some(magic) { "--mine 0x{magic.hex(1)}" } else { "" }
  refine = if trick.is_refined { "--refine" } else { "" }
  command = "{own} {trick.root} --float {trick.float.name} --radius {radius} {refine}"
  lines = run_command(command).stdout.lines().map(line => Text(line))
  expect lines == plain.report(trick, radius, mine)
}

// Returns the rows of one ball from the program's output.
fn printed_ball(output: Str, first_column: Int) -> List<Text> {
  first_row = output.lines().find("") else panic("a blank line comes before the balls")
  output.lines()[first_row + 1..][..ball.height].map(line => {
    Text(line.pad_end(first_column + ball.width)[first_column..][..ball.width])
  })
}

test "by default, it searches for a reciprocal square root" with scenarios {
  with_tool(() => expect_saved_report(""))
}

test "the root may be as large as 2^63 - 1" with scenarios {
  with_tool(() => expect_saved_report("9223372036854775807 --radius 200"))
}

test "the winner lights the left ball, and the poorest the right" with scenarios {
  trick = Trick { root: 3, is_refined: true }
  with_tool(() => {
    output = run_command("3 --refine").stdout
    expect output.contains("Winner    0x54cd") and output.contains("Poorest   0x4ce0")
    expect printed_ball(output, 0) == plain.ball_rows(trick, 0x54cd)
    expect printed_ball(output, ball.width + 1) == plain.ball_rows(trick, 0x4ce0)
  })
}

test "a constant whose light is infinite doesn't outshine the winner" with scenarios {
  command = each("2 --refine --radius 65535", "2 --refine --radius 18448")
  with_tool(() => expect_saved_report(command))
}

test "a caption warns of an infinite error, whether or not its ball has a ?" with scenarios {
  command = each("1 --float bfloat16 --radius 0", "382 --float half --refine --mine 0x7c20")
  with_tool(() => expect_saved_report(command))
}

test "with a radius of 0, the estimate is both the winner and the poorest" with scenarios {
  with_tool(() => {
    output = run_command("3 --radius 0").stdout
    expect output.contains("1 constant: 1 fully scored, 0 dropped")
    expect output.contains("Winner    0x54e0") and output.contains("Poorest   0x54e0")
  })
}

test "a winner at either end of the range gets one note, even if nothing beats it" with scenarios {
  command = each("3 --radius 5", "1 --radius 5", "2 --radius 0", "2 --radius 6")
  with_tool(() => expect_saved_report(command))
}

test "a winner inside the range gets no note, even if a wider search beats it" with scenarios {
  command = each("2 --radius 7", "1 --refine --radius 10")
  with_tool(() => expect_saved_report(command))
}

test "with --refine, the target says that the step is worked out in 64 bits" with scenarios {
  command = each("--float bfloat16 --refine", "1 --refine --radius 2")
  with_tool(() => expect_saved_report(command))
}

test "a step that makes the winner worse gets a note, between the other two" with scenarios {
  command = each(
    "200 --float bfloat16 --refine",
    "3801 --refine --radius 100",
    "300 --float bfloat16 --refine --radius 1",
  )

  with_tool(() => expect_saved_report(command))
}

test "a step that leaves the winner's error as it was gets no note" with scenarios {
  with_tool(() => expect_saved_report("1608 --refine"))
}

test "everything in the report follows the chosen float" with scenarios {
  command = each(
    "--float half",
    "2 --float bfloat16",
    "4 --float half --refine",
    "--float bfloat16 --refine --radius 65535",
    "3 --float invented",
  )

  with_tool(() => expect_saved_report(command))
}

test "a useless winner gets a warning, after any other note" with scenarios {
  command = each(
    "1 --float half --radius 65535",
    "1 --float bfloat16",
    "1 --float half --refine --radius 5 --mine 0x7000",
    "1 --float bfloat16 --refine --radius 200",
  )

  with_tool(() => expect_saved_report(command))
}

test "my constant gets a line, and is counted once, inside the range or outside" with scenarios {
  command = each(
    "--float half --mine 0x5a00",
    "--mine 0x5F80 2 --refine",
    "1 --radius 5 --mine 0x7f50",
    "1 --radius 100 --mine 0x7fc0",
    "--mine 0x677c",
  )

  with_tool(() => expect_saved_report(command))
}

test "my constant isn't counted again if it's the winner or the poorest" with scenarios {
  command = each("2 --float bfloat16 --mine 0x5f37", "--mine 0x577c")
  with_tool(() => expect_saved_report(command))
}

test "if my constant is the worst, it's the poorest, and lights the right ball" with scenarios {
  (trick, magic) = (Trick { root: 2 }, each(u16(0), 0x5000, 0x677c, 0xffff))
  score = plain.score(trick, magic)
  line = plain.score_line(trick.float, score)
  with_tool(() => {
    output = run_command("--mine 0x{magic.hex(1)}").stdout
    expect output.contains("\nYours     {line}\nPoorest   {line}\n\n")
    expect output.ends_with(plain.caption("poorest", score) + "\n")
    expect printed_ball(output, ball.width + 1) == plain.ball_rows(trick, magic)
  })
}

test "the whole report is the plain search's, for any root" (seed: u64) with scenarios {
  set_time_limit(120s)
  (trick, magic) = plain.any_trick_and_magic(seed, each(Float.all))

  // In half and bfloat16, a reciprocal's constants tie at infinity, and the plain search scans
  // every input for each. The saved reports have wider searches of those.
  all_tie = trick.root == 1 and trick.float is not :invented
  radius = [0, 1, 30, 700, 2048][magic % if all_tie { 3 } else { 5 }]
  with_tool(() => expect_plain_report(trick, radius, none))
}

test "it's the plain search's with any constant of mine, too" (seed: u64) with scenarios {
  set_time_limit(120s)
  (trick, magic) = plain.any_trick_and_magic(seed, each(Float.all))
  with_tool(() => expect_plain_report(trick, [0, 1, 8, 30][seed % 4], magic))
}
