import cli
import ./float16

// Describes the invented float.
data Options {}

Options is cli.Cli

fn main() -> u8 {
  _ = cli.read<Options>("prospector") catch e { return cli.report(e) }
  Console.print(
    "Float     1 sign, 4 exponent and {float16.mantissa_bits} mantissa bits, bias {float16.bias}"
  )

  0
}
