import cli
import ./float16
import ./scorer { Scorer }
import ./trick { Root, Trick }

// Estimates the magic constant for a reciprocal root in an invented 16-bit float.
data Options {
  root: Root = 2,  // approximate x^(-1/ROOT)
}

Options is cli.Cli { root as "ROOT" }

fn main() -> u8 {
  options = cli.read<Options>("prospector") catch e { return cli.report(e) }
  trick = Trick { root: options.root }
  Console.print(
    "Float     1 sign, 4 exponent and {float16.mantissa_bits} mantissa bits, bias {float16.bias}"
  )

  :scored(score) = Scorer.new(trick).score(trick.estimate(), F64.infinity())
    else panic("no error exceeds infinity")
  Console.print("Estimate  0x{score.magic.hex(4)}  {(100.0 * score.error).to_fixed(4)}%")
  0
}
