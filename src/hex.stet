// How a constant is spelled, in the report and on the command line.

pub fn hex(magic: u16) -> Text { "0x{magic.hex(4)}" }

// A constant as the command line spells it, which is `0x` and one to four hex digits.
pub data Hex { magic: u16 }

pub Hex is Shown {
  fn text(self) -> Text { hex(@magic) }
}

pub Hex is FromText {
  misfit = "must be 0x and one to four hex digits"

  fn read(text: Str) -> Hex? {
    digits = try text.strip_prefix("0x")
    if digits.size > 4 { return none }
    Hex { magic: u16(try digits.parse_digits(16)) }
  }
}
