test "every 16-bit constant can be given, in either case, with or without leading zeros" {
  for magic in u16(0)..=0xffff {
    expect Hex.read("0x{magic.hex(1)}") == Hex { magic }
    expect Hex.read("0x{magic.hex(4).upper_ascii()}") == Hex { magic }
  }
}
