// These are Unicode's White_Space property and its category Cc.
fn is_white_space(code: u32) -> Bool {
  code is 0x9..=0xd | 0x20 | 0x85 | 0xa0 | 0x1680 | 0x2000..=0x200a | 0x2028 | 0x2029 | 0x202f
    | 0x205f | 0x3000
}

fn is_control(code: u32) -> Bool { code is 0..=0x1f | 0x7f..=0x9f }

test "a tidy serial has no control character, and white space only inside it" {
  for code in u32(0)..=0x10_ffff {
    char = Char.of(code) else continue
    expect is_tidy("A{char}1") == not is_control(code)
    for serial in ["{char}", "{char}A-1", "A-1{char}"] {
      expect is_tidy(serial) == not (is_control(code) or is_white_space(code))
    }
  }
}
